// How a learner has lately fared with each character.
import server/store
import ./alignment { Mark }
import ./attempt { Attempt }
import ./diagnosis
import ./stretches

const hearings_kept = 20
const misses_when_shaky = 5

type Hearing = caught | missed

// Each character's latest hearings, oldest first.
pub type Hearings { latest: Map<Char, List<Hearing>> = Map() }

pub Hearings is store.Row, Equal

pub fn Hearings.new() -> Hearings { Hearings {} }

// For an enrolment that was saved without hearings. This runs each time that one is read, so it
// keeps to the rules that first counted them, or a report card would change with no new copy.
pub fn Hearings.of_old_copies(copies: [Attempt]) -> Hearings {
  var hearings = Hearings {}
  for copied in copies {
    // Skips of one character were never a lost run then, whatever else the copy had.
    var judged = stretches.split(copied.marks)
    for edit stretch in judged { stretch.is_lost_run = stretch.has_mixed_loss() }
    hearings.add(stretches.rejoin(judged))
  }

  hearings
}

// A lost run says nothing about the characters that were in it, so they don't count as heard.
pub fn Hearings.add_copy(edit self, copied: Attempt) {
  claim @follows(old self, copied.marks)
  claim if not copied.is_passed() and copied.marks.any(mark => mark is :extra(_)) {
    @keeps_shaky_misses_of(old self)
  }

  // Extra characters let a line be shifted until much of it matches by chance, which mustn't clear
  // a shaky character.
  may_be_chance = not copied.is_passed() and copied.marks.any(mark => mark is :extra(_))
  outside = diagnosis.outside_lost_runs(copied.marks)
  heard = outside.filter(mark => not (may_be_chance and mark is :correct(it) and @is_shaky(it)))
  prove every it: Char {
    heard.count(each => each is not :correct(_) and each.sent() == it)
      == outside.count(each => each is not :correct(_) and each.sent() == it)
  }

  @add(heard)
}

fn Hearings.add(edit self, heard: [Mark]) {
  claim every it: Char {
    (old self).misses_of(it) - heard.count(each => each == :correct(it))
      <= @misses_of(it)
      <= (old self).misses_of(it)
        + heard.count(each => each is not :correct(_) and each.sent() == it)
  }

  for done, mark in heard {
    invariant every it: Char {
      @misses_of(it)
        <= (old self).misses_of(it)
          + heard[..done].count(each => each is not :correct(_) and each.sent() == it)
    }

    invariant every it: Char {
      @misses_of(it) >= (old self).misses_of(it) - heard[..done].count(each => each == :correct(it))
    }

    character = mark.sent() else continue
    edit of_character = @latest.get_or_insert(character, [])
    of_character.push(if mark is :correct(_) { :caught } else { :missed })
    if of_character.size > hearings_kept { _ = of_character.remove(0) }
  }
}

pub fn Hearings.heard(self, character: Char) -> Size { @latest.get(character)?.size else 0 }

pub fn Hearings.missed(self, character: Char) -> Size {
  claim result == @misses_of(character)

  of_character = @latest.get(character) else return 0
  of_character.count(hearing => hearing is :missed)
}

pub fn Hearings.is_shaky(self, character: Char) -> Bool {
  claim result == (@misses_of(character) >= 5)

  @missed(character) >= misses_when_shaky
}

// Returns the shaky ones, with the most missed first. A tie keeps their order in `introduced`.
pub fn Hearings.shaky(self, introduced: [Char]) -> List<Char> {
  introduced.filter(character => @is_shaky(character)).sorted_by(character => -@missed(character))
}

pub fn Hearings.shakiest(self, introduced: [Char]) -> Char? {
  claim (result is not none) == @has_shaky(introduced)
  claim if result is some(worst) {
    introduced.has(worst) and every other in introduced { @misses_of(other) <= @misses_of(worst) }
  }

  @shaky(introduced).first()
}

spec fn Hearings.misses_of(self, character: Char) -> Int {
  if @latest.get(character) is some(kept) { kept.count(hearing => hearing is :missed) } else { 0 }
}

pub spec fn Hearings.has_shaky(self, introduced: [Char]) -> Bool {
  any character in introduced { @misses_of(character) >= 5 }
}

// A character gains a miss only for a mistake outside the copy's lost runs, and loses one only if
// it's copied correctly.
pub spec fn Hearings.follows(self, earlier: Hearings, marks: [Mark]) -> Bool {
  opaque

  every character: Char {
    @misses_of(character) <= earlier.misses_of(character) + diagnosis.times_missed(marks, character)
      and (@misses_of(character) >= earlier.misses_of(character) or marks.has(:correct(character)))
  }
}

// No character that was shaky has fewer misses now.
pub spec fn Hearings.keeps_shaky_misses_of(self, earlier: Hearings) -> Bool {
  opaque

  every character: Char {
    if earlier.misses_of(character) >= 5 { @misses_of(character) >= earlier.misses_of(character) }
  }
}
