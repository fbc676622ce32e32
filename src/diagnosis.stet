// Sorts a copy's mistakes by their likely cause.
import ./alignment { Mark }
import ./stretches {
  Stretch, as_skipped, is_clear_of_losses, mistakes_are_skips_of, shows_loss, shows_mixed_loss,
  stretches_in,
}

pub data Confusion { sent: Char, typed: Char }

// Characters that went by while the learner was behind. `at` counts sent characters from 0. One
// that they got right in the midst of it is among the `characters`, and isn't one of the
// `mistakes`.
pub data LostRun { at: Size, characters: List<Char>, mistakes: Size }

// Each mistake is in exactly one of these.
pub data Diagnosis {
  confusions: List<Confusion> = [],
  lost_runs: List<LostRun> = [],
  skipped: List<Char> = [],  // singly, without falling behind
  extra: List<Char> = [],
}

pub fn Diagnosis.lost(self) -> Int { @lost_runs.sum(run => run.mistakes) }

pub fn Diagnosis.mistakes(self) -> Int {
  claim result == total(self)

  @confusions.size + @lost() + @skipped.size + @extra.size
}

pub fn diagnose(marks: [Mark]) -> Diagnosis {
  claim total(result) == alignment.mistakes_in(marks)

  // Someone who only left characters out is never said to have confused any.
  claim every confusion in result.confusions { is_in(marks, confusion) }

  // Every lost run is found, whole. The confusions and single skips are just those outside them.
  claim result.sorts(stretches_in(marks), marks)

  // One correct character may be luck, so it takes two in a row to part a guess from a lost run.
  claim every confusion in result.confusions {
    is_clear_of_losses(marks, :wrong(confusion.sent, confusion.typed))
  }

  judged = find_lost_runs(marks)
  var diagnosis = Diagnosis {}, at: Size = 0
  for done, stretch in judged {
    invariant total(diagnosis) == alignment.mistakes_in(stretches.joined(judged[..done]))
    invariant diagnosis.sorts(judged[..done].map(it => it.marks), marks)
    invariant every confusion in diagnosis.confusions {
      is_in(marks, confusion) and is_clear_of_losses(marks, :wrong(confusion.sent, confusion.typed))
    }

    at += stretch.lead_in.size
    at += diagnosis.add_stretch(stretch, at)
  }

  diagnosis
}

// Returns the marks that are in no lost run, in the order sent.
pub fn outside_lost_runs(marks: [Mark]) -> List<Mark> {
  claim result.filter_map(mark => as_confusion(mark)) == confusions_of(marks)
  claim result.filter_map(mark => as_skipped(mark)) == single_skips_of(marks)
  claim every mark in result { marks.has(mark) }
  claim if any character: Char { mistakes_are_skips_of(marks, character) } { result == marks }
  claim every character: Char {
    result.count(mark => mark.is_missed() and mark.sent() == character)
      == times_missed(marks, character)
  }

  judged = find_lost_runs(marks)
  outside = stretches.rejoin(judged)
  proof rejoining_keeps_what_is_outside(judged, marks)
  proof skips_of_one_character_are_never_lost(judged, marks)
  proof missed_is_skipped_or_confused(outside)
  outside
}

// Returns the copy's stretches, with its lost runs flagged. If any loss is mixed, every loss is a
// lost run. Otherwise each is just skips of one character, so the trouble is with that character,
// and not with the pace.
fn find_lost_runs(marks: [Mark]) -> List<Stretch> {
  claim result.map(stretch => stretch.marks) == stretches_in(marks)
  claim stretches.joined(result) == marks
  claim every stretch in result {
    stretch.is_part_of(marks) and stretch.is_lost_run == is_lost(stretch.marks, marks)
  }

  var judged = stretches.split(marks)
  if judged.any(stretch => stretch.has_mixed_loss()) {
    for edit stretch in judged { stretch.is_lost_run = stretch.has_loss() }
  }

  judged
}

// Whatever the learner typed in a lost run can't be matched to one of its characters with any
// confidence, so none of that is a confusion. Returns how many sent characters the stretch covers.
fn Diagnosis.add_stretch(edit self, stretch: Stretch, at: Size) -> Size {
  claim total(self) == total(old self) + alignment.mistakes_in(stretch.marks)
  claim every confusion in @confusions {
    (old @confusions).has(confusion) or is_in(stretch.kept(), confusion)
  }

  claim @confusions == old @confusions + confused_in(stretch.kept())
  claim @skipped == old @skipped + skipped_in(stretch.kept())
  claim @lost_runs.map(run => (run.characters, run.mistakes))
    == (old @lost_runs).map(run => (run.characters, run.mistakes))
      + if stretch.is_lost_run { [as_run(stretch.marks)] } else { [] }

  (marks, is_lost_run) = (stretch.marks, stretch.is_lost_run)
  sent = marks.filter_map(mark => mark.sent())
  mistakes = marks.count(mark => mark.is_missed())
  if is_lost_run { @lost_runs.push(LostRun { at, characters: sent, mistakes }) }
  for done, mark in marks {
    invariant total(self)
      == total(old self)
        + alignment.mistakes_in(marks[..done])
        + if is_lost_run { mistakes - marks[..done].count(each => each.is_missed()) } else { 0 }

    invariant @confusions
      == old @confusions
        + if is_lost_run { [] } else { marks[..done].filter_map(each => as_confusion(each)) }
    invariant @skipped
      == old @skipped
        + if is_lost_run { [] } else { marks[..done].filter_map(each => as_skipped(each)) }

    match mark {
      :correct(_) => {}
      :extra(typed) => @extra.push(typed)
      _ if is_lost_run => {}
      :dropped(character) => @skipped.push(character)
      :wrong(character, _) if mark.is_skipped() => @skipped.push(character)
      :wrong(character, typed) => @confusions.push(Confusion { sent: character, typed })
    }
  }

  sent.size
}

spec fn is_in(marks: [Mark], confusion: Confusion) -> Bool {
  marks.has(:wrong(confusion.sent, confusion.typed)) and confusion.typed != '*'
}

spec fn total(diagnosis: Diagnosis) -> Int {
  lost = diagnosis.lost_runs.sum(run => run.mistakes)
  diagnosis.confusions.size + lost + diagnosis.skipped.size + diagnosis.extra.size
}

// Whether this stretch of a copy's marks is a lost run.
spec fn is_lost(stretch: [Mark], marks: [Mark]) -> Bool {
  shows_loss(stretch) and stretches_in(marks).any(other => shows_mixed_loss(other))
}

spec fn unless_lost(stretch: [Mark], marks: [Mark]) -> [Mark] {
  if is_lost(stretch, marks) { [] } else { stretch }
}

spec fn lost_in(stretch: [Mark], marks: [Mark]) -> [(List<Char>, Int)] {
  if is_lost(stretch, marks) { [as_run(stretch)] } else { [] }
}

// It has just the lost runs, confusions and single skips of these stretches of the marks.
spec fn Diagnosis.sorts(self, some_stretches: [[Mark]], marks: [Mark]) -> Bool {
  @lost_runs.map(run => (run.characters, run.mistakes))
      == some_stretches.flat_map(stretch => lost_in(stretch, marks))
    and @confusions == some_stretches.flat_map(stretch => confused_in(unless_lost(stretch, marks)))
    and @skipped == some_stretches.flat_map(stretch => skipped_in(unless_lost(stretch, marks)))
}

// All that may be held against a character: the mistakes outside lost runs.
pub spec fn confusions_of(marks: [Mark]) -> [Confusion] {
  stretches_in(marks).flat_map(stretch => confused_in(unless_lost(stretch, marks)))
}

pub spec fn single_skips_of(marks: [Mark]) -> [Char] {
  stretches_in(marks).flat_map(stretch => skipped_in(unless_lost(stretch, marks)))
}

pub spec fn times_missed(marks: [Mark], character: Char) -> Int {
  single_skips_of(marks).count(other => other == character)
    + confusions_of(marks).count(other => other.sent == character)
}

// A lost run's characters, and how many mistakes it has.
spec fn as_run(stretch: [Mark]) -> (List<Char>, Int) {
  (
    stretch.filter_map(mark => mark.sent()),
    stretch.count(mark => mark is :dropped(_) | :wrong(_, _)),
  )
}

spec fn confused_in(marks: [Mark]) -> [Confusion] { marks.filter_map(mark => as_confusion(mark)) }

spec fn skipped_in(marks: [Mark]) -> [Char] { marks.filter_map(mark => as_skipped(mark)) }

spec fn as_confusion(mark: Mark) -> Confusion? {
  if mark is :wrong(sent, typed) and typed != '*' { Confusion { sent, typed } } else { none }
}

proof fn rejoining_keeps_what_is_outside(judged: [Stretch], marks: [Mark]) {
  require every stretch in judged {
    stretch.is_part_of(marks) and stretch.is_lost_run == is_lost(stretch.marks, marks)
  }

  spec outside = judged.flat_map(stretch => stretch.lead_in + stretch.kept())
  spec plain = judged.map(stretch => stretch.marks)
  claim confused_in(outside) == plain.flat_map(stretch => confused_in(unless_lost(stretch, marks)))
  claim skipped_in(outside) == plain.flat_map(stretch => skipped_in(unless_lost(stretch, marks)))

  if judged.last() is some(last) {
    rejoining_keeps_what_is_outside(judged[..judged.size - 1], marks)
    prove confused_in(last.lead_in) == [] and skipped_in(last.lead_in) == []
  }
}

proof fn skips_of_one_character_are_never_lost(judged: [Stretch], marks: [Mark]) {
  require judged.map(stretch => stretch.marks) == stretches_in(marks)
  require every stretch in judged { stretch.is_part_of(marks) }
  claim every character: Char {
    if mistakes_are_skips_of(marks, character) {
      every stretch in judged { not is_lost(stretch.marks, marks) }
    }
  }
}

proof fn missed_is_skipped_or_confused(marks: [Mark]) {
  claim every character: Char {
    marks.count(mark => mark.is_missed() and mark.sent() == character)
      == marks.filter_map(mark => as_skipped(mark)).count(other => other == character)
        + marks.filter_map(mark => as_confusion(mark)).count(other => other.sent == character)
  }

  if marks.size > 0 { missed_is_skipped_or_confused(marks[..marks.size - 1]) }
}
