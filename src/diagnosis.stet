// Sorts a copy's mistakes by their likely cause.
import ./alignment { Mark }
import ./course { placeholder }

pub data Confusion { sent: Char, typed: Char }

// Characters that went by while the learner was behind. `at` counts sent characters from 0. One
// that they got right in the midst of it is among the `characters`, and isn't one of the
// `mistakes`.
pub data LostRun { at: Size, characters: List<Char>, mistakes: Size }

// Each mistake is in exactly one of these.
pub data Diagnosis {
  confusions: List<Confusion> = [],
  lost_runs: List<LostRun> = [],
  skipped: List<Char> = [],  // singly, without falling behind
  extra: List<Char> = [],
}

pub fn Diagnosis.lost(self) -> Int { @lost_runs.sum(run => run.mistakes) }

pub fn Diagnosis.mistakes(self) -> Int {
  claim result == total(self)

  @confusions.size + @lost() + @skipped.size + @extra.size
}

// Judges each stretch of mistakes as a whole. It goes on until two characters in a row are correct,
// since the alignment can often find a match for one guess.
pub fn diagnose(marks: [Mark]) -> Diagnosis {
  claim total(result) == alignment.mistakes_in(marks)

  // Someone who only left characters out is never said to have confused any.
  claim every confusion in result.confusions { is_in(marks, confusion) }

  // Every lost run is found, whole. The confusions and single skips are just those outside them.
  claim result.sorts(stretches_in(marks), shows_mixed_loss(marks))

  // One correct character may be luck, so it takes two in a row to part a guess from a lost run.
  claim every confusion in result.confusions { is_clear_of_losses(marks, confusion) }

  is_behind = has_mixed_run(marks)
  spec var judged: [[Mark]] = []
  var diagnosis = Diagnosis {}, stretch = List<Mark>(), at: Size = 0
  for done, mark in marks {
    invariant total(diagnosis) + alignment.mistakes_in(stretch)
      == alignment.mistakes_in(marks[..done])
    invariant stretches_before(marks, done) == judged + [stretch]
      and diagnosis.sorts(judged, is_behind)

    // The open stretch is the latest marks.
    invariant stretch.size <= done and stretch == marks[done - stretch.size..done]

    // It goes back to the last mark that ended a stretch.
    invariant stretch.size == done or ends_stretch(marks, done - stretch.size - 1)

    if is_between_stretches(marks, done) {
      proof confusions_are_clear_of_losses(marks, stretch, done, is_behind)
      spec judged = judged + [stretch]
      at += diagnosis.add_stretch(stretch, at, is_behind) + 1
      stretch.clear()
    } else {
      stretch.push(mark)
    }
  }

  proof confusions_are_clear_of_losses(marks, stretch, marks.size, is_behind)
  _ = diagnosis.add_stretch(stretch, at, is_behind)
  diagnosis
}

// Returns the marks that are in no lost run, in the order sent.
pub fn outside_lost_runs(marks: [Mark]) -> List<Mark> {
  claim result.filter_map(mark => as_confusion(mark)) == confusions_of(marks)
  claim result.filter_map(mark => as_skipped(mark)) == single_skips_of(marks)
  claim every mark in result { marks.has(mark) }
  claim if any character: Char { mistakes_are_skips_of(marks, character) } { result == marks }
  claim every character: Char {
    result.count(mark => mark.is_missed() and mark.sent() == character)
      == times_missed(marks, character)
  }

  outside = outside_runs(marks, is_behind: has_mixed_run(marks))
  proof missed_is_skipped_or_confused(outside)
  outside
}

// Unless the learner `is_behind`, this keeps the runs that are all skips of one character.
pub fn outside_runs(marks: [Mark], is_behind: Bool) -> List<Mark> {
  claim result.filter_map(mark => as_confusion(mark))
    == stretches_in(marks).flat_map(stretch => confused_in(stretch, is_behind))
  claim result.filter_map(mark => as_skipped(mark))
    == stretches_in(marks).flat_map(stretch => skipped_in(stretch, is_behind))
  claim every mark in result { marks.has(mark) }
  claim if not is_behind and any character: Char { mistakes_are_skips_of(marks, character) } {
    result == marks
  }

  spec var judged: [[Mark]] = []
  var outside = List<Mark>(), start: Size = 0
  for done, mark in marks {
    invariant start <= done and stretches_before(marks, done) == judged + [marks[start..done]]
    invariant outside.filter_map(each => as_confusion(each))
      == judged.flat_map(stretch => confused_in(stretch, is_behind))
    invariant outside.filter_map(each => as_skipped(each))
      == judged.flat_map(stretch => skipped_in(stretch, is_behind))
    invariant every character: Char {
      if not is_behind and mistakes_are_skips_of(marks, character) { outside == marks[..start] }
    }

    if not is_between_stretches(marks, done) { continue }
    if not fell_behind_in(marks[start..done], is_behind) { outside.extend(marks[start..done]) }
    spec judged = judged + [marks[start..done]]
    outside.push(mark)
    start = done + 1
  }

  if not fell_behind_in(marks[start..], is_behind) { outside.extend(marks[start..]) }
  outside
}

// Whether the copy has a lost run that's more than skips of one character, which shows that the
// learner is behind.
fn has_mixed_run(marks: [Mark]) -> Bool {
  claim result == shows_mixed_loss(marks)
  claim if any character: Char { mistakes_are_skips_of(marks, character) } { not result }

  spec var judged: [[Mark]] = []
  var is_found = false, start: Size = 0
  for done in 0..marks.size {
    invariant start <= done and stretches_before(marks, done) == judged + [marks[start..done]]
    invariant is_found == judged.any(stretch => is_lost(stretch, is_behind: false))

    if not is_between_stretches(marks, done) { continue }
    is_found = is_found or fell_behind_in(marks[start..done], is_behind: false)
    spec judged = judged + [marks[start..done]]
    start = done + 1
  }

  is_found or fell_behind_in(marks[start..], is_behind: false)
}

fn is_between_stretches(marks: [Mark], at: Size) -> Bool {
  require at < marks.size

  is_between_mistakes = 0 < at < marks.size - 1
    and marks[at - 1] is not :correct(_)
    and marks[at + 1] is not :correct(_)
  marks[at] is :correct(_) and not is_between_mistakes
}

// Whatever the learner typed in a lost run can't be matched to one of its characters with any
// confidence, so none of that is a confusion. Returns how many sent characters the stretch covers.
fn Diagnosis.add_stretch(edit self, stretch: [Mark], at: Size, is_behind: Bool) -> Size {
  claim total(self) == total(old self) + alignment.mistakes_in(stretch)
  claim every confusion in @confusions {
    (old @confusions).has(confusion) or is_in(stretch, confusion)
  }

  claim @confusions == old @confusions + confused_in(stretch, is_behind)
  claim @skipped == old @skipped + skipped_in(stretch, is_behind)
  claim @lost_runs.map(run => (run.characters, run.mistakes))
    == (old @lost_runs).map(run => (run.characters, run.mistakes)) + lost_in(stretch, is_behind)

  sent = stretch.filter_map(mark => mark.sent())
  mistakes = stretch.count(mark => mark.is_missed())
  is_lost_run = fell_behind_in(stretch, is_behind)
  if is_lost_run { @lost_runs.push(LostRun { at, characters: sent, mistakes }) }
  for done, mark in stretch {
    invariant total(self)
      == total(old self)
        + alignment.mistakes_in(stretch[..done])
        + if is_lost_run { mistakes - stretch[..done].count(each => each.is_missed()) } else { 0 }

    invariant @confusions
      == old @confusions
        + if is_lost_run { [] } else { stretch[..done].filter_map(each => as_confusion(each)) }
    invariant @skipped
      == old @skipped
        + if is_lost_run { [] } else { stretch[..done].filter_map(each => as_skipped(each)) }

    match mark {
      :correct(_) => {}
      :extra(typed) => @extra.push(typed)
      _ if is_lost_run => {}
      :dropped(character) => @skipped.push(character)
      :wrong(character, _) if mark.is_skipped() => @skipped.push(character)
      :wrong(character, typed) => @confusions.push(Confusion { sent: character, typed })
    }
  }

  sent.size
}

// A stretch is a lost run if the learner missed two sent characters in a row, and skipped
// either of them. But if all that went wrong is that one character was skipped, the trouble is with
// that character, and not with the pace, unless the rest of the copy shows that they're behind.
fn fell_behind_in(stretch: [Mark], is_behind: Bool) -> Bool {
  claim result == is_lost(stretch, is_behind)

  if not is_behind and skips_just_one_character(stretch) { return false }
  var previous: Size? = none
  for at, mark in stretch {
    invariant if previous is some(last) { last < at and stretch[last] is not :extra(_) }
    invariant every i in 0..at {
      stretch[i] is :extra(_) or (previous is some(last) and i <= last)
    }

    if mark is :extra(_) { continue }
    if previous is some(last)
        and stretch[last].is_missed()
        and mark.is_missed()
        and (stretch[last].is_skipped() or mark.is_skipped()) {
      return true
    }

    previous = at
  }

  false
}

fn skips_just_one_character(stretch: [Mark]) -> Bool {
  first = stretch.first_where(mark => mark.is_skipped()) else return false
  stretch.all(mark => mark is :correct(_) or (mark.is_skipped() and mark.sent() == first.sent()))
}

spec fn is_in(marks: [Mark], confusion: Confusion) -> Bool {
  marks.has(:wrong(confusion.sent, confusion.typed)) and confusion.typed != placeholder
}

spec fn total(diagnosis: Diagnosis) -> Int {
  lost = diagnosis.lost_runs.sum(run => run.mistakes)
  diagnosis.confusions.size + lost + diagnosis.skipped.size + diagnosis.extra.size
}

// The marks between one that ends a stretch and the next. A stretch may be empty.
spec fn stretches_in(marks: [Mark]) -> [[Mark]] { stretches_before(marks, marks.size) }

spec fn stretches_before(marks: [Mark], end: Int) -> [[Mark]] {
  decreases end
  require 0 <= end <= marks.size
  claim result.size >= 1

  if end == 0 { return [[]] }
  earlier = stretches_before(marks, end - 1)
  if ends_stretch(marks, end - 1) { return earlier + [[]] }
  earlier[..earlier.size - 1] + [earlier[earlier.size - 1] + [marks[end - 1]]]
}

// It's correct, and it's beside another that is, or at an end of the line.
spec fn ends_stretch(marks: [Mark], at: Int) -> Bool {
  marks.get(at) is some(:correct(_))
    and (marks.get(at - 1) is none | some(:correct(_))
      or marks.get(at + 1) is none | some(:correct(_)))
}

spec fn Diagnosis.sorts(self, stretches: [[Mark]], is_behind: Bool) -> Bool {
  @lost_runs.map(run => (run.characters, run.mistakes))
      == stretches.flat_map(stretch => lost_in(stretch, is_behind))
    and @confusions == stretches.flat_map(stretch => confused_in(stretch, is_behind))
    and @skipped == stretches.flat_map(stretch => skipped_in(stretch, is_behind))
}

// All that may be held against a character: the mistakes outside lost runs.
pub spec fn confusions_of(marks: [Mark]) -> [Confusion] {
  stretches_in(marks).flat_map(stretch => confused_in(stretch, shows_mixed_loss(marks)))
}

pub spec fn single_skips_of(marks: [Mark]) -> [Char] {
  stretches_in(marks).flat_map(stretch => skipped_in(stretch, shows_mixed_loss(marks)))
}

pub spec fn times_missed(marks: [Mark], character: Char) -> Int {
  single_skips_of(marks).count(other => other == character)
    + confusions_of(marks).count(other => other.sent == character)
}

spec fn shows_mixed_loss(marks: [Mark]) -> Bool {
  stretches_in(marks).any(stretch => is_lost(stretch, is_behind: false))
}

spec fn is_lost(stretch: [Mark], is_behind: Bool) -> Bool {
  any skip in 0..stretch.size {
    (any other in 0..stretch.size { is_loss(stretch, skip, other) })
      and as_skipped(stretch[skip]) is some(character)
      and (is_behind or not mistakes_are_skips_of(stretch, character))
  }
}

// Each mistake is that this character was left out or typed as `*`.
pub spec fn mistakes_are_skips_of(marks: [Mark], character: Char) -> Bool {
  every mark in marks { mark is :correct(_) or as_skipped(mark) == character }
}

spec fn lost_in(stretch: [Mark], is_behind: Bool) -> [(List<Char>, Int)] {
  if not is_lost(stretch, is_behind) { return [] }
  [
    (
      stretch.filter_map(mark => mark.sent()),
      stretch.count(mark => mark is :dropped(_) | :wrong(_, _)),
    ),
  ]
}

spec fn confused_in(stretch: [Mark], is_behind: Bool) -> [Confusion] {
  if is_lost(stretch, is_behind) { [] } else { stretch.filter_map(mark => as_confusion(mark)) }
}

spec fn skipped_in(stretch: [Mark], is_behind: Bool) -> [Char] {
  if is_lost(stretch, is_behind) { [] } else { stretch.filter_map(mark => as_skipped(mark)) }
}

spec fn as_confusion(mark: Mark) -> Confusion? {
  if mark is :wrong(sent, typed) and typed != '*' { Confusion { sent, typed } } else { none }
}

spec fn as_skipped(mark: Mark) -> Char? {
  if mark is :dropped(sent) | :wrong(sent, '*') { sent } else { none }
}

spec fn is_clear_of_losses(marks: [Mark], confusion: Confusion) -> Bool {
  any at in 0..marks.size {
    as_confusion(marks[at]) == confusion and is_apart_from_losses(marks, at)
  }
}

spec fn is_apart_from_losses(marks: [Mark], at: Int) -> Bool {
  every skip in 0..marks.size {
    every other in 0..marks.size {
      if is_loss(marks, skip, other) {
        any i in 0..marks.size - 1 {
          (at < i < skip or skip < i < at)
            and marks[i] is :correct(_)
            and marks[i + 1] is :correct(_)
        }
      }
    }
  }
}

// One sent character was skipped, and another was missed, with nothing correct between them.
spec fn is_loss(marks: [Mark], skip: Int, other: Int) -> Bool {
  0 <= skip < marks.size
    and 0 <= other < marks.size
    and skip != other
    and as_skipped(marks[skip]) is not none
    and marks[other] is :dropped(_) | :wrong(_, _)
    and every i in 0..marks.size {
      if skip < i < other or other < i < skip { marks[i] is not :correct(_) }
    }
}

proof fn confusions_are_clear_of_losses(marks: [Mark], stretch: [Mark], end: Int, is_behind: Bool) {
  require stretch.size <= end <= marks.size and stretch == marks[end - stretch.size..end]
  require stretch.size == end or ends_stretch(marks, end - stretch.size - 1)
  require end == marks.size or ends_stretch(marks, end)
  claim every confusion in confused_in(stretch, is_behind) { is_clear_of_losses(marks, confusion) }

  start = end - stretch.size
  if not is_lost(stretch, is_behind) {
    prove every at in 0..stretch.size {
      if as_confusion(stretch[at]) is some(confusion) { is_apart_from_losses(marks, start + at) }
    }
  }
}

proof fn missed_is_skipped_or_confused(marks: [Mark]) {
  claim every character: Char {
    marks.count(mark => mark.is_missed() and mark.sent() == character)
      == marks.filter_map(mark => as_skipped(mark)).count(other => other == character)
        + marks.filter_map(mark => as_confusion(mark)).count(other => other.sent == character)
  }

  if marks.size > 0 { missed_is_skipped_or_confused(marks[..marks.size - 1]) }
}
