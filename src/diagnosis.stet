// Sorts a copy's mistakes by their likely cause.
import ./alignment { Mark }
import ./course { placeholder }

pub data Confusion { sent: Char, typed: Char }

// Characters that went by while the learner was behind. `at` counts sent characters from 0.
pub data LostRun { at: Size, characters: List<Char> }

// Each mistake is in exactly one of these.
pub data Diagnosis {
  confusions: List<Confusion> = [],
  lost_runs: List<LostRun> = [],
  dropped: List<Char> = [],  // missed singly, without falling behind
  extra: List<Char> = [],
}

pub fn Diagnosis.lost(self) -> Int { @lost_runs.sum(run => run.characters.size) }

pub fn Diagnosis.mistakes(self) -> Int {
  claim result == total(self)

  @confusions.size + @lost() + @dropped.size + @extra.size
}

// Judges each unbroken stretch of mistakes as a whole.
pub fn diagnose(marks: [Mark]) -> Diagnosis {
  claim total(result) == alignment.mistakes_in(marks)

  // Someone who only left characters out is never said to have confused any.
  claim every confusion in result.confusions { is_in(marks, confusion) }

  // Every lost run is found, whole. The confusions and single misses are just those outside them.
  claim result.sorts(stretches_in(marks))

  // A guess is never a confusion unless a correct character parts it from all that was missed.
  claim every confusion in result.confusions { is_clear_cut(marks, confusion) }

  // One correct character may be luck, so it takes two in a row to part a guess from a lost run.
  claim every confusion in result.confusions { is_clear_of_losses(marks, confusion) }

  spec var judged: [[Mark]] = []
  var diagnosis = Diagnosis {}, stretch = List<Mark>(), at: Size = 0
  for done, mark in marks {
    invariant total(diagnosis) + stretch.size == alignment.mistakes_in(marks[..done])
    invariant every held in stretch { held is not :correct(_) and marks.has(held) }
    invariant every confusion in diagnosis.confusions { is_in(marks, confusion) }
    invariant stretches_in(marks[..done]) == judged + [stretch] and diagnosis.sorts(judged)
    invariant stretch.size <= done and stretch == marks[done - stretch.size..done]
    invariant stretch.size == done or marks[done - stretch.size - 1] is :correct(_)
    invariant every confusion in diagnosis.confusions { is_clear_cut(marks, confusion) }

    if mark is :correct(_) {
      proof confusions_are_clear_cut(marks, stretch, done)
      spec judged = judged + [stretch]
      at += diagnosis.add_stretch(stretch, at) + 1
      stretch.clear()
    } else {
      stretch.push(mark)
    }
  }

  proof confusions_are_clear_cut(marks, stretch, marks.size)
  _ = diagnosis.add_stretch(stretch, at)
  diagnosis
}

// A stretch is a lost run if it covers two or more sent characters and the learner missed any of
// them. Whatever they typed in it can't be matched to one of its characters with any confidence, so
// none of that is a confusion. Returns how many sent characters the stretch covers.
fn Diagnosis.add_stretch(edit self, stretch: [Mark], at: Size) -> Size {
  require stretch.all(mark => mark is not :correct(_))
  claim total(self) == total(old self) + stretch.size
  claim every confusion in @confusions {
    (old @confusions).has(confusion) or is_in(stretch, confusion)
  }

  claim @confusions == old @confusions + confused_in(stretch)
  claim @dropped == old @dropped + dropped_in(stretch)
  claim @lost_runs.map(run => run.characters)
    == (old @lost_runs).map(run => run.characters) + lost_in(stretch)

  sent = stretch.filter_map(mark => mark.sent())
  is_lost_run = sent.size >= 2 and stretch.any(mark => is_missed(mark))
  prove sent.size == stretch.count(mark => mark is not :extra(_))
  prove is_lost_run == is_lost(stretch)
  if is_lost_run { @lost_runs.push(LostRun { at, characters: sent }) }
  for done, mark in stretch {
    invariant total(self)
      == total(old self)
        + done
        + if is_lost_run {
          sent.size - stretch[..done].filter_map(each => each.sent()).size
        } else {
          0
        }

    invariant @confusions
      == old @confusions
        + if is_lost_run { [] } else { stretch[..done].filter_map(each => as_confusion(each)) }
    invariant @dropped
      == old @dropped
        + if is_lost_run { [] } else { stretch[..done].filter_map(each => as_missed(each)) }

    match mark {
      :extra(typed) => @extra.push(typed)
      _ if is_lost_run => {}
      :dropped(character) => @dropped.push(character)
      :wrong(character, _) if is_missed(mark) => @dropped.push(character)
      :wrong(character, typed) => @confusions.push(Confusion { sent: character, typed })
      :correct(_) => panic("a stretch has only mistakes")
    }
  }

  sent.size
}

fn is_missed(mark: Mark) -> Bool {
  mark is :dropped(_) or (mark is :wrong(_, typed) and typed == placeholder)
}

spec fn is_in(marks: [Mark], confusion: Confusion) -> Bool {
  marks.has(:wrong(confusion.sent, confusion.typed)) and confusion.typed != placeholder
}

spec fn total(diagnosis: Diagnosis) -> Int {
  lost = diagnosis.lost_runs.sum(run => run.characters.size)
  diagnosis.confusions.size + lost + diagnosis.dropped.size + diagnosis.extra.size
}

// The mistakes between one correct character and the next. A stretch may be empty.
spec fn stretches_in(marks: [Mark]) -> [[Mark]] {
  claim result.size >= 1

  last = marks.last() else return [[]]
  earlier = stretches_in(marks[..marks.size - 1])
  if last is :correct(_) { return earlier + [[]] }
  earlier[..earlier.size - 1] + [earlier[earlier.size - 1] + [last]]
}

spec fn Diagnosis.sorts(self, stretches: [[Mark]]) -> Bool {
  @lost_runs.map(run => run.characters) == stretches.flat_map(stretch => lost_in(stretch))
    and @confusions == stretches.flat_map(stretch => confused_in(stretch))
    and @dropped == stretches.flat_map(stretch => dropped_in(stretch))
}

// All that may be held against a character: the mistakes outside lost runs.
pub spec fn confusions_of(marks: [Mark]) -> [Confusion] {
  stretches_in(marks).flat_map(stretch => confused_in(stretch))
}

pub spec fn single_misses_of(marks: [Mark]) -> [Char] {
  stretches_in(marks).flat_map(stretch => dropped_in(stretch))
}

spec fn is_lost(stretch: [Mark]) -> Bool {
  stretch.count(mark => mark is not :extra(_)) >= 2
    and stretch.any(mark => as_missed(mark) is not none)
}

spec fn lost_in(stretch: [Mark]) -> [List<Char>] {
  if is_lost(stretch) { [stretch.filter_map(mark => mark.sent())] } else { [] }
}

spec fn confused_in(stretch: [Mark]) -> [Confusion] {
  if is_lost(stretch) { [] } else { stretch.filter_map(mark => as_confusion(mark)) }
}

spec fn dropped_in(stretch: [Mark]) -> [Char] {
  if is_lost(stretch) { [] } else { stretch.filter_map(mark => as_missed(mark)) }
}

spec fn as_confusion(mark: Mark) -> Confusion? {
  if mark is :wrong(sent, typed) and typed != '*' { Confusion { sent, typed } } else { none }
}

spec fn as_missed(mark: Mark) -> Char? {
  if mark is :dropped(sent) | :wrong(sent, '*') { sent } else { none }
}

spec fn is_clear_cut(marks: [Mark], confusion: Confusion) -> Bool {
  any at in 0..marks.size {
    as_confusion(marks[at]) == confusion and is_apart_from_misses(marks, at)
  }
}

spec fn is_apart_from_misses(marks: [Mark], at: Int) -> Bool {
  every miss in 0..marks.size {
    if as_missed(marks[miss]) is not none {
      any i in 0..marks.size { (at < i < miss or miss < i < at) and marks[i] is :correct(_) }
    }
  }
}

spec fn is_clear_of_losses(marks: [Mark], confusion: Confusion) -> Bool {
  any at in 0..marks.size {
    as_confusion(marks[at]) == confusion and is_apart_from_losses(marks, at)
  }
}

spec fn is_apart_from_losses(marks: [Mark], at: Int) -> Bool {
  every miss in 0..marks.size {
    every other in 0..marks.size {
      if is_loss(marks, miss, other) {
        any i in 0..marks.size - 1 {
          (at < i < miss or miss < i < at)
            and marks[i] is :correct(_)
            and marks[i + 1] is :correct(_)
        }
      }
    }
  }
}

// One sent character was missed, and another wasn't caught, with nothing correct between them.
spec fn is_loss(marks: [Mark], miss: Int, other: Int) -> Bool {
  0 <= miss < marks.size
    and 0 <= other < marks.size
    and miss != other
    and as_missed(marks[miss]) is not none
    and marks[other] is :dropped(_) | :wrong(_, _)
    and every i in 0..marks.size {
      if miss < i < other or other < i < miss { marks[i] is not :correct(_) }
    }
}

proof fn confusions_are_clear_cut(marks: [Mark], stretch: [Mark], end: Int) {
  require stretch.size <= end <= marks.size and stretch == marks[end - stretch.size..end]
  require stretch.size == end or marks[end - stretch.size - 1] is :correct(_)
  require end == marks.size or marks[end] is :correct(_)
  claim every confusion in confused_in(stretch) { is_clear_cut(marks, confusion) }

  if not is_lost(stretch) {
    prove every at in 0..stretch.size {
      if as_confusion(stretch[at]) is some(confusion) { is_clear_cut(marks, confusion) }
    }
  }
}
