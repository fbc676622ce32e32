// Splits a copy's marks into stretches of mistakes, each of which is judged as a whole.
import ./alignment { Mark }

// `lead_in` has the correct marks that part it from the stretch before, or from the line's start.
pub data Stretch { lead_in: [Mark], marks: [Mark], is_lost_run: Bool = false }

// A stretch goes on until two characters in a row are correct, since the alignment can often find a
// match for one guess. The last one is empty if the line ends well. None is a lost run yet.
pub fn split(marks: [Mark]) -> List<Stretch> {
  claim result.map(stretch => stretch.marks) == stretches_in(marks)
  claim joined(result) == marks
  claim every stretch in result { stretch.is_part_of(marks) and not stretch.is_lost_run }

  var stretches = List<Stretch>(), previous_end: Size = 0, start: Size = 0
  for end in 0..marks.size {
    invariant previous_end <= start <= end and joined(stretches) == marks[..previous_end]
    invariant stretches_before(marks, end) == stretches.map(it => it.marks) + [marks[start..end]]
    invariant every at in previous_end..start { marks[at] is :correct(_) }

    if not is_between_stretches(marks, end) { continue }
    if start < end {
      proof wrong_marks_are_clear_of_losses(marks, start, end)
      stretches.push(Stretch { lead_in: marks[previous_end..start], marks: marks[start..end] })
      previous_end = end
    }

    start = end + 1
  }

  proof wrong_marks_are_clear_of_losses(marks, start, marks.size)
  stretches.push(Stretch { lead_in: marks[previous_end..start], marks: marks[start..] })
  stretches
}

fn is_between_stretches(marks: [Mark], at: Size) -> Bool {
  require at < marks.size

  is_between_mistakes = 0 < at < marks.size - 1
    and marks[at - 1] is not :correct(_)
    and marks[at + 1] is not :correct(_)
  marks[at] is :correct(_) and not is_between_mistakes
}

// Whether two sent characters in a row were missed, and either of them was skipped.
pub fn Stretch.has_loss(self) -> Bool {
  claim result == shows_loss(@marks)

  var previous: Size? = none
  for at, mark in @marks {
    invariant if previous is some(last) { last < at and @marks[last] is not :extra(_) }
    invariant every i in 0..at {
      @marks[i] is :extra(_) or (previous is some(last) and i <= last)
    }

    if mark is :extra(_) { continue }
    if previous is some(last)
        and @marks[last].is_missed()
        and mark.is_missed()
        and (@marks[last].is_skipped() or mark.is_skipped()) {
      return true
    }

    previous = at
  }

  false
}

// Whether it has a loss, and more went wrong in it than that one character was skipped.
pub fn Stretch.has_mixed_loss(self) -> Bool {
  claim result == shows_mixed_loss(@marks)

  first = @marks.first_where(mark => mark.is_skipped()) else return false
  is_one_character = @marks.all(mark => {
    mark is :correct(_) or (mark.is_skipped() and mark.sent() == first.sent())
  })

  not is_one_character and @has_loss()
}

// Puts the marks together again, without the stretches that are lost runs.
pub fn rejoin(stretches: [Stretch]) -> List<Mark> {
  claim result == stretches.flat_map(stretch => stretch.lead_in + stretch.kept())

  var marks = List<Mark>()
  for stretch in stretches {
    marks.extend(stretch.lead_in)
    if not stretch.is_lost_run { marks.extend(stretch.marks) }
  }

  marks
}

pub spec fn Stretch.kept(self) -> [Mark] {
  if @is_lost_run { [] } else { @marks }
}

pub spec fn joined(stretches: [Stretch]) -> [Mark] {
  stretches.flat_map(stretch => stretch.lead_in + stretch.marks)
}

// Its marks are the copy's. Unless it has a loss, its wrong characters are well away from any.
pub spec fn Stretch.is_part_of(self, marks: [Mark]) -> Bool {
  (every mark in @marks { marks.has(mark) })
    and (every mark in @lead_in { marks.has(mark) and mark is :correct(_) })
    and (shows_loss(@marks) or every mark in @marks {
      if mark is :wrong(_, _) { is_clear_of_losses(marks, mark) }
    })
}

// The marks between one that ends a stretch and the next. Only the last may be empty.
pub spec fn stretches_in(marks: [Mark]) -> [[Mark]] { stretches_before(marks, marks.size) }

spec fn stretches_before(marks: [Mark], end: Int) -> [[Mark]] {
  decreases end
  require 0 <= end <= marks.size
  claim result.size >= 1

  if end == 0 { return [[]] }
  earlier = stretches_before(marks, end - 1)
  open = earlier[earlier.size - 1]
  if ends_stretch(marks, end - 1) {
    return if open.size == 0 { earlier } else { earlier + [[]] }
  }

  earlier[..earlier.size - 1] + [open + [marks[end - 1]]]
}

// It's correct, and it's beside another that is, or at an end of the line.
spec fn ends_stretch(marks: [Mark], at: Int) -> Bool {
  marks.get(at) is some(:correct(_))
    and (marks.get(at - 1) is none | some(:correct(_))
      or marks.get(at + 1) is none | some(:correct(_)))
}

pub spec fn shows_loss(stretch: [Mark]) -> Bool {
  any skip in 0..stretch.size {
    any other in 0..stretch.size { is_loss(stretch, skip, other) }
  }
}

pub spec fn shows_mixed_loss(stretch: [Mark]) -> Bool {
  any skip in 0..stretch.size {
    (any other in 0..stretch.size { is_loss(stretch, skip, other) })
      and as_skipped(stretch[skip]) is some(character)
      and not mistakes_are_skips_of(stretch, character)
  }
}

// One sent character was skipped, and another was missed, with nothing correct between them.
spec fn is_loss(marks: [Mark], skip: Int, other: Int) -> Bool {
  0 <= skip < marks.size
    and 0 <= other < marks.size
    and skip != other
    and as_skipped(marks[skip]) is not none
    and marks[other] is :dropped(_) | :wrong(_, _)
    and every i in 0..marks.size {
      if skip < i < other or other < i < skip { marks[i] is not :correct(_) }
    }
}

// Each mistake is that this character was left out or typed as `*`.
pub spec fn mistakes_are_skips_of(marks: [Mark], character: Char) -> Bool {
  every mark in marks { mark is :correct(_) or as_skipped(mark) == character }
}

pub spec fn as_skipped(mark: Mark) -> Char? {
  if mark is :dropped(sent) | :wrong(sent, '*') { sent } else { none }
}

// Somewhere that the copy has this mark, two correct characters in a row part it from every loss.
pub spec fn is_clear_of_losses(marks: [Mark], mark: Mark) -> Bool {
  any at in 0..marks.size { marks[at] == mark and is_apart_from_losses(marks, at) }
}

spec fn is_apart_from_losses(marks: [Mark], at: Int) -> Bool {
  every skip in 0..marks.size {
    every other in 0..marks.size {
      if is_loss(marks, skip, other) {
        any i in 0..marks.size - 1 {
          (at < i < skip or skip < i < at)
            and marks[i] is :correct(_)
            and marks[i + 1] is :correct(_)
        }
      }
    }
  }
}

proof fn wrong_marks_are_clear_of_losses(marks: [Mark], start: Int, end: Int) {
  require 0 <= start <= end <= marks.size
  require start == 0 or ends_stretch(marks, start - 1)
  require end == marks.size or ends_stretch(marks, end)

  spec stretch = marks[start..end]
  claim shows_loss(stretch) or every mark in stretch {
    if mark is :wrong(_, _) { is_clear_of_losses(marks, mark) }
  }
}
