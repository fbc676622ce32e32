// A copy that has been marked.
import ./alignment { Mark }
import ./diagnosis { Diagnosis }
import ./exercise { Exercise }
import ./morse { Pace }
import ./course

pub data Attempt { at: Moment, pace: Pace, exercise: Exercise, marks: List<Mark> }

pub fn mark(sent: Exercise, pace: Pace, typed: Str, now: Moment) -> Attempt {
  line = sent.characters()
  marks = alignment.align(line, course.characters_in_copy(typed, line))
  Attempt { at: now, pace, exercise: sent, marks }
}

pub fn Attempt.diagnosis(self) -> Diagnosis { diagnosis.diagnose(@marks) }

pub fn Attempt.length(self) -> Size { @marks.count(each => each.sent() is not none) }

// The Koch method's pass mark is 90%.
pub fn Attempt.is_passed(self) -> Bool {
  claim result == (10 * alignment.mistakes_in(@marks) <= @length())

  10 * @marks.count(each => each is not :correct(_)) <= @length()
}

// Whether it failed, and lost runs were at least half of the reason.
pub fn Attempt.fell_behind(self) -> Bool {
  found = @diagnosis()
  not @is_passed() and 2 * found.lost() >= found.mistakes()
}
