// A copy that has been marked.
import unicode
import ./alignment { Mark }
import ./diagnosis { Diagnosis }
import ./exercise { Exercise }
import ./morse { Pace }
import ./course

pub data Attempt { at: Moment, pace: Pace, exercise: Exercise, marks: List<Mark> }

pub fn mark(sent: Exercise, pace: Pace, typed: Str, now: Moment) -> Attempt {
  claim result.exercise == sent and result.pace == pace and result.at == now
  claim result.is_marking_of(typed)

  line = sent.characters()
  proof alignment.omissions_add_nothing(line, as_typed(typed), 0, 0)
  marks = alignment.align(line, course.characters_in_copy(typed, line))
  Attempt { at: now, pace, exercise: sent, marks }
}

pub fn Attempt.diagnosis(self) -> Diagnosis {
  claim result.confusions == diagnosis.confusions_of(@marks)
  claim result.dropped == diagnosis.single_misses_of(@marks)

  diagnosis.diagnose(@marks)
}

pub fn Attempt.length(self) -> Size {
  claim result == @marks.filter_map(each => each.sent()).size

  @marks.count(each => each.sent() is not none)
}

// The Koch method's pass mark is 90%.
pub fn Attempt.is_passed(self) -> Bool {
  claim result == (10 * alignment.mistakes_in(@marks) <= @length())

  10 * @marks.count(each => each is not :correct(_)) <= @length()
}

// Whether it failed, and lost runs were at least half of the reason.
pub fn Attempt.fell_behind(self) -> Bool {
  found = @diagnosis()
  not @is_passed() and 2 * found.lost() >= found.mistakes()
}

// What a learner means by a text, when it has no accents to join.
spec fn as_typed(typed: Str) -> [Char] {
  typed.char_list().filter(c => not c.is_space()).map(c => unicode.upper_char(c))
}

// The marks cover the whole exercise. If the text only leaves characters out, each of those is one
// mistake, and all the others are correct.
pub spec fn Attempt.is_marking_of(self, typed: Str) -> Bool {
  (line, meant) = (@exercise.words.flat_map(word => word), as_typed(typed))
  copied = @marks.filter_map(each => each.typed())
  @marks.filter_map(each => each.sent()) == line
    and alignment.mistakes_in(@marks) == alignment.distance(line, copied, 0, 0)
    and (if meant.all(c => line.has(c)) { copied == meant })
    and if alignment.only_omits(line, meant, 0, 0) {
      alignment.mistakes_in(@marks) == line.size - meant.size
        and @marks.count(each => each is :correct(_)) == meant.size
        and every each in @marks { each is :correct(_) | :dropped(_) }
    }
}

// Rule 1, from the text as it was typed, in any case and with any spaces.
pub proof fn one_drop_spoils_nothing_else(copied: Attempt, typed: Str, line: [Char], gap: Size) {
  require copied.is_marking_of(typed) and line == copied.exercise.words.flat_map(word => word)
  require gap < line.size and as_typed(typed) == line[..gap] + line[gap + 1..]
  claim alignment.mistakes_in(copied.marks) == 1
  claim copied.marks.count(each => each is :correct(_)) == line.size - 1
  claim if line.size >= 10 { copied.is_passed() }

  alignment.one_drop_only_omits(line, as_typed(typed), gap, 0)
}
