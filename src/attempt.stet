// A copy that has been marked.
import unicode
import ./alignment { Mark }
import ./diagnosis { Diagnosis }
import ./exercise { Exercise }
import ./morse { Pace }
import ./spelling
import ./stretches

pub data Attempt { at: Moment, pace: Pace, exercise: Exercise, marks: List<Mark> }

pub fn mark(sent: Exercise, pace: Pace, typed: Str, now: Moment) -> Attempt {
  claim result.exercise == sent and result.pace == pace and result.at == now
  claim result.is_marking_of(typed)

  line = sent.characters()
  proof alignment.drops_add_nothing(line, as_typed(typed), 0, 0)
  marks = alignment.align(line, spelling.characters_in(typed, line))
  Attempt { at: now, pace, exercise: sent, marks }
}

pub fn Attempt.diagnosis(self) -> Diagnosis {
  claim result.confusions == diagnosis.confusions_of(@marks)
  claim result.skipped == diagnosis.single_skips_of(@marks)

  diagnosis.diagnose(@marks)
}

pub fn Attempt.length(self) -> Size {
  claim result == @marks.filter_map(each => each.sent()).size

  @marks.count(each => each.sent() is not none)
}

// The Koch method's pass mark is 90%.
pub fn Attempt.is_passed(self) -> Bool {
  claim result == (10 * alignment.mistakes_in(@marks) <= @length())

  10 * @marks.count(each => each is not :correct(_)) <= @length()
}

// Whether it failed, and lost runs were at least half of the reason. The learner's shakiest
// character would be missed at any speed, so losing that one doesn't count.
pub fn Attempt.fell_behind(self, shakiest: Char?) -> Bool {
  claim if result {
    not @is_passed() and not @mistakes_are_skips_of_one_character()
  }

  outside = diagnosis.outside_lost_runs(@marks)
  lost = misses_besides(@marks, shakiest) - misses_besides(outside, shakiest)
  not @is_passed() and 2 * lost >= @diagnosis().mistakes()
}

fn misses_besides(marks: [Mark], excused: Char?) -> Size {
  marks.count(each => each.is_missed() and each.sent() != excused)
}

pub spec fn Attempt.mistakes_are_skips_of_one_character(self) -> Bool {
  opaque

  any character: Char { stretches.mistakes_are_skips_of(@marks, character) }
}

// What a learner means by a text, when it has no accents to join.
spec fn as_typed(typed: Str) -> [Char] {
  typed.char_list().filter(c => not c.is_space()).map(c => unicode.upper_char(c))
}

// The marks cover the whole exercise. If the text only leaves characters out, each of those is one
// mistake, and all the others are correct.
pub spec fn Attempt.is_marking_of(self, typed: Str) -> Bool {
  opaque

  (line, meant) = (@exercise.words.flat_map(word => word), as_typed(typed))
  copied = @marks.filter_map(each => each.typed())
  @marks.filter_map(each => each.sent()) == line
    and alignment.mistakes_in(@marks) == alignment.distance(line, copied, 0, 0)
    and (if meant.all(c => line.has(c)) { copied == meant })
    and if alignment.differs_only_by_drops(line, meant, 0, 0) {
      alignment.mistakes_in(@marks) == line.size - meant.size
        and @marks.count(each => each is :correct(_)) == meant.size
        and every each in @marks { each is :correct(_) | :dropped(_) }
    }
}

// Rule 1, from the text as it was typed, in any case and with any spaces.
pub proof fn one_drop_spoils_nothing_else(copied: Attempt, typed: Str, line: [Char], gap: Size) {
  require copied.is_marking_of(typed) and line == copied.exercise.words.flat_map(word => word)
  require gap < line.size and as_typed(typed) == line[..gap] + line[gap + 1..]
  claim alignment.mistakes_in(copied.marks) == 1
  claim copied.marks.count(each => each is :correct(_)) == line.size - 1
  claim if line.size >= 10 { copied.is_passed() }

  alignment.one_gap_is_a_drop(line, as_typed(typed), gap, 0)
}

// Whether typed[j..] is sent[i..] with some characters left out, and `*` in place of some others.
spec fn differs_only_by_skips(sent: [Char], typed: [Char], i: Int, j: Int) -> Bool {
  decreases sent.size - i
  require 0 <= i <= sent.size and 0 <= j <= typed.size

  if j == typed.size { return true }
  if i == sent.size { return false }
  ((typed[j] == sent[i] or typed[j] == '*') and differs_only_by_skips(sent, typed, i + 1, j + 1))
    or differs_only_by_skips(sent, typed, i + 1, j)
}

proof fn skips_cost_one_each(sent: [Char], typed: [Char], i: Int, j: Int) {
  decreases sent.size - i
  require 0 <= i <= sent.size and 0 <= j <= typed.size
  claim if differs_only_by_skips(sent, typed, i, j) {
    alignment.distance(sent, typed, i, j) <= sent.size - i - typed[j..].count(c => c != '*')
  }

  if i < sent.size and j < typed.size {
    skips_cost_one_each(sent, typed, i + 1, j + 1)
    skips_cost_one_each(sent, typed, i + 1, j)
  }
}

// However much a learner loses, they have no confusions unless they guess.
pub proof fn skips_are_never_confusions(copied: Attempt, typed: Str, line: [Char], caught: [Char]) {
  require copied.is_marking_of(typed) and alignment.accounts_for(copied.marks, line, caught)
  require not line.has('*') and differs_only_by_skips(line, caught, 0, 0)
  claim if diagnosis.diagnose(copied.marks) returns found { found.confusions.size == 0 }

  skips_cost_one_each(line, caught, 0, 0)
  guesses_cost_more(copied.marks)
  prove every each in copied.marks { not is_bad_guess(each) }
  prove if diagnosis.diagnose(copied.marks) returns found {
    if found.confusions.size > 0 {
      is_bad_guess(:wrong(found.confusions[0].sent, found.confusions[0].typed))
    }
  }
}

spec fn is_bad_guess(each: Mark) -> Bool { each is :wrong(_, typed) and typed != '*' }

proof fn guesses_cost_more(marks: [Mark]) {
  require not marks.has(:correct('*'))
  claim alignment.mistakes_in(marks) - marks.count(each => is_bad_guess(each))
    >= marks.filter_map(each => each.sent()).size
      - marks.filter_map(each => each.typed()).count(c => c != '*')

  if marks.size > 0 { guesses_cost_more(marks[..marks.size - 1]) }
}

// If a learner catches all but one character, every mistake is marked as a skip of that one,
// however the copy is lined up.
pub proof fn skips_stay_with_their_character(
  copied: Attempt,
  typed: Str,
  line: [Char],
  caught: [Char],
  hard: Char,
) {
  require copied.is_marking_of(typed) and alignment.accounts_for(copied.marks, line, caught)
  require not line.has('*') and differs_only_by_skips(line, caught, 0, 0)
  require caught.count(c => c != hard and c != '*') == line.count(c => c != hard)
  claim copied.mistakes_are_skips_of_one_character()

  skips_cost_one_each(line, caught, 0, 0)
  other_mistakes_cost_more(copied.marks, hard)
  prove stretches.mistakes_are_skips_of(copied.marks, hard)
}

// A mistake that's no skip of `hard` is either a miss of another character, or one more
// mistake than the skipped characters call for.
proof fn other_mistakes_cost_more(marks: [Mark], hard: Char) {
  require not marks.has(:correct('*'))

  spec (line, caught) =
    (marks.filter_map(each => each.sent()), marks.filter_map(each => each.typed()))
  spec others_missed = line.count(c => c != hard) - caught.count(c => c != hard and c != '*')
  spec needless = alignment.mistakes_in(marks) - (line.size - caught.count(c => c != '*'))
  claim marks.count(
    each => each is not :correct(_) and each != :dropped(hard) and each != :wrong(hard, '*')
  ) <= others_missed + 2 * needless

  if marks.size > 0 { other_mistakes_cost_more(marks[..marks.size - 1], hard) }
}
