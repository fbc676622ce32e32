// Courses, letters and marked copies for other tests to use.
import json
import ./attempt { Attempt }
import ./course { Course, Draft }
import ./exercise { Exercise }
import ./hearings { Hearings }
import ./morse { Pace }

pub const koch_json: Str = embed "../samples/koch.json"

pub fn koch_course() -> Course { json.decode<Draft>(koch_json).to_course() }

// With so few letters, chance matches and ties are common.
pub table Letter | character: Char {
  k              | 'K'
  m              | 'M'
  r              | 'R'
}

// The two that a beginner has.
pub type FirstLetter = Letter where it is :k | :m

pub fn characters_of(letters: [Letter]) -> List<Char> { letters.map(letter => letter.character) }

// Fifty characters, with ten of each.
const line: Str = "KMRSH RKHMS MSKHR HRMKS SHKRM KRSMH MHRSK RSMKH HKSRM SMHKR"

// A copy of the line in which the first `count` of each `sent` became its `typed`.
pub fn copy_with(changes: [(Str, Str, Int)]) -> Attempt {
  var typed = "", left = changes.map(((_, _, count)) => count)
  for character in line.chars {
    changed = changes.find_where(((sent, _, _)) => sent == "{character}")
    if changed is some(at) and left[at] > 0 {
      left[at] -= 1
      typed.add(changes[at].1)
    } else {
      typed.push_char(character)
    }
  }

  copy_of(typed)
}

pub fn perfect_copy() -> Attempt { copy_of(line) }

// A copy that stops this many characters before the end.
pub fn copy_short_by(count: Size) -> Attempt { copy_of(line.replace(" ", "")[..50 - count]) }

pub fn as_drill(copied: Attempt, focus: Str) -> Attempt { restyled(copied, :drill, focus) }

pub fn restyled(copied: Attempt, style: exercise.Style, focus: Str) -> Attempt {
  sent = Exercise { ..copied.exercise, kind: :random(style), focus: focus.char_list() }
  Attempt { ..copied, exercise: sent }
}

pub fn hearings_of(copies: [Attempt]) -> Hearings {
  var heard = Hearings()
  for copied in copies { heard.add_copy(copied) }
  heard
}

// How often the character was heard, and how often it was missed.
pub fn tally(heard: Hearings, character: Char) -> (Int, Int) {
  (heard.heard(character), heard.missed(character))
}

fn copy_of(typed: Str) -> Attempt {
  words = line.words().map(word => word.char_list())
  sent = Exercise { kind: :random(:groups), focus: ['H'], words }
  attempt.mark(sent, Pace { character_wpm: 20, effective_wpm: 8 }, typed, Moment.epoch())
}
