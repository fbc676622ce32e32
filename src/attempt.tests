fn marked(sent: [Char], typed: Str) -> Attempt {
  line = Exercise { kind: :words, focus: [], words: [copy sent] }
  mark(line, Pace { character_wpm: 20, effective_wpm: 8 }, typed, Moment.epoch())
}

// Unicode would join or reorder each of these pairs, but some Morse alphabets send both parts: a
// kana and its voicing mark, a Thai tone mark and vowel, and two Korean jamo.
const joinable: [(Char, Char)] = [
  ('カ', '\u{3099}'),
  ('\u{e48}', '\u{e38}'),
  ('\u{1100}', '\u{1161}'),
]

test "characters that were sent one by one are marked one by one" {
  (a, b) = each(joinable)
  expect marked([a, b, 'K'], "{a}{b}k").diagnosis() == Diagnosis {}
  expect marked([a, 'K', b], "{a}{b}").diagnosis() == Diagnosis { dropped: ['K'] }
  expect marked([a, b, 'K'], "{a}{b}*").diagnosis() == Diagnosis { dropped: ['K'] }
}

test "an accent that's typed after its letter joins it" {
  expect marked(['E', 'É', 'K'], "ee\u{301} k").diagnosis() == Diagnosis {}
}
