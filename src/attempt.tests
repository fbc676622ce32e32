import ./samples { Letter }

fn marked(sent: [Char], typed: Str) -> Attempt {
  line = Exercise { kind: :words, focus: [], words: [copy sent] }
  mark(line, Pace { character_wpm: 20, effective_wpm: 8 }, typed, Moment.epoch())
}

// Unicode would join or reorder each of these pairs, but some Morse alphabets send both parts: a
// kana and its voicing mark, a Thai tone mark and vowel, and two Korean jamo.
const joinable: [(Char, Char)] = [
  ('カ', '\u{3099}'),
  ('\u{e48}', '\u{e38}'),
  ('\u{1100}', '\u{1161}'),
]

test "characters that were sent one by one are marked one by one" {
  (a, b) = each(joinable)
  expect marked([a, b, 'K'], "{a}{b}k").diagnosis() == Diagnosis {}
  expect marked([a, 'K', b], "{a}{b}").diagnosis() == Diagnosis { skipped: ['K'] }
  expect marked([a, b, 'K'], "{a}{b}*").diagnosis() == Diagnosis { skipped: ['K'] }
}

test "an accent that's typed after its letter joins it" {
  expect marked(['E', 'É', 'K'], "ee\u{301} k").diagnosis() == Diagnosis {}
}

test "a kana that the keyboard has joined to its voicing mark is both of them" {
  expect marked(['カ', '\u{3099}', 'キ'], "\u{30ac}キ").diagnosis() == Diagnosis {}
  expect marked(['カ', '\u{3099}', 'キ'], "\u{30ac}").diagnosis() == Diagnosis { skipped: ['キ'] }
}

test "whichever characters a keyboard joins, a perfect copy has no mistakes" {
  for number in 0..0x110000 {
    joined = Char.of(u32(number)) else continue
    parts = unicode.nfd("{joined}").char_list().map(part => unicode.upper_char(part))
    if parts.size < 2 { continue }
    expect marked(parts + parts, "{joined}{joined}").diagnosis() == Diagnosis {}
  }
}

test "a sharp s is right in either case" {
  (sent, typed) = each(('ẞ', 'ß'), ('ß', 'ẞ'))
  expect marked(['K', sent], "k{typed}").diagnosis() == Diagnosis {}
}

type Catch = right | in_lower_case | after_a_space | left_out | starred | guessed(Letter)

test "a copy is read a character at a time, and only guesses can be confusions" (
  steps: List<(Letter, Catch)>,
) {
  var typed = ""
  for (letter, how) in steps {
    typed.add(match how {
      :right => "{letter.character}"
      :in_lower_case => "{letter.name}"
      :after_a_space => " {letter.character}"
      :left_out => ""
      :starred => "*"
      :guessed(other) => "{other.name}"
    })
  }

  copied = marked(steps.map(((letter, _)) => letter.character), typed)
  expect copied.marks.filter_map(each => each.typed())
    == typed.replace(" ", "").upper_ascii().char_list()
  expect copied.diagnosis().mistakes()
    <= steps.count(((_, how)) => how is :left_out | :starred | :guessed(_))
  expect copied.diagnosis().confusions.is_empty() or steps.any(((_, how)) => how is :guessed(_))
}

test "a failed copy fell behind if lost runs are at least half of its mistakes" {
  line = "ABCDEFGHIJKLMNOPQRST".char_list()
  expect not marked(line, "ABCDEFGHIJKLMNOPQR").fell_behind(none)
  expect marked(line, "XBXDEFGHIJKLMNOPQR").fell_behind(none)
  expect not marked(line, "XBXDXFGHIJKLMNOPQR").fell_behind(none)
}

test "the shakiest character doesn't count as lost, but is still among the mistakes" {
  line = "ABCDEFGHIJKLMNOPQRST".char_list()
  expect marked(line, "XBXDEFGHIJKLMNOPQ").fell_behind('A')
  expect not marked(line, "XBXDEFGHIJKLMNOPQ").fell_behind('S')
  expect marked(line, "XBCDEFGHIJKLMNOPQ").fell_behind('S')
  expect marked(line, "XBCDEFGHIJKLMNOPQRX*").fell_behind('A')
  expect not marked(line, "XBCDEFGHIJKLMNOPQRX*").fell_behind('S')
}

test "skipping just one character, in any way, is never a lost run or falling behind" (
  steps: List<(Letter, Catch)>,
  shakiest: Letter?,
) {
  var typed = "", skips = 0
  for (letter, how) in steps {
    is_skipped = letter is :k and how is not :right
    if is_skipped { skips += 1 }
    typed.add(
      if not is_skipped {
        "{letter.name}"
      } else if how is :starred | :guessed(_) {
        "*"
      } else {
        ""
      }
    )
  }

  copied = marked(steps.map(((letter, _)) => letter.character), typed)
  expect copied.diagnosis() == Diagnosis { skipped: List.filled(skips, 'K') }
  expect not copied.fell_behind(shakiest.map(letter => letter.character))
}
