import ./samples

fn draft(alphabet: [(Text, Code)], teaching_order: Str) -> Draft {
  Draft { title: "Koch", alphabet: Map.of_pairs(alphabet), teaching_order }
}

// Returns the field that the draft is refused for, or none if it's accepted.
fn bad_field(written: Draft) -> Text? {
  _ = written.to_course() catch e { return error.field_of(e) }
  none
}

test "a course is taught in the order given, which may leave characters out" {
  course = draft([("k", "-.-"), ("M", "--"), ("R", ".-.")], "m K").to_course()
  expect course.teaching_order == ['M', 'K'] and course.alphabet.get('K') == "-.-"
}

test "an alphabet's characters can be typed, and told apart" {
  (key, code) = each(
    ("AR", ".-.-."),
    ("", "."),
    (" ", "."),
    ("*", "."),
    ("\u{7}", "."),
    ("k", "."),
    ("R", "--"),
  )
  expect bad_field(draft([("K", "-.-"), ("M", "--"), (key, code)], "KM")) == "alphabet.{key}"
}

test "a teaching order has two or more of the alphabet's characters, once each" {
  order = each("", "K", "KR", "KMk")
  expect bad_field(draft([("K", "-.-"), ("M", "--")], order)) == "teaching_order"
}

test "a Thai tone mark that's put before a vowel is taught before it" {
  thai = draft([("ก", "--."), ("\u{e48}", "..-"), ("\u{e38}", "..-.-")], "ก\u{e48}\u{e38}")
  expect thai.to_course().teaching_order == ['ก', '\u{e48}', '\u{e38}']
}

test "spacing can't be tighter than the characters' own speed" {
  usual = draft([("K", "-.-"), ("M", "--")], "KM")
  expect bad_field(Draft { ..usual, effective_wpm: 20 }) is none
  expect bad_field(Draft { ..usual, effective_wpm: 21 }) == "effective_wpm"
}

test "whichever speeds are given or left out, only one that's given can be refused" {
  speeds: List<Int?> = List.filled_by(79, i => if i == 0 { none } else { i + 2 })
  for character_wpm in speeds {
    for effective_wpm in speeds {
      var body = `{"title":"Koch","teaching_order":"KM","alphabet":{"K":"-.-","M":"--"}`
      if character_wpm is some(wpm) { body.add(",\"character_wpm\":{wpm}") }
      if effective_wpm is some(wpm) { body.add(",\"effective_wpm\":{wpm}") }
      (written, fastest) = (json.decode<Draft>(body + "}"), character_wpm else 20)
      if effective_wpm is some(wpm) and wpm > fastest {
        expect bad_field(written) == "effective_wpm"
        continue
      }

      expect bad_field(written) is none
      pace = written.to_course().first_pace
      expect pace.character_wpm == fastest
      expect pace.effective_wpm == (effective_wpm else if fastest < 8 { fastest } else { 8 })
    }
  }
}

test "a word list has each word once, in the alphabet's case" {
  alphabet = draft([("K", "-.-"), ("M", "--")], "KM").to_course().alphabet
  expect WordList(["km", " mmk ", "KM"], alphabet).words == ["KM", "MMK"]
  bad: Text = each("", " ", "K M", "KR", "K".repeat(31))
  expect WordList(["KM", bad], alphabet) fails error.Error { status: 400, .. }
}

test "a word's length is counted once its accents are joined" {
  alphabet = draft([("K", "-.-"), ("ᾊ", "--")], "Kᾊ").to_course().alphabet
  in_four_parts = unicode.nfd("ᾊ")
  expect WordList([in_four_parts.repeat(30)], alphabet).words == ["ᾊ".repeat(30)]
  expect WordList([in_four_parts.repeat(31)], alphabet) fails error.Error { status: 400, .. }
}

// Unicode joins or reorders many pairs of these, and some are what it joins others into.
table Sign   | character: Char {
  e          | 'E'
  acute      | '\u{301}'
  e_acute    | 'É'
  ka         | 'カ'
  voicing    | '\u{3099}'
  thai_tone  | '\u{e48}'
  thai_vowel | '\u{e38}'
  kiyeok     | '\u{1100}'
  jamo_a     | '\u{1161}'
}

type Signs = List<Sign> where 1 <= it.size <= 30

test "a teaching order or a word that's in the alphabet's characters is kept as it's written" (
  signs: Signs,
) {
  word = signs.map(sign => sign.character)
  order = Set.of(word + ['K', 'M']).keys()
  alphabet: List<(Text, Code)> = List.filled_by(order.size, i => ("{order[i]}", ".".repeat(i + 1)))
  course = draft(alphabet, text_of(order)).to_course()
  expect course.teaching_order == order
  expect WordList([text_of(word)], course.alphabet).words == [text_of(word)]
}

// Each voicing mark as it combines, and as it's written by itself.
const voicing_marks: [(Char, Char)] = [('\u{3099}', '\u{309b}'), ('\u{309a}', '\u{309c}')]

test "every voiced kana is read apart, however it's encoded and whichever mark the alphabet has" {
  (combining, spacing) = each(voicing_marks)
  mark = each(combining, spacing)
  for number in 0x3040..0x3100 {
    joined = Char.of(u32(number)) else continue
    [kana, last] = unicode.nfd("{joined}").char_list() else continue
    if last != combining { continue }
    for typed in ["{joined}", "{kana}{combining}", "{kana}{mark}"] {
      expect characters_in(typed, [kana, mark]) == [kana, mark]
      course = draft([("{kana}", "-"), ("{mark}", ".")], typed).to_course()
      expect course.teaching_order == [kana, mark]
      expect WordList([typed], course.alphabet).words == ["{kana}{mark}"]
    }

    // It stays whole if it's a character of its own, or if its mark isn't.
    expect characters_in("{joined} Z", [kana, mark, joined]) == [joined, 'Z']
    expect characters_in("{joined}", [kana]) == [joined]
  }
}

const sample_words: [u8] = embed "../samples/words.json"

test "the samples are a whole course and words for it" {
  koch = samples.koch_course()
  expect koch.teaching_order.size == 41 and koch.alphabet.size == 41
  words = json.parse(sample_words).at("words").decode<List<Text>>()
  expect WordList(words, koch.alphabet).words == words
}
