// What an instructor supplies, and the checks that it has to pass.
import error
import json { Json }
import unicode
import ./morse { Code, Pace, Wpm }

// A learner types this for a character that they heard go by and didn't catch. It has no Morse
// code.
pub const placeholder: Char = '*'

// With only one character, there would be nothing to tell apart.
pub const first_lesson_size = 2

const usual_effective_wpm = 8
const max_alphabet_size = 200
const max_list_size = 5_000
const max_word_length = 30

pub type Title = Text where 1 <= it.char_count() <= 100
pub type Alphabet = Map<Char, Code>

pub data Course { title: Title, alphabet: Alphabet, teaching_order: List<Char>, first_pace: Pace }
  where teaching_order.size >= first_lesson_size
    and teaching_order.all(character => alphabet.has(character))

// A course as it's written in JSON.
pub data Draft {
  title: Title,
  alphabet: Map<Text, Code>,
  teaching_order: Text,
  character_wpm: Wpm = 20,
  effective_wpm: Wpm? = none,
}

pub Draft is Json { null_is_none = false }

// Returns the characters that a text stands for. Morse has no case, and spaces aren't characters.
// An accent joins the letter before it, unless it's `known` as a character of its own. Then it's
// kept apart, even if the keyboard has joined the two.
pub fn characters_in(text: Str, known: [Char]) -> List<Char> {
  plain = without_case_or_spaces(text)
  if plain.all(c => known.has(c)) { return plain }

  // NFC joins nothing across a space.
  var spaced = ""
  for c in text.chars {
    if known_form(c, known) is some(whole) {
      spaced.add(" {whole}")
      continue
    }

    for part in unicode.nfd("{c}").chars {
      apart = known_form(part, known) else known_spacing_mark(part, known)
      spaced.add(if apart is some(form) { " {form}" } else { "{part}" })
    }
  }

  without_case_or_spaces(unicode.nfc(spaced))
}

// Returns the known character that's `c` in some case. Upper case alone doesn't match ß with ẞ.
fn known_form(c: Char, known: [Char]) -> Char? {
  (upper, folded) = (unicode.upper_char(c), unicode.fold_char(c))
  if known.has(upper) { upper } else { known.first_where(it => unicode.fold_char(it) == folded) }
}

// A joined kana has a combining mark, but an alphabet may have that mark as it's written by itself.
fn known_spacing_mark(combining: Char, known: [Char]) -> Char? {
  mark = match combining {
    '\u{3099}' => '゛'
    '\u{309a}' => '゜'
    else => return none
  }

  if known.has(mark) { mark } else { none }
}

fn without_case_or_spaces(text: Str) -> List<Char> {
  text.char_list().filter(c => not c.is_space()).map(c => unicode.upper_char(c))
}

pub fn text_of(characters: [Char]) -> Text {
  var text = ""
  for character in characters { text.push_char(character) }
  text
}

// Fails with 400, naming the field, unless the draft is a course that can be taught.
pub fn Draft.to_course(self) -> Course {
  claim if succeeds { has_distinct_codes(result.alphabet) }

  alphabet = read_alphabet(@alphabet)
  teaching_order = characters_in(@teaching_order, alphabet.keys())
  if teaching_order.size < first_lesson_size {
    fail invalid("teaching_order", "needs at least two characters")
  }

  if not teaching_order.all(character => alphabet.has(character)) {
    fail invalid("teaching_order", "has a character that isn't in the alphabet")
  }

  if Set.of(teaching_order).size < teaching_order.size {
    fail invalid("teaching_order", "has a character twice")
  }

  effective_wpm = @effective_wpm else min(usual_effective_wpm, @character_wpm)
  if effective_wpm > @character_wpm { fail invalid("effective_wpm", "is above character_wpm") }
  first_pace = Pace { character_wpm: @character_wpm, effective_wpm }
  Course { title: @title, alphabet, teaching_order, first_pace }
}

fn read_alphabet(written: Map<Text, Code>) -> Alphabet {
  claim if succeeds { has_distinct_codes(result) }

  if written.size > max_alphabet_size { fail invalid("alphabet", "has over 200 characters") }
  var alphabet = Map<Char, Code>()
  for key, code in written {
    field = "alphabet.{key}"
    [character] = characters_in(key, known: []) else fail invalid(field, "must be one character")
    if character == placeholder {
      fail invalid(field, "is kept for marking a missed character")
    }

    if not unicode.is_printable(character) { fail invalid(field, "can't be typed") }
    if alphabet.has(character) { fail invalid(field, "is in the alphabet twice") }
    if alphabet.any((_, other) => other == code) {
      fail invalid(field, "sounds the same as another character")
    }

    alphabet[character] = code
  }

  alphabet
}

// Otherwise a character that a learner has met could sound like one that they haven't.
pub spec fn has_distinct_codes(alphabet: Alphabet) -> Bool {
  every a: Char, b: Char {
    if a != b and alphabet.has(a) { alphabet.get(a) != alphabet.get(b) }
  }
}

pub type ListName = Text where 1 <= it.char_count() <= 100

pub data WordList { words: List<Text> }

// Fails with 400, naming the word, unless each one can be sent in this alphabet.
pub fn WordList.new(written: [Text], alphabet: Alphabet) -> WordList {
  if written.size > max_list_size { fail invalid("words", "has over 5,000 words") }
  known = alphabet.keys()
  var words = Set<Text>()
  for at, word in written {
    characters = one_word(word, known)
      else fail invalid("words[{at}]", "must be one word of at most 30 characters")

    if not characters.all(character => alphabet.has(character)) {
      fail invalid("words[{at}]", "has a character that isn't in the alphabet")
    }

    words.add(text_of(characters))
  }

  WordList { words: words.keys() }
}

fn one_word(text: Str, known: [Char]) -> List<Char>? {
  [word] = unicode.words(text) else return none

  // Unicode joins at most four characters, and reading a huge text would hold up other writers.
  if word.char_count() > 4 * max_word_length { return none }
  characters = characters_in(word, known)
  if characters.size > max_word_length { none } else { characters }
}

fn invalid(field: Str, take reason: error.Sentence) -> error.Error {
  error.with_field(error.bad_request(reason), field)
}
