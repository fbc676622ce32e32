// What an instructor supplies, and the checks that it has to pass.
import error
import json { Json }
import unicode
import ./morse { Code, Pace, Wpm }
import ./spelling { characters_in, placeholder, text_of }

// With only one character, there would be nothing to tell apart.
pub const first_lesson_size = 2

const usual_effective_wpm = 8
const max_alphabet_size = 200
const max_list_size = 5_000
const max_word_length = 30

pub type Title = Text where 1 <= it.char_count() <= 100
pub type Alphabet = Map<Char, Code>

pub data Course { title: Title, alphabet: Alphabet, teaching_order: List<Char>, first_pace: Pace }
  where teaching_order.size >= first_lesson_size
    and teaching_order.all(character => alphabet.has(character))

// A course as it's written in JSON.
pub data Draft {
  title: Title,
  alphabet: Map<Text, Code>,
  teaching_order: Text,
  character_wpm: Wpm = 20,
  effective_wpm: Wpm? = none,
}

pub Draft is Json { null_is_none = false }

// Fails with 400, naming the field, unless the draft is a course that can be taught.
pub fn Draft.to_course(self) -> Course {
  claim if succeeds { has_distinct_codes(result.alphabet) }

  alphabet = read_alphabet(@alphabet)
  teaching_order = characters_in(@teaching_order, alphabet.keys())
  if teaching_order.size < first_lesson_size {
    fail invalid("teaching_order", "needs at least two characters")
  }

  if not teaching_order.all(character => alphabet.has(character)) {
    fail invalid("teaching_order", "has a character that isn't in the alphabet")
  }

  if Set.of(teaching_order).size < teaching_order.size {
    fail invalid("teaching_order", "has a character twice")
  }

  effective_wpm = @effective_wpm else min(usual_effective_wpm, @character_wpm)
  if effective_wpm > @character_wpm { fail invalid("effective_wpm", "is above character_wpm") }
  first_pace = Pace { character_wpm: @character_wpm, effective_wpm }
  Course { title: @title, alphabet, teaching_order, first_pace }
}

fn read_alphabet(written: Map<Text, Code>) -> Alphabet {
  claim if succeeds { has_distinct_codes(result) }

  if written.size > max_alphabet_size { fail invalid("alphabet", "has over 200 characters") }
  var alphabet = Map<Char, Code>()
  for key, code in written {
    field = "alphabet.{key}"
    [character] = characters_in(key, known: []) else fail invalid(field, "must be one character")
    if character == placeholder {
      fail invalid(field, "is kept for marking a missed character")
    }

    if not unicode.is_printable(character) { fail invalid(field, "can't be typed") }
    if alphabet.has(character) { fail invalid(field, "is in the alphabet twice") }
    if alphabet.any((_, other) => other == code) {
      fail invalid(field, "sounds the same as another character")
    }

    alphabet[character] = code
  }

  alphabet
}

// Otherwise a character that a learner has met could sound like one that they haven't.
pub spec fn has_distinct_codes(alphabet: Alphabet) -> Bool {
  every a: Char, b: Char {
    if a != b and alphabet.has(a) { alphabet.get(a) != alphabet.get(b) }
  }
}

pub type ListName = Text where 1 <= it.char_count() <= 100

pub data WordList { words: List<Text> }

// Fails with 400, naming the word, unless each one can be sent in this alphabet.
pub fn WordList.new(written: [Text], alphabet: Alphabet) -> WordList {
  if written.size > max_list_size { fail invalid("words", "has over 5,000 words") }
  known = alphabet.keys()
  var words = Set<Text>()
  for at, word in written {
    characters = one_word(word, known)
      else fail invalid("words[{at}]", "must be one word of at most 30 characters")

    if not characters.all(character => alphabet.has(character)) {
      fail invalid("words[{at}]", "has a character that isn't in the alphabet")
    }

    words.add(text_of(characters))
  }

  WordList { words: words.keys() }
}

fn one_word(text: Str, known: [Char]) -> List<Char>? {
  [word] = unicode.words(text) else return none

  // Unicode joins at most four characters, and reading a huge text would hold up other writers.
  if word.char_count() > 4 * max_word_length { return none }
  characters = characters_in(word, known)
  if characters.size > max_word_length { none } else { characters }
}

fn invalid(field: Str, take reason: error.Sentence) -> error.Error {
  error.with_field(error.bad_request(reason), field)
}
