// Reads typed text as characters, and writes characters as text.
import unicode

// A learner types this for a character that they heard go by and didn't catch. It has no Morse
// code.
pub const placeholder: Char = '*'

// Returns the characters that a text stands for. Morse has no case, and spaces aren't characters.
// An accent joins the letter before it, unless it's `known` as a character of its own. Then it's
// kept apart, even if the keyboard has joined the two.
pub fn characters_in(text: Str, known: [Char]) -> List<Char> {
  plain = without_case_or_spaces(text)
  if plain.all(c => known.has(c)) { return plain }

  // NFC joins nothing across a space.
  var spaced = ""
  for c in text.chars {
    if known_form(c, known) is some(whole) {
      spaced.add(" {whole}")
      continue
    }

    for part in unicode.nfd("{c}").chars {
      apart = known_form(part, known) else known_spacing_mark(part, known)
      spaced.add(if apart is some(form) { " {form}" } else { "{part}" })
    }
  }

  without_case_or_spaces(unicode.nfc(spaced))
}

// Returns the known character that's `c` in some case. Upper case alone doesn't match ß with ẞ.
fn known_form(c: Char, known: [Char]) -> Char? {
  (upper, folded) = (unicode.upper_char(c), unicode.fold_char(c))
  if known.has(upper) { upper } else { known.first_where(it => unicode.fold_char(it) == folded) }
}

// A joined kana has a combining mark, but an alphabet may have that mark as it's written by itself.
fn known_spacing_mark(combining: Char, known: [Char]) -> Char? {
  mark = match combining {
    '\u{3099}' => '゛'
    '\u{309a}' => '゜'
    else => return none
  }

  if known.has(mark) { mark } else { none }
}

fn without_case_or_spaces(text: Str) -> List<Char> {
  text.char_list().filter(c => not c.is_space()).map(c => unicode.upper_char(c))
}

pub fn text_of(characters: [Char]) -> Text {
  var text = ""
  for character in characters { text.push_char(character) }
  text
}
