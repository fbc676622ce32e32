// Reads typed text as characters, and writes characters as text.
import unicode

// A learner types this for a character that they heard go by and didn't catch. It has no Morse
// code.
pub const placeholder: Char = '*'

// Returns the characters that a text stands for. Morse has no case, and spaces aren't characters.
// An accent joins the letter before it, unless it's `known` as a character of its own. Then it's
// kept apart, even if the keyboard has joined the two.
pub fn characters_in(text: Str, known: [Char]) -> List<Char> {
  // Text that's all in known characters has nothing to take apart or join. That's most copies, so
  // this saves time, and it lets their marking be proved without Unicode's rules for accents.
  plain = without_case_or_spaces(text)
  if plain.all(c => known.has(c)) { return plain }

  // Taking apart comes first, since it finds the known characters, which mustn't be joined. Spaces
  // go last, since one keeps an accent from the letter before it. So does case, since some accents
  // only join a small letter.
  without_case_or_spaces(join_accents(take_apart(text, known)))
}

data Part { character: Char, is_known: Bool }

// Splits each character that isn't known into its letter and accents. Whatever is known, whole or
// as a part, is given as it is in `known`.
fn take_apart(text: Str, known: [Char]) -> List<Part> {
  var parts = List<Part>(), codes = List<Int>()
  parts.reserve(text.size)
  for c in text.chars {
    if known_form(c, known) is some(whole) {
      parts.push(Part { character: whole, is_known: true })
      continue
    }

    codes.clear()
    unicode.push_nfd_codes(edit codes, c)
    for code in codes {
      part = Char.of(u32(code)) else panic("a character's parts are characters")
      form = known_part(part, known)
      parts.push(Part { character: form else part, is_known: form is not none })
    }
  }

  parts
}

// Joins each accent to the letter before it. A known character starts afresh, so it's never joined
// to what comes before.
fn join_accents(parts: [Part]) -> Text {
  var joined = "", piece = ""
  for part in parts {
    if part.is_known {
      joined.add(unicode.nfc(piece))
      piece.clear()
    }

    piece.push_char(part.character)
  }

  joined + unicode.nfc(piece)
}

// Returns the known character that's `c` in some case. Upper case alone doesn't match ß with ẞ.
fn known_form(c: Char, known: [Char]) -> Char? {
  upper = unicode.upper_char(c)
  if known.has(upper) { return upper }
  folded = unicode.fold_char(c)
  known.first_where(it => unicode.fold_char(it) == folded)
}

// Returns the known character that a part stands for. A joined kana's voicing mark comes apart as a
// combining one, but an alphabet may have that mark as it's written by itself.
fn known_part(part: Char, known: [Char]) -> Char? {
  known_form(part, known) else match part {
    '\u{3099}' if known.has('゛') => '゛'
    '\u{309a}' if known.has('゜') => '゜'
    else => none
  }
}

fn without_case_or_spaces(text: Str) -> List<Char> {
  text.char_list().filter(c => not c.is_space()).map(c => unicode.upper_char(c))
}

pub fn text_of(characters: [Char]) -> Text {
  var text = ""
  for character in characters { text.push_char(character) }
  text
}
