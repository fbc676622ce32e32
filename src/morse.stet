// Morse code as sound: what a character's code is, and how fast it's sent.

// A character's dots and dashes, such as "-.-".
pub type Code = Text
  where 1 <= it.size <= 12 and it.bytes.all(b => b is '.' | '-'), "must be 1 to 12 dots and dashes"

pub const slowest_wpm = 3

// Words a minute, where a word is as long as PARIS.
pub type Wpm = Int where slowest_wpm <= it <= 80

// Each character sounds at `character_wpm`, and the gaps between characters are stretched until the
// whole text goes at `effective_wpm`. This is Farnsworth spacing.
pub data Pace { character_wpm: Wpm, effective_wpm: Wpm } where effective_wpm <= character_wpm
