// Morse code as sound: what a character's code is, and how fast it's sent.
import json { Json }

// A character's dots and dashes, such as "-.-".
pub type Code = Text
  where 1 <= it.size <= 12 and it.bytes.all(b => b is '.' | '-'), "must be 1 to 12 dots and dashes"

pub const slowest_wpm = 3

// Words a minute, where a word is as long as PARIS.
pub type Wpm = Int where slowest_wpm <= it <= 80

// Each character sounds at `character_wpm`, and the gaps between characters are stretched until the
// whole text goes at `effective_wpm`. This is Farnsworth spacing.
pub data Pace { character_wpm: Wpm, effective_wpm: Wpm } where effective_wpm <= character_wpm

pub data Timing is Json { dot_ms: Int, dash_ms: Int, character_gap_ms: Int, word_gap_ms: Int }

// A tone, and the silence that follows it.
pub data Pulse is Json { tone_ms: Int, silence_ms: Int }

// PARIS and the gap after it are 50 dots long: 31 within its characters, and 19 between them.
const dots_in_characters = 31
const dots_in_gaps = 19

// Only the dot and the unit of spacing are rounded, so every ratio is exact in whole milliseconds.
pub fn Pace.timing(self) -> Timing {
  claim result.dot_ms > 0 and result.dash_ms == 3 * result.dot_ms
  claim 3 * result.dot_ms <= result.character_gap_ms < result.word_gap_ms

  dot_ms = rounded(60_000, (dots_in_characters + dots_in_gaps) * @character_wpm)
  stretched_ms = rounded(60_000 / @effective_wpm - dots_in_characters * dot_ms, dots_in_gaps)

  // Near full speed, a dot that was rounded up can leave less than standard spacing.
  gap_unit_ms = if @effective_wpm == @character_wpm { dot_ms } else { max(stretched_ms, dot_ms) }
  Timing {
    dot_ms,
    dash_ms: 3 * dot_ms,
    character_gap_ms: 3 * gap_unit_ms,
    word_gap_ms: 7 * gap_unit_ms,
  }
}

fn rounded(dividend: Int, divisor: Int) -> Int { (dividend + divisor / 2) / divisor }

// Returns what a client plays for these words, each given as its characters' codes.
pub fn pulses(words: [List<Code>], pace: Pace) -> List<Pulse> {
  claim tones(result) == words.flat_map(word => tones_of_word(word, pace.timing().dot_ms))

  // The silences never split a character or join two, which would make one that wasn't sent.
  claim heard(result, pace.timing()) == written(words)

  timing = pace.timing()
  var played = List<Pulse>()
  for word in words {
    spec earlier = tones(played)
    spec heard_earlier = heard(played, timing)
    for at, code in word {
      invariant tones(played) == earlier + tones_of_word(word[..at], timing.dot_ms)
      invariant heard(played, timing)
        == heard_earlier
          + if at == word.size { written_word(word) } else { written_codes(word[..at]) }

      gap_ms = if at == word.size - 1 { timing.word_gap_ms } else { timing.character_gap_ms }
      played.append(character_pulses(code, timing, gap_ms))
    }
  }

  played
}

fn character_pulses(code: Code, timing: Timing, gap_ms: Int) -> List<Pulse> {
  claim if timing.dash_ms == 3 * timing.dot_ms {
    tones(result) == tones_of_code(code, timing.dot_ms)
  }

  claim if timing.dash_ms == 3 * timing.dot_ms and timing.dot_ms > 0 {
    heard(result, timing) == code.bytes + heard_silence(gap_ms, timing)
  }

  var played = List<Pulse>()
  for at, element in code.bytes {
    invariant if timing.dash_ms == 3 * timing.dot_ms and timing.dot_ms > 0 {
      heard(played, timing)
        == code.bytes[..at] + if at == code.size { heard_silence(gap_ms, timing) } else { [] }
    }

    played.push(Pulse {
      tone_ms: if element == '.' { timing.dot_ms } else { timing.dash_ms },
      silence_ms: if at == code.size - 1 { gap_ms } else { timing.dot_ms },
    })
  }

  played
}

spec fn tones(played: [Pulse]) -> [Int] { played.map(pulse => pulse.tone_ms) }

spec fn tones_of_word(word: [Code], dot_ms: Int) -> [Int] {
  word.flat_map(code => tones_of_code(code, dot_ms))
}

// One tone for each element, in order, and a dash is exactly three dots.
spec fn tones_of_code(code: Code, dot_ms: Int) -> [Int] {
  code.bytes.map(element => if element == '-' { 3 * dot_ms } else { dot_ms })
}

// What a listener writes down from the durations alone, such as "-.- -- /" for the word KM.
pub spec fn heard(played: [Pulse], timing: Timing) -> [u8] {
  played.flat_map(
    pulse => [heard_tone(pulse.tone_ms, timing)] + heard_silence(pulse.silence_ms, timing)
  )
}

spec fn heard_tone(ms: Int, timing: Timing) -> u8 {
  if ms == timing.dot_ms { '.' } else if ms == 3 * timing.dot_ms { '-' } else { '?' }
}

spec fn heard_silence(ms: Int, timing: Timing) -> [u8] {
  if ms == timing.dot_ms { return [] }
  if ms == timing.character_gap_ms { return [' '] }
  if ms == timing.word_gap_ms { [' ', '/'] } else { ['?'] }
}

// The words as that listener should have them.
pub spec fn written(words: [List<Code>]) -> [u8] { words.flat_map(word => written_word(word)) }

spec fn written_word(word: [Code]) -> [u8] {
  if word.size == 0 { [] } else { written_codes(word) + ['/'] }
}

spec fn written_codes(codes: [Code]) -> [u8] { codes.flat_map(code => code.bytes + [' ']) }
