const paris: List<Code> = [".--.", ".-", ".-.", "..", "..."]

fn length_ms(pace: Pace) -> Int { pulses([paris], pace).sum(it => it.tone_ms + it.silence_ms) }

test "at full speed, the gaps are one, three and seven dots" {
  played = pulses([[".-", "-"], ["."]], Pace { character_wpm: 20, effective_wpm: 20 })
  expect played.map(it => (it.tone_ms, it.silence_ms))
    == [(60, 60), (180, 180), (180, 420), (60, 420)]
}

test "wider spacing leaves the characters as they were" {
  played = pulses([[".-", "-"]], Pace { character_wpm: 20, effective_wpm: 10 })
  expect played.map(it => (it.tone_ms, it.silence_ms)) == [(60, 60), (180, 654), (180, 1526)]
}

test "at every pace, PARIS takes its share of a minute, to within rounding" {
  for character_wpm in 3..=80 {
    for effective_wpm in 3..=character_wpm {
      // A dot may be half a millisecond out, and the word is 50 dots long.
      error_ms = length_ms(Pace { character_wpm, effective_wpm }) - 60_000 / effective_wpm
      expect error_ms.abs() <= 25
    }
  }
}

test "a higher effective speed never takes longer" {
  for character_wpm in 3..=80 {
    for effective_wpm in 3..character_wpm {
      slower = Pace { character_wpm, effective_wpm }
      expect length_ms(Pace { ..slower, effective_wpm: effective_wpm + 1 }) <= length_ms(slower)
    }
  }
}
