test "case, spaces and the way that an accent is encoded make no difference" {
  expect characters_in(" k\tм\n e\u{301}\u{a0}5\u{3000}", known: []) == ['K', 'М', 'É', '5']
}

test "whatever character an alphabet ends up with, typing it gives that character" {
  for number in 0..0x110000 {
    written = Char.of(u32(number)) else continue
    if not unicode.is_printable(written) { continue }
    if characters_in("{written}", known: []) is [kept] and kept != written {
      expect characters_in("{kept}", known: []) == [kept]
    }
  }
}

test "whatever character an alphabet has, typing it in any case gives that character" {
  for number in 0..0x110000 {
    written = Char.of(u32(number)) else continue

    // Its lower case is also I's, and a course doesn't say that it's Turkish.
    if written == 'İ' { continue }
    for typed in [unicode.lower_char(written), unicode.title_char(written)] {
      if typed == written { continue }
      for (key, other) in [(written, typed), (typed, written)] {
        kept = characters_in("{key}", known: [])
        expect characters_in("{other}", kept) == kept
      }
    }
  }
}

test "Korean letters have to be typed apart" {
  expect characters_in("ㄱㅏ가", ['ㄱ', 'ㅏ']) == ['ㄱ', 'ㅏ', '가']
}
