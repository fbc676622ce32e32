test "drills count toward needing help, until their copies are no longer kept" {
  var rng = random.new(1), enrolled = graduate(edit rng)
  _ = enrolled.answer("", edit rng)
  for copies in 1..=4 {
    expect enrolled.answer(enrolled.text().replace("H", "S"), edit rng) is :drill(_)
    expect enrolled.needs_help() == (copies == 4)
  }

  // The first of these is of a fourth drill, and the rest are of short groups. So many failures are
  // a reason for help by themselves.
  for copies in 1..=19 {
    _ = enrolled.answer("", edit rng)
    expect enrolled.hearings.is_shaky('H') and enrolled.needs_help()
    expect enrolled.is_stuck_on_a_character() == (copies < 19)
  }
}

test "relearning one character is no reason for help with another" {
  var rng = random.new(1), enrolled = Enrolment(five_letter_course(), "first", edit rng)
  for _ in 0..3 {
    _ = enrolled.answer(enrolled.text().replace("K", ""), edit rng)
  }

  expect enrolled.answer(enrolled.text().replace("M", ""), edit rng) == :relearn('M')
  expect not enrolled.needs_help()
}

test "one pass starts the count of failures again" {
  var rng = random.new(1), enrolled = Enrolment(five_letter_course(), "first", edit rng)
  for _ in 0..9 { _ = enrolled.answer("", edit rng) }
  _ = enrolled.answer(enrolled.text(), edit rng)
  for copies in 1..=21 {
    _ = enrolled.answer(enrolled.text()[..10], edit rng)
    expect enrolled.needs_help() == (copies >= 10)
  }
}
