test "an upgrade doesn't take the newest character for new because it has long been out of focus" {
  var rng = random.new(1), enrolled = Enrolment(five_letter_course(), "first", edit rng)
  for _ in 0..2 { _ = enrolled.answer(enrolled.text(), edit rng) }
  expect enrolled.has_new_character and enrolled.is_upgraded_as_it_is()
  typed_for_k = each("*", "M")
  for _ in 0..22 {
    _ = enrolled.answer(enrolled.text().replace("K", typed_for_k), edit rng)
  }

  expect not enrolled.has_new_character and enrolled.is_upgraded_as_it_is()

  enrolled = graduate(edit rng)
  for _ in 0..22 {
    enrolled.choose_spacing(3)
    expect enrolled.answer(enrolled.text(), edit rng) == :tighten_spacing
  }

  expect not enrolled.has_new_character and enrolled.is_upgraded_as_it_is()
}
