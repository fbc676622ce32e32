// These tests break each rule in `State.rules` on purpose. The routes never do, so nothing else
// would notice if a rule were weakened or removed.

import random
import ./morse
import ./spelling

// Returns whether the rules let Ann make the edit, when she has this role. She and Bo are enrolled.
fn is_allowed(role: Int, make_edit: fn(edit State)) -> Bool {
  var before = State {}
  for id in ["koch", "unused"] { before.courses.put(id, three_letter_course()) }
  for name in ["ann", "bo"] { enrol(edit before, name) }
  var after = copy before, tx = saved_state.fake_tx("ann", Moment.epoch(), role: role)
  make_edit(edit after)
  saved_state.run_rules(before, after, edit tx)
  tx.broken_rule is none
}

fn three_letter_course() -> Course {
  alphabet: Map<Text, morse.Code> = Map.of_pairs([("K", "-.-"), ("M", "--"), ("S", "...")])
  course.Draft { title: "Koch", alphabet, teaching_order: "KMS" }.to_course()
}

fn enrol(edit state: State, name: Str) {
  var rng = random.new(1)
  state.enrolments.put(
    (name, "koch"),
    Private(name, Enrolment(three_letter_course(), "first", edit rng)),
  )
}

fn add_courses(edit state: State, count: Int) {
  for i in 0..count { state.courses.put("{i}", three_letter_course()) }
}

fn add_lists(edit state: State, count: Int) {
  for i in 0..count {
    state.word_lists.put(("koch", "{i}"), WordList { words: ["KM"] })
  }
}

test "only an instructor changes a course" {
  expect is_allowed(instructor_role, state => state.courses.remove("unused"))
  expect not is_allowed(0, state => state.courses.remove("unused"))
  expect not is_allowed(0, state => add_courses(edit state, 1))
  expect not is_allowed(0, state => add_lists(edit state, 1))
}

test "the club has at most 200 courses" {
  expect is_allowed(instructor_role, state => add_courses(edit state, 198))
  expect not is_allowed(instructor_role, state => add_courses(edit state, 199))
}

test "a course has at most 20 word lists" {
  expect is_allowed(instructor_role, state => add_lists(edit state, 20))
  expect not is_allowed(instructor_role, state => add_lists(edit state, 21))
}

test "a course with learners keeps its characters" {
  var smaller = three_letter_course()
  smaller.teaching_order = ['K', 'M']
  expect is_allowed(instructor_role, state => state.courses.put("koch", smaller))
  _ = smaller.alphabet.swap_remove('S')
  expect is_allowed(instructor_role, state => state.courses.put("unused", smaller))
  expect not is_allowed(instructor_role, state => state.courses.put("koch", smaller))
  expect not is_allowed(instructor_role, state => state.courses.remove("koch"))
}

fn recoded(character: Char) -> Course {
  var revised = three_letter_course()
  revised.alphabet[character] = "-..-"
  revised
}

test "a character that a learner has met keeps its code" {
  met: Char = each('K', 'M')
  expect not is_allowed(instructor_role, state => state.courses.put("koch", recoded(met)))
  expect is_allowed(instructor_role, state => state.courses.put("unused", recoded(met)))
  expect is_allowed(instructor_role, state => state.courses.put("koch", recoded('S')))
}

test "only its learner changes an enrolment" {
  expect is_allowed(0, state => state.enrolments.remove(("ann", "koch")))
  expect not is_allowed(admin_role, state => state.enrolments.remove(("bo", "koch")))
  expect not is_allowed(0, state => enrol(edit state, "cy"))
  expect not is_allowed(0, state => {
    state.enrolments.put(("ann", "koch"), state.enrolments.get(("bo", "koch")) else panic("no Bo"))
  })
}

test "a removed member's results are deleted, and nobody else's are" {
  var state = State {}, tx = saved_state.fake_tx("ann", Moment.epoch())
  for name in ["ann", "bo"] { enrol(edit state, name) }
  state.remove_member(edit tx, "ann")
  expect state.enrolments.all().keys() == [("bo", "koch")]
}

// Gives Ann this many perfect copies in one change. The first tightens her spacing, and the second
// adds a character.
fn copy_perfectly(edit state: State, times: Int) {
  var rng = random.new(1), enrolled = Enrolment(three_letter_course(), "first", edit rng)
  for _ in 0..times {
    typed = spelling.text_of(enrolled.exercise.characters())
    _ = enrolled.submit(typed, three_letter_course(), () => [], "next", Moment.epoch(), edit rng)
  }

  state.enrolments.put(("ann", "koch"), Private("ann", enrolled))
}

test "speed and characters never rise together" {
  expect is_allowed(0, state => copy_perfectly(edit state, 1))
  expect not is_allowed(0, state => copy_perfectly(edit state, 2))
}
