// These tests break each rule in `State.rules` on purpose. The routes never do, so nothing else
// would notice if a rule were weakened or removed.

import ./morse

// Returns whether the rules let a member with this role make the edit.
fn is_allowed(role: Int, make_edit: fn(edit State)) -> Bool {
  var before = State {}
  before.courses.put("koch", sample_course())
  var after = copy before, tx = saved_state.fake_tx("ann", Moment.epoch(), role: role)
  make_edit(edit after)
  saved_state.run_rules(before, after, edit tx)
  tx.broken_rule is none
}

fn sample_course() -> Course {
  alphabet: Map<Text, morse.Code> = Map.of_pairs([("K", "-.-"), ("M", "--"), ("S", "...")])
  course.Draft { title: "Koch", alphabet, teaching_order: "KMS" }.to_course()
}

fn add_courses(edit state: State, count: Int) {
  for i in 0..count { state.courses.put("{i}", sample_course()) }
}

test "only an instructor changes a course" {
  expect is_allowed(instructor_role, state => state.courses.remove("koch"))
  expect not is_allowed(0, state => state.courses.remove("koch"))
  expect not is_allowed(0, state => add_courses(edit state, 1))
}

test "the club has at most 200 courses" {
  expect is_allowed(instructor_role, state => add_courses(edit state, 199))
  expect not is_allowed(instructor_role, state => add_courses(edit state, 200))
}
