// Scenes in which nobody else can tell what a learner has done.
import server/scenarios { anonymous }
import server/two_worlds
import ./scenes {
  add_course, choose, copy_well, enrolled, send_copy, sign_up, small_course, with_server,
}

with scenarios

test "another learner can't tell that Ann is in a course" {
  set_time_limit(5m)
  two_worlds.run(with_server, worlds => {
    path = add_course(small_course)
    (ann, bo) = (sign_up("ann"), enrolled("bo", path))
    _ = worlds.secretly(
      owner: ann,
      outsiders: [bo, anonymous()],
      () => ann.post("{path}/enrolment", ""),
    )
  })
}

test "another learner can't tell that Ann has sent a copy" {
  set_time_limit(5m)
  two_worlds.run(with_server, worlds => {
    path = add_course(small_course)
    (ann, bo) = (enrolled("ann", path), enrolled("bo", path))
    issued = ann.get("{path}/exercise")
    _ = worlds.secretly(
      owner: ann,
      outsiders: [bo, anonymous()],
      () => send_copy(ann, path, issued, "KMK"),
    )
    _ = copy_well(bo, path)
  })
}

test "another learner can't tell that Ann has chosen a speed" {
  set_time_limit(5m)
  two_worlds.run(with_server, worlds => {
    path = add_course(small_course)
    (ann, bo) = (enrolled("ann", path), enrolled("bo", path))
    _ = worlds.secretly(owner: ann, outsiders: [bo, anonymous()], () => choose(ann, path, 15))
    _ = choose(bo, path, 12)
  })
}
