// These tests run the real server on a simulated network, disk and clock.
import tasks
import server/access_test { Customer }
import server/request_search
import server/two_worlds
import server/scenarios {
  Reply, TestClient, anonymous, as_user, becomes_true, day, kill, power_loss, start, wait,
}
import ./scenes {
  with_server, sign_up, log_in, small_course, koch_course, some_words, add_course, enrolled, hear,
  send_copy, practice_once, copy_well, leave_out_k, star_k, relearn_k, choose,
}

with scenarios

test "an old session needs the password to delete the account" {
  with_server(() => {
    ann = sign_up("ann")
    wait(day)
    expect ann.delete("/me").status() == 403
    expect ann.call("DELETE", "/me", `{"password":"ann password"}`).status() == 204
  })
}

test "only the admin appoints and dismisses instructors, and removes members" {
  with_server(() => {
    (path, elmer, ivy) = (add_course(small_course), log_in("elmer"), sign_up("ivy"))
    ann = enrolled("ann", path)
    expect ivy.put("/instructors/ivy", "").status() == 403
    expect elmer.put("/instructors/nobody", "").status() == 404
    expect elmer.put("/instructors/ivy", "").status() == 204
    expect ivy.get("{path}/learners").int_at("learners.size") == 1
    expect ivy.put("/instructors/ann", "").status() == 403
    expect ivy.delete("/members/ann").status() == 403
    expect elmer.delete("/instructors/elmer").status() == 403

    expect elmer.delete("/instructors/ivy").status() == 204
    expect ivy.get("{path}/learners").status() == 403
    expect elmer.delete("/members/ann").status() == 204
    expect ann.get("{path}/exercise").status() == 401
    expect becomes_true(1m, () => elmer.delete(path).status() == 204)
  })
}

// A learner is the unit that's kept apart. Their course and its word list are the club's.
fn set_up_learner(name: Str) -> Customer {
  (path, elmer) = (add_course(small_course), log_in("elmer"))
  _ = elmer.put("{path}/word-lists/calls", some_words)
  (learner, spare) = (enrolled(name, path), log_in(name))
  _ = practice_once(learner, path, _ => name)
  other = add_course(small_course.replace(`"kmsh"`, `"km","character_wpm":5,"effective_wpm":4`))
  _ = elmer.put(other, small_course.replace(`"kmsh"`, `"hs","character_wpm":4,"effective_wpm":3`))
  _ = copy_well(learner, path)
  _ = choose(learner, path, 6)
  _ = sign_up("{name}_helper")
  _ = elmer.put("/instructors/{name}_helper", "")
  _ = elmer.delete("/instructors/{name}_helper")
  Customer {
    people: [learner],
    leavers: [(spare, spare.new_request("POST", "/logout", ""))],
    staff: [elmer],
    staff_only: [
      "POST /courses",
      "PUT /courses/:course_id",
      "DELETE /courses/:course_id",
      "/courses/:course_id/word-lists/*",
      "/courses/:course_id/learners/*",
      "/courses/:course_id/characters",
      "/instructors/*",
      "/members/*",
    ],
  }
}

test "each route keeps learners apart" {
  set_time_limit(5m)
  access_test.run(with_server, set_up_learner, [
    :shared("GET /courses"),
    :shared("GET /courses/:course_id"),
    // Anyone may take any course.
    :shared_input("POST /courses/:course_id/enrolment", "course_id"),
  ])
}

test "no sequence of requests breaks a rule or causes a panic" (seed: request_search.Seed) {
  request_search.run(with_server, seed, set_up_learner)
}

test "another learner can't tell that Ann has sent a copy" {
  set_time_limit(5m)
  two_worlds.run(with_server, worlds => {
    path = add_course(small_course)
    (ann, bo) = (enrolled("ann", path), enrolled("bo", path))
    issued = ann.get("{path}/exercise")
    _ = worlds.secretly(
      owner: ann,
      outsiders: [bo, anonymous()],
      () => send_copy(ann, path, issued, "KMK"),
    )
    _ = copy_well(bo, path)
  })
}

test "another learner can't tell that Ann has chosen a speed" {
  set_time_limit(5m)
  two_worlds.run(with_server, worlds => {
    path = add_course(small_course)
    (ann, bo) = (enrolled("ann", path), enrolled("bo", path))
    _ = worlds.secretly(owner: ann, outsiders: [bo, anonymous()], () => choose(ann, path, 15))
    _ = choose(bo, path, 12)
  })
}

test "another learner can't tell that Ann is in a course" {
  set_time_limit(5m)
  two_worlds.run(with_server, worlds => {
    path = add_course(small_course)
    (ann, bo) = (sign_up("ann"), enrolled("bo", path))
    _ = worlds.secretly(
      owner: ann,
      outsiders: [bo, anonymous()],
      () => ann.post("{path}/enrolment", ""),
    )
  })
}
