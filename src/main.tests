// Scenes that try every route. scenes.tests has the helpers that all scenes share.
import server/access_test { Customer }
import server/request_search
import server/scenarios
import ./scenes {
  add_course, choose, copy_well, enrolled, log_in, practice_once, sign_up, small_course, some_words,
  with_server,
}

with scenarios

// A learner is the unit that's kept apart. Their course and its word list are the club's.
fn set_up_learner(name: Str) -> Customer {
  (path, elmer) = (add_course(small_course), log_in("elmer"))
  _ = elmer.put("{path}/word-lists/calls", some_words)
  (learner, spare) = (enrolled(name, path), log_in(name))
  _ = practice_once(learner, path, _ => name)
  other = add_course(small_course.replace(`"kmsh"`, `"km","character_wpm":5,"effective_wpm":4`))
  _ = elmer.put(other, small_course.replace(`"kmsh"`, `"hs","character_wpm":4,"effective_wpm":3`))
  _ = copy_well(learner, path)
  _ = choose(learner, path, 6)
  _ = sign_up("{name}_helper")
  _ = elmer.put("/instructors/{name}_helper", "")
  _ = elmer.delete("/instructors/{name}_helper")
  Customer {
    people: [learner],
    leavers: [(spare, spare.new_request("POST", "/logout", ""))],
    staff: [elmer],
    staff_only: [
      "POST /courses",
      "PUT /courses/:course_id",
      "DELETE /courses/:course_id",
      "/courses/:course_id/word-lists/*",
      "/courses/:course_id/learners/*",
      "/courses/:course_id/characters",
      "/instructors/*",
      "/members/*",
    ],
  }
}

test "each route keeps learners apart" {
  set_time_limit(5m)
  access_test.run(with_server, set_up_learner, [
    :shared("GET /courses"),
    :shared("GET /courses/:course_id"),
    // Anyone may take any course.
    :shared_input("POST /courses/:course_id/enrolment", "course_id"),
  ])
}

test "no sequence of requests breaks a rule or causes a panic" (seed: request_search.Seed) {
  request_search.run(with_server, seed, set_up_learner)
}
