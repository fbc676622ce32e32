// Scenes of leaving the club, and of the admin's say over members.
import server/scenarios { becomes_true, day, start, wait }
import ./samples { koch_json }
import ./scenes { add_course, enrolled, sign_up, small_course, with_server }

with scenarios

test "an old session needs the password to delete the account" {
  with_server(() => {
    ann = sign_up("ann")
    wait(day)
    expect ann.delete("/me").status() == 403
    expect ann.call("DELETE", "/me", `{"password":"ann password"}`).status() == 204
  })
}

test "only the admin appoints and dismisses instructors, and removes members" {
  with_server(() => {
    (path, elmer, ivy) = (add_course(small_course), scenes.log_in("elmer"), sign_up("ivy"))
    ann = enrolled("ann", path)
    expect ivy.put("/instructors/ivy", "").status() == 403
    expect elmer.put("/instructors/nobody", "").status() == 404
    expect elmer.put("/instructors/ivy", "").status() == 204
    expect ivy.get("{path}/learners").int_at("learners.size") == 1
    expect ivy.put("/instructors/ann", "").status() == 403
    expect ivy.delete("/members/ann").status() == 403
    expect elmer.delete("/instructors/elmer").status() == 403

    expect elmer.delete("/instructors/ivy").status() == 204
    expect ivy.get("{path}/learners").status() == 403
    expect elmer.delete("/members/ann").status() == 204
    expect ann.get("{path}/exercise").status() == 401
    expect becomes_true(1m, () => elmer.delete(path).status() == 204)
  })
}

test "another ADMIN_NAME makes a second admin, who can't remove or dismiss the first" {
  with_server(() => {
    (path, elmer) = (add_course(koch_json), scenes.log_in("elmer"))
    _ = enrolled("ann", path)
    start(["ADMIN_NAME=ada", "ADMIN_PASSWORD=ada password"])
    ada = scenes.log_in("ada")
    expect ada.get("{path}/learners").int_at("learners.size") == 1
    expect ada.put("/instructors/ann", "").status() == 204
    for route in ["/members/elmer", "/instructors/elmer"] {
      refused = ada.delete(route)
      expect refused.status() == 403 and refused.text_at("error") == "outranked"
    }

    expect elmer.get("{path}/learners").int_at("learners.size") == 1
  })
}
