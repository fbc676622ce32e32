// These tests run the real server on a simulated network, disk and clock.
import server/scenarios { TestClient, anonymous, as_user, day, wait }

with scenarios

fn with_server(scene: fn()) {
  scenarios.run(main, settings: ["ADMIN_NAME=elmer", "ADMIN_PASSWORD=elmer password"], scene)
}

fn sign_up(name: Str) -> TestClient {
  as_user(name).with_login(anonymous().post("/join", "name={name}&password={name}+password", :form))
}

fn log_in(name: Str) -> TestClient {
  as_user(name)
    .with_login(anonymous().post("/login", "name={name}&password={name}+password", :form))
}

const small_course: Str = `{"title":"First steps","teaching_order":"kmsh","alphabet":{"k":"-.-","m":"--","s":"...","h":"...."}}`

test "only an instructor can add a course" {
  with_server(() => {
    expect anonymous().post("/courses", small_course).status() == 401
    expect sign_up("ann").post("/courses", small_course).status() == 403
    added = log_in("elmer").post("/courses", small_course)
    expect added.status() == 201 and added.text_at("teaching_order") == "KMSH"
    expect added.text_at("alphabet.K") == "-.-" and added.int_at("character_wpm") == 20
  })
}

test "a course that can't be taught is refused, with the field at fault" {
  with_server(() => {
    elmer = log_in("elmer")
    for (good, bad, field) in [("-.-", "-x-", "alphabet.k"), ("kmsh", "kmz", "teaching_order")] {
      refused = elmer.post("/courses", small_course.replace(good, bad))
      expect refused.status() == 400 and refused.text_at("field") == field
    }
  })
}

test "an old session needs the password to delete the account" {
  with_server(() => {
    ann = sign_up("ann")
    wait(day)
    expect ann.delete("/me").status() == 403
    expect ann.call("DELETE", "/me", `{"password":"ann password"}`).status() == 204
  })
}
