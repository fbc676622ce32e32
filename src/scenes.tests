// What the scenes share. A scene runs the real server on a simulated network, disk and clock.
import json
import server/scenarios { Reply, TestClient, anonymous, as_user }
import ./main as program

with scenarios

// Its admin is elmer.
pub fn with_server(scene: fn()) {
  scenarios.run(
    program.main,
    settings: ["ADMIN_NAME=elmer", "ADMIN_PASSWORD=elmer password"],
    scene,
  )
}

pub fn sign_up(name: Str) -> TestClient {
  as_user(name).with_login(anonymous().post("/join", "name={name}&password={name}+password", :form))
}

pub fn log_in(name: Str) -> TestClient {
  as_user(name)
    .with_login(anonymous().post("/login", "name={name}&password={name}+password", :form))
}

pub const small_course: Str = `{"title":"First steps","teaching_order":"kmsh","alphabet":{"k":"-.-","m":"--","s":"...","h":"...."}}`

pub const some_words: Str = `{"words":["km","mk","kk","mm","kmk","shh","msk"]}`

// Adds a course, and returns its path.
pub fn add_course(written: Str) -> Text {
  "/courses/{log_in("elmer").post("/courses", written).text_at("id")}"
}

pub fn enrolled(name: Str, path: Str) -> TestClient {
  learner = sign_up(name)
  expect learner.post("{path}/enrolment", "").status() == 201
  learner
}

data Tone is json.Json { tone_ms: Int, silence_ms: Int }

const ear: [(Str, Str)] = [
  ("-.-", "K"),
  ("--", "M"),
  ("...", "S"),
  ("....", "H"),
  ("..-", "U"),
  (".-..", "カ"),
  ("..", "゛"),
]

// Decodes an exercise at 20 words a minute from its durations alone, as a learner has to.
pub fn hear(issued: Reply) -> Text {
  var heard = "", code = ""
  signal = json.try_decode<List<Tone>>(issued.json_at("signal")) else panic("not a signal")
  for tone in signal {
    expect tone.tone_ms == 60 or tone.tone_ms == 180
    code.add(if tone.tone_ms == 60 { "." } else { "-" })
    if tone.silence_ms == 60 { continue }
    (_, letter) = ear.first_where(((known, _)) => known == code) else panic("unknown code {code}")
    heard.add(letter)
    code.clear()
    if tone.silence_ms > issued.int_at("timing.character_gap_ms") { heard.add(" ") }
  }

  heard.trim()
}

pub fn send_copy(learner: TestClient, path: Str, issued: Reply, typed: Str) -> Reply {
  body = json.object().put("text", typed).finish()
  learner.post("{path}/exercises/{issued.text_at("id")}/copy", body)
}

// Fetches the open exercise, and types what `to_typed` makes of its sound.
pub fn practice_once(learner: TestClient, path: Str, to_typed: fn(Str) -> Text) -> Reply {
  issued = learner.get("{path}/exercise")
  send_copy(learner, path, issued, to_typed(hear(issued)))
}

// Returns the action that follows a perfect copy.
pub fn copy_well(learner: TestClient, path: Str) -> Text {
  practice_once(learner, path, heard => heard.lower_ascii()).text_at("next.action")
}

pub fn leave_out_k(learner: TestClient, path: Str) -> Reply {
  practice_once(learner, path, heard => heard.replace("K", ""))
}

// Types `*` for the first `count` Ks, and gets the rest right.
pub fn star_k(learner: TestClient, path: Str, count: Int) -> Reply {
  practice_once(learner, path, heard => {
    var typed = "", left = count
    for letter in heard.chars {
      typed.push_char(if letter == 'K' and left > 0 { '*' } else { letter })
      if letter == 'K' { left -= 1 }
    }

    typed
  })
}

pub const relearn_k: Str = `{"action":"relearn","characters":"K"}`

pub fn choose(learner: TestClient, path: Str, effective_wpm: Int) -> Reply {
  learner.put("{path}/spacing", json.object().put("effective_wpm", effective_wpm).finish())
}
