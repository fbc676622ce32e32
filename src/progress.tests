// Scenes of what learners and instructors are shown of how it's going.
import server/scenarios { TestClient, anonymous, kill, start }
import ./samples { koch_json }
import ./scenes {
  add_course, copy_well, enrolled, leave_out_k, log_in, practice_once, small_course, with_server,
}

with scenarios

// Sticking points

test "instructors see each learner's sticking points, and learners see only their own" {
  with_server(() => {
    (path, elmer) = (add_course(small_course), log_in("elmer"))
    (ann, bo) = (enrolled("ann", path), enrolled("bo", path))
    for _ in 0..4 { _ = copy_well(ann, path) }
    times = practice_once(ann, path, heard => heard.replace("H", "S")).int_at("result.mistakes")
    _ = practice_once(bo, path, heard => heard[..36])

    first = elmer.get("{path}/learners?limit=1")
    expect first.text_at("learners.0.name") == "ann" and first.int_at("learners.0.copies") == 5
    points = "learners.0.sticking_points"
    expect first.text_at("{points}.weak_characters.0.character") == "H"
    expect first.int_at("{points}.confusions.0.times") == times
    second = elmer.get("{path}/learners?limit=1&from={first.text_at("next")}")
    expect second.int_at("{points}.lost_characters") == 20 and second.json_at("next") == "null"

    anns_page = "{path}/learners/{first.text_at("learners.0.id")}"
    own = ann.get("{path}/progress")
    expect own.int_at("recent.size") == 5 and own.int_at("recent.0.mistakes") == times
    expect elmer.get(anns_page).body == own.body
    expect bo.get(anns_page).status() == 403 and bo.get("{path}/learners").status() == 403

    expect ann.delete("/me").status() == 204
    expect elmer.get(anns_page).status() == 404
    expect elmer.get("{path}/learners").int_at("learners.size") == 1
  })
}

test "a page has from 1 to 200 learners" {
  with_server(() => {
    (path, elmer) = (add_course(koch_json), log_in("elmer"))
    _ = enrolled("ann", path)
    for limit in [1, 200] {
      expect elmer.get("{path}/learners?limit={limit}").status() == 200
    }

    for limit in [0, 201] {
      refused = elmer.get("{path}/learners?limit={limit}")
      expect refused.status() == 400 and refused.text_at("field") == "limit"
    }
  })
}

// The report card

fn report_card(learner: TestClient, path: Str) -> Text {
  learner.get("{path}/progress").json_at("report_card")
}

const card_without_k: Str = `[{"character":"K","heard":20,"missed":20,"shaky":true},{"character":"M","heard":20,"missed":0,"shaky":false}]`

const blank_card: Str = `[{"character":"K","heard":0,"missed":0,"shaky":false},{"character":"M","heard":0,"missed":0,"shaky":false}]`

test "a character that's always left out is shaky, as the learner and instructors see" {
  with_server(() => {
    (path, elmer) = (add_course(koch_json), log_in("elmer"))
    ann = enrolled("ann", path)
    expect ann.get("{path}/progress").text_at("learner.shaky") == ""
    marked = leave_out_k(ann, path)
    expect marked.int_at("result.lost_runs.size") == 0
    expect marked.text_at("result.dropped") == "K".repeat(marked.text_at("result.sent").count("K"))

    own = ann.get("{path}/progress")
    expect own.json_at("report_card") == card_without_k and own.text_at("learner.shaky") == "K"
    expect elmer.get("{path}/learners/{own.text_at("learner.id")}").body == own.body
    expect elmer.get("{path}/learners").json_at("learners.0") == own.json_at("learner")
  })
}

test "hearings outlast their copies and a restart, but not leaving the course" {
  with_server(() => {
    path = add_course(koch_json)
    ann = enrolled("ann", path)
    _ = leave_out_k(ann, path)
    for _ in 0..21 { expect practice_once(ann, path, _ => "").status() == 200 }
    kill()
    start([])
    expect report_card(ann, path) == card_without_k
    expect ann.get("{path}/progress").text_at("recent.19.typed") == ""

    expect ann.delete("{path}/enrolment").status() == 204
    expect ann.post("{path}/enrolment", "").status() == 201
    expect report_card(ann, path) == blank_card
    expect practice_once(ann, path, _ => "").text_at("next.action") == "widen_spacing"
    expect report_card(ann, path) == blank_card
  })
}

// Needing help

test "a learner needs help while a character is still shaky after three relearnings" {
  with_server(() => {
    (path, elmer) = (add_course(koch_json), log_in("elmer"))
    ann = enrolled("ann", path)
    for copies in 1..=4 {
      _ = leave_out_k(ann, path)
      expect ann.get("{path}/progress").json_at("learner.needs_help") == "{copies == 4}"
      expect elmer.get("{path}/learners").json_at("learners.0.needs_help") == "{copies == 4}"
    }

    expect copy_well(ann, path) == "resume"
    expect ann.get("{path}/progress").json_at("learner.needs_help") == "false"
  })
}

test "a learner needs help while their last ten copies all failed, though nothing is shaky" {
  with_server(() => {
    (path, elmer) = (add_course(koch_json), log_in("elmer"))
    ann = enrolled("ann", path)
    for copies in 1..=10 {
      _ = practice_once(ann, path, _ => "")
      own = ann.get("{path}/progress")
      expect own.json_at("learner.needs_help") == "{copies == 10}"
      expect elmer.get("{path}/learners").json_at("learners.0") == own.json_at("learner")
      expect own.text_at("learner.shaky") == ""
      expect own.int_at("learner.effective_wpm") == max(8 - copies, 3)
    }

    _ = copy_well(ann, path)
    expect ann.get("{path}/progress").json_at("learner.needs_help") == "false"
    expect elmer.get("{path}/learners").json_at("learners.0.needs_help") == "false"
  })
}

// A course's list of characters

// Returns a course's list of characters, each as the character, its learners and its shaky.
fn tallies(instructor: TestClient, path: Str) -> List<Text> {
  listed = instructor.get("{path}/characters")
  List.filled_by(listed.int_at("characters.size"), i => {
    (learners, shaky) =
      (listed.int_at("characters.{i}.learners"), listed.int_at("characters.{i}.shaky"))
    "{listed.text_at("characters.{i}.character")} {learners} {shaky}"
  })
}

test "instructors see how many learners have met each character, and how many find it shaky" {
  with_server(() => {
    (path, elmer) = (add_course(koch_json), log_in("elmer"))
    _ = enrolled("dee", add_course(small_course))
    expect elmer.get("{path}/characters").body == `{"characters":[]}`
    (ann, _, cy) = (enrolled("ann", path), enrolled("bob", path), enrolled("cy", path))
    _ = leave_out_k(ann, path)
    for _ in 0..2 { _ = copy_well(cy, path) }
    expect tallies(elmer, path) == ["K 3 1", "M 3 0", "U 1 0"]
    expect ann.get("{path}/characters").status() == 403
    expect anonymous().get("{path}/characters").status() == 401
    expect elmer.get("/courses/unknown/characters").status() == 404

    expect ann.delete("{path}/enrolment").status() == 204
    expect tallies(elmer, path) == ["K 2 0", "M 2 0", "U 1 0"]
    expect elmer.delete("/members/cy").status() == 204
    expect tallies(elmer, path) == ["K 1 0", "M 1 0"]
  })
}

test "the character that most find shaky is listed first, and ties go by Unicode order" {
  with_server(() => {
    (path, elmer) = (add_course(small_course), log_in("elmer"))
    ann = enrolled("ann", path)
    for _ in 0..4 { _ = copy_well(ann, path) }
    _ = practice_once(enrolled("bo", path), path, heard => heard.replace("M", ""))
    expect tallies(elmer, path) == ["M 2 1", "H 1 0", "K 2 0", "S 1 0"]
  })
}
