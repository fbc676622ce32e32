// Scenes of enrolling and sending copies. spacing.tests has those of choosing a speed.
import tasks
import server/scenarios { kill, power_loss, start }
import ./samples { koch_json }
import ./scenes {
  add_course, copy_well, enrolled, hear, leave_out_k, practice_once, relearn_k, send_copy, sign_up,
  small_course, star_k, with_server,
}

with scenarios

// Enrolling

test "a new learner gets the first two characters, and the same exercise until they copy it" {
  with_server(() => {
    path = add_course(small_course)
    ann = enrolled("ann", path)
    first = ann.get("{path}/exercise")
    expect first.text_at("characters") == "KM" and first.text_at("focus.1.code") == "--"
    expect Set.of(hear(first).char_list()) == Set.of(['K', 'M', ' '])
    expect hear(first).words().count() == 10
    expect ann.post("{path}/enrolment", "").status() == 409
    bo = sign_up("bo")
    expect bo.post("{path}/enrolment", "").body == bo.get("{path}/exercise").body

    kill()
    start([])
    expect ann.get("{path}/exercise").body == first.body
  })
}

test "there's no exercise for someone who isn't in the course" {
  with_server(() => {
    path = add_course(small_course)
    (ann, bo) = (enrolled("ann", path), sign_up("bo"))
    expect bo.get("{path}/exercise").status() == 404
    expect bo.post("/courses/unknown/enrolment", "").status() == 404
    expect bo.delete("{path}/enrolment").status() == 404
    expect ann.delete("{path}/enrolment").status() == 204
    expect ann.get("{path}/exercise").status() == 404
  })
}

// A copy, and the step that follows it

test "dropping the first character is one mistake" {
  with_server(() => {
    path = add_course(small_course)
    marked = practice_once(enrolled("ann", path), path, heard => heard[1..])
    expect marked.int_at("result.mistakes") == 1 and marked.json_at("result.passed") == "true"
    expect marked.text_at("result.dropped") == marked.text_at("result.sent")[..1]
    expect marked.int_at("marks.size") == 50 and marked.body.count(`"correct"`) == 49
  })
}

test "good copies bring tighter spacing, and then a character that's played first" {
  with_server(() => {
    path = add_course(small_course)
    ann = enrolled("ann", path)
    first = ann.get("{path}/exercise")
    expect copy_well(ann, path) == "tighten_spacing"
    second = ann.get("{path}/exercise")
    expect second.int_at("timing.word_gap_ms") < first.int_at("timing.word_gap_ms")
    expect second.text_at("characters") == "KM"

    expect copy_well(ann, path) == "add_character"
    third = ann.get("{path}/exercise")
    expect third.json_at("timing") == second.json_at("timing")
    expect third.text_at("focus.0.character") == "S" and third.int_at("focus.0.signal.size") == 3
    expect hear(third).count("S") >= 15 and not hear(third).contains("H")
  })
}

test "falling behind brings wider spacing and shorter groups" {
  with_server(() => {
    path = add_course(small_course)
    ann = enrolled("ann", path)
    marked = practice_once(ann, path, heard => heard[..36])
    expect marked.int_at("result.lost_runs.size") == 1 and marked.int_at("result.mistakes") == 20
    expect marked.int_at("result.confusions.size") == 0
    expect marked.text_at("next.action") == "widen_spacing"
    next = ann.get("{path}/exercise")
    expect next.int_at("effective_wpm") == 7 and next.text_at("kind") == "short_groups"
    expect copy_well(ann, path) == "resume"
  })
}

test "a confusion is drilled" {
  with_server(() => {
    path = add_course(small_course)
    ann = enrolled("ann", path)
    for _ in 0..4 { _ = copy_well(ann, path) }
    marked = practice_once(ann, path, heard => heard.replace("H", "S"))
    expect marked.json_at("result.confusions.0") == `{"sent":"H","typed":"S"}`
    expect marked.json_at("next") == `{"action":"drill","characters":"HS"}`
    drill = ann.get("{path}/exercise")
    expect drill.text_at("kind") == "drill" and hear(drill).count("S") == 20
  })
}

test "a copy may have 500 characters, counting its spaces, and a longer one changes nothing" {
  with_server(() => {
    path = add_course(koch_json)
    ann = enrolled("ann", path)
    issued = ann.get("{path}/exercise")
    refused = send_copy(ann, path, issued, hear(issued).pad_end(501))
    expect refused.status() == 400 and refused.text_at("field") == "text"
    expect ann.get("{path}/exercise").body == issued.body
    expect ann.get("{path}/progress").int_at("learner.copies") == 0

    marked = send_copy(ann, path, issued, hear(issued).pad_end(500))
    expect marked.status() == 200 and marked.int_at("result.mistakes") == 0
  })
}

// Shaky characters

test "a shaky character is relearned at the same speed, until at most four in twenty are missed" {
  with_server(() => {
    path = add_course(koch_json)
    ann = enrolled("ann", path)
    expect leave_out_k(ann, path).json_at("next") == relearn_k
    open = ann.get("{path}/exercise")
    expect open.text_at("kind") == "relearn" and open.int_at("effective_wpm") == 8
    expect open.int_at("focus.size") == 1 and open.text_at("focus.0.character") == "K"
    expect hear(open).count("K") == 20 and hear(open).count("M") == 30

    five = star_k(ann, path, 5)
    expect five.json_at("result.passed") == "true" and five.json_at("next") == relearn_k
    expect ann.get("{path}/progress").json_at("report_card.0")
      == `{"character":"K","heard":20,"missed":5,"shaky":true}`

    expect star_k(ann, path, 4).text_at("next.action") == "resume"
    own = ann.get("{path}/progress")
    expect own.json_at("report_card.0") == `{"character":"K","heard":20,"missed":4,"shaky":false}`
    expect own.text_at("learner.shaky") == ""
    expect copy_well(ann, path) == "tighten_spacing"
  })
}

test "losing a shaky character isn't falling behind, but losing the others is" {
  with_server(() => {
    path = add_course(koch_json)
    ann = enrolled("ann", path)
    _ = leave_out_k(ann, path)
    marked = practice_once(ann, path, heard => {
      line = heard.replace(" ", "")
      at = line.find_bytes("KM") else (line.find_bytes("MK") else panic("both are sent"))
      "{line[..at]}**{line[at + 2..]}".replace("K", "*")
    })

    // Two correct Ms in a row part the stretches, and each with two skips in a row is a lost run.
    runs = marked.text_at("result.typed").split_text("MM").filter(it => it.contains("**")).size
    expect marked.int_at("result.mistakes") == 21 and marked.int_at("result.lost_runs.size") == runs
    expect marked.json_at("next") == relearn_k
    expect ann.get("{path}/exercise").int_at("effective_wpm") == 8

    blank = practice_once(ann, path, _ => "")
    expect blank.int_at("result.lost_runs.0.mistakes") == 50
    expect blank.text_at("next.action") == "widen_spacing"
    expect ann.get("{path}/exercise").int_at("effective_wpm") == 7
  })
}

test "a character that's shaky from being confused is drilled first" {
  with_server(() => {
    path = add_course(koch_json)
    ann = enrolled("ann", path)
    expect practice_once(ann, path, _ => "M".repeat(50)).json_at("next")
      == `{"action":"drill","characters":"KM"}`
    expect ann.get("{path}/progress").text_at("learner.shaky") == "K"
  })
}

// Races, retries and faults

test "when three copies of one exercise arrive together, one is marked" {
  with_server(() => {
    path = add_course(small_course)
    ann = enrolled("ann", path)
    issued = ann.get("{path}/exercise")
    statuses = simulate(only: [], () => {
      tasks.map_index(3, _ => send_copy(ann, path, issued, hear(issued)).status())
    })

    expect statuses.sorted() == [200, 409, 409]
    next = ann.get("{path}/exercise")
    expect next.int_at("effective_wpm") == 9 and next.text_at("characters") == "KM"
  })
}

test "whatever fails, an acknowledged copy is kept and a retry doesn't count twice" {
  with_server(() => {
    path = add_course(small_course)
    ann = enrolled("ann", path).with_header("idempotency-key", "first copy")
    issued = ann.get("{path}/exercise")
    reply = simulate(() => send_copy(ann, path, issued, hear(issued)))
    if reply.end is :status(200) {
      expect ann.get("{path}/exercise").int_at("effective_wpm") == 9
    }

    expect send_copy(ann, path, issued, hear(issued)).text_at("next.action") == "tighten_spacing"
    next = ann.get("{path}/exercise")
    expect next.int_at("effective_wpm") == 9 and next.text_at("characters") == "KM"
  })
}

test "after a power cut, a copy is still there, and only its own retry gets its reply" {
  with_server(() => {
    path = add_course(small_course)
    ann = enrolled("ann", path)
    (issued, with_key) = (ann.get("{path}/exercise"), ann.with_header("idempotency-key", "first"))
    reply = send_copy(with_key, path, issued, hear(issued)[1..])
    power_loss()
    start([])

    expect ann.get("{path}/progress").json_at("recent.0") == reply.json_at("result")
    expect send_copy(with_key, path, issued, hear(issued)[1..]).body == reply.body
    expect send_copy(ann, path, issued, hear(issued)).text_at("error") == "not_open"
    expect ann.get("{path}/progress").int_at("learner.copies") == 1

    // Starting the course again doesn't reopen it.
    expect ann.delete("{path}/enrolment").status() == 204
    expect ann.post("{path}/enrolment", "").status() == 201
    expect send_copy(ann, path, issued, hear(issued)).text_at("error") == "not_open"
  })
}

test "a retry gets the first reply even after the learner has left the course" {
  with_server(() => {
    path = add_course(koch_json)
    ann = enrolled("ann", path)
    (issued, with_key) = (ann.get("{path}/exercise"), ann.with_header("idempotency-key", "first"))
    reply = send_copy(with_key, path, issued, hear(issued))
    expect ann.delete("{path}/enrolment").status() == 204

    retried = send_copy(with_key, path, issued, hear(issued))
    expect retried.status() == 200 and retried.body == reply.body
    expect send_copy(ann, path, issued, hear(issued)).status() == 404
    expect ann.get("{path}/progress").status() == 404
  })
}
