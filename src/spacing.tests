// Scenes of a learner choosing their own speed.
import tasks
import server/scenarios { TestClient, anonymous, kill, start }
import ./samples { koch_json }
import ./scenes {
  add_course, choose, copy_well, enrolled, hear, leave_out_k, log_in, practice_once, relearn_k,
  send_copy, sign_up, star_k, with_server,
}

with scenarios

fn speed_of(learner: TestClient, path: Str) -> Int {
  learner.get("{path}/progress").int_at("learner.effective_wpm")
}

const add_u: Str = `{"action":"add_character","characters":"U"}`

// What a choice does

test "choosing a speed changes only the open exercise's gaps, and the coach goes on from it" {
  with_server(() => {
    path = add_course(koch_json)
    ann = enrolled("ann", path)
    first = ann.get("{path}/exercise")
    expect first.json_at("timing")
      == `{"dot_ms":60,"dash_ms":180,"character_gap_ms":891,"word_gap_ms":2079}`

    chosen = choose(ann, path, 15)
    expect chosen.status() == 200 and chosen.int_at("character_wpm") == 20
    expect chosen.body
      == first.body
        .replace(`"effective_wpm":8,`, `"effective_wpm":15,`)
        .replace(`_ms":891`, `_ms":339`)
        .replace(`_ms":2079`, `_ms":791`)
    expect ann.get("{path}/exercise").body == chosen.body
    expect speed_of(ann, path) == 15 and ann.get("{path}/progress").int_at("learner.copies") == 0

    marked = send_copy(ann, path, first, hear(first))
    expect marked.int_at("result.mistakes") == 0 and marked.int_at("result.effective_wpm") == 15
    expect marked.text_at("next.action") == "tighten_spacing" and speed_of(ann, path) == 16
  })
}

test "choosing a speed isn't a copy, and doesn't give spacing another turn" {
  with_server(() => {
    path = add_course(koch_json)
    ann = enrolled("ann", path)
    expect copy_well(ann, path) == "tighten_spacing"
    before = ann.get("{path}/progress")
    expect choose(ann, path, 5).status() == 200
    after = ann.get("{path}/progress")
    expect after.int_at("learner.copies") == 1 and after.int_at("recent.0.effective_wpm") == 8
    expect after.body == before.body.replace(`"effective_wpm":9,`, `"effective_wpm":5,`)

    marked = practice_once(ann, path, heard => heard)
    expect marked.int_at("result.effective_wpm") == 5
    expect marked.json_at("next") == add_u and speed_of(ann, path) == 5
  })
}

test "the coach doesn't go past the fastest or the slowest choice" {
  with_server(() => {
    path = add_course(koch_json)
    (ann, bob) = (enrolled("ann", path), enrolled("bob", path))
    expect choose(ann, path, 20).status() == 200 and choose(bob, path, 3).status() == 200
    expect practice_once(ann, path, heard => heard).json_at("next") == add_u
    expect practice_once(bob, path, _ => "").text_at("next.action") == "repeat"
    expect speed_of(ann, path) == 20 and speed_of(bob, path) == 3
  })
}

test "a choice is for one learner in one course, and outlasts a restart but not leaving" {
  with_server(() => {
    (path, second, elmer) = (add_course(koch_json), add_course(koch_json), log_in("elmer"))
    (ann, _) = (enrolled("ann", path), enrolled("bob", path))
    expect ann.post("{second}/enrolment", "").status() == 201
    expect choose(ann, path, 12).status() == 200
    listed = elmer.get("{path}/learners")
    expect listed.text_at("learners.0.name") == "ann"
    expect listed.int_at("learners.0.effective_wpm") == 12
    expect listed.int_at("learners.1.effective_wpm") == 8

    kill()
    start([])
    expect elmer.get("{path}/learners").body == listed.body and speed_of(ann, second) == 8

    expect ann.delete("{path}/enrolment").status() == 204
    expect choose(ann, path, 12).status() == 404
    expect ann.post("{path}/enrolment", "").int_at("effective_wpm") == 8
  })
}

// Refusals

test "someone who has no open exercise is refused a choice in the same way, whatever they send" {
  with_server(() => {
    (path, bob) = (add_course(koch_json), sign_up("bob"))
    ann = enrolled("ann", path)
    cases: List<(TestClient, Text, Int)> = [
      (anonymous(), path, 401),
      (bob, path, 404),
      (ann, "/courses/unknown", 404),
    ]
    for (caller, at, status) in cases {
      for body in [`{"effective_wpm":12}`, `{"effective_wpm":2}`, `{}`] {
        refused = caller.put("{at}/spacing", body)
        expect refused.status() == status and refused.body == caller.get("{at}/exercise").body
      }
    }
  })
}

test "a speed that isn't whole or in range is refused, and the present one changes nothing" {
  with_server(() => {
    path = add_course(koch_json)
    ann = enrolled("ann", path)
    first = ann.get("{path}/exercise")
    asked: List<Text> = ["2", "21", "12.5", "-12", "99999999999999999999", `"12"`, "null"]
    for body in asked.map(it => "\{\"effective_wpm\":{it}}") + ["\{}"] {
      refused = ann.put("{path}/spacing", body)
      expect refused.status() == 400 and refused.text_at("field") == "effective_wpm"
      expect ann.get("{path}/exercise").body == first.body
    }

    expect choose(ann, path, 21).text_at("message").contains("from 3 to 20")
    same = choose(ann, path, 8)
    expect same.status() == 200 and same.body == first.body
  })
}

test "a choice is limited by the learner's own character speed, and not the course's" {
  with_server(() => {
    path = add_course(koch_json)
    ann = enrolled("ann", path)
    revised = koch_json.replace(`"character_wpm": 20`, `"character_wpm": 25`)
    expect log_in("elmer").put(path, revised).int_at("character_wpm") == 25
    bob = enrolled("bob", path)
    expect choose(ann, path, 22).status() == 400 and choose(bob, path, 22).status() == 200
  })
}

test "while a character is shaky, a learner may keep or lower their speed, but not raise it" {
  with_server(() => {
    path = add_course(koch_json)
    ann = enrolled("ann", path)
    _ = leave_out_k(ann, path)
    (open, own) = (ann.get("{path}/exercise"), ann.get("{path}/progress"))
    refused = choose(ann, path, 9)
    expect refused.status() == 409 and refused.text_at("error") == "shaky"
    expect refused.text_at("message").contains("shaky") and choose(ann, path, 21).status() == 400
    expect ann.get("{path}/exercise").body == open.body
    expect choose(ann, path, 8).body == open.body and ann.get("{path}/progress").body == own.body

    expect choose(ann, path, 5).text_at("kind") == "relearn" and speed_of(ann, path) == 5
    expect choose(ann, path, 8).status() == 409
    expect star_k(ann, path, 5).json_at("next") == relearn_k
    expect choose(ann, path, 8).status() == 409
    expect star_k(ann, path, 4).text_at("next.action") == "resume"
    expect choose(ann, path, 15).int_at("effective_wpm") == 15
  })
}

test "a new character is first copied no faster than the copy that earned it" {
  with_server(() => {
    path = add_course(koch_json)
    ann = enrolled("ann", path)
    for _ in 0..2 { _ = copy_well(ann, path) }
    open = ann.get("{path}/exercise")
    expect open.text_at("characters") == "KMU" and open.int_at("effective_wpm") == 9
    for wpm in [20, 10] {
      refused = choose(ann, path, wpm)
      expect refused.status() == 409 and refused.text_at("error") == "new_character"
      expect ann.get("{path}/exercise").body == open.body
    }

    expect choose(ann, path, 21).status() == 400
    expect choose(ann, path, 5).status() == 200 and choose(ann, path, 9).body == open.body
    expect choose(ann, path, 10).status() == 409
    kill()
    start([])
    expect choose(ann, path, 10).text_at("error") == "new_character"

    expect practice_once(ann, path, heard => heard).int_at("result.effective_wpm") == 9
    expect choose(ann, path, 20).status() == 200
    expect choose(enrolled("bob", path), path, 20).status() == 200
  })
}

// Races, retries and faults

test "when a choice and a copy arrive together, one follows the other" {
  with_server(() => {
    path = add_course(koch_json)
    ann = enrolled("ann", path)
    issued = ann.get("{path}/exercise")
    (marked, chosen) = simulate(only: [], () => {
      tasks.all(() => send_copy(ann, path, issued, hear(issued)), () => choose(ann, path, 15))
    })

    speeds = (marked.int_at("result.effective_wpm"), speed_of(ann, path))
    was_chosen_first = chosen.text_at("id") == issued.text_at("id")
    expect speeds == if was_chosen_first { (15, 16) } else { (8, 15) }
    expect ann.get("{path}/progress").int_at("learner.copies") == 1
  })
}

test "a higher speed never slips past a copy that earns a character" {
  with_server(() => {
    path = add_course(koch_json)
    ann = enrolled("ann", path)
    _ = copy_well(ann, path)
    issued = ann.get("{path}/exercise")
    (marked, chosen) = simulate(only: [], () => {
      tasks.all(() => send_copy(ann, path, issued, hear(issued)), () => choose(ann, path, 15))
    })

    expect marked.json_at("next") == add_u
    outcome = (chosen.status(), marked.int_at("result.effective_wpm"), speed_of(ann, path))
    expect outcome == (200, 15, 15) or outcome == (409, 9, 9)
  })
}

test "a higher speed never slips past a copy that makes a character shaky" {
  with_server(() => {
    path = add_course(koch_json)
    ann = enrolled("ann", path)
    issued = ann.get("{path}/exercise")
    (marked, chosen) = simulate(only: [], () => {
      tasks.all(
        () => send_copy(ann, path, issued, hear(issued).replace("K", "")),
        () => choose(ann, path, 15),
      )
    })

    outcome = (chosen.status(), marked.int_at("result.effective_wpm"), speed_of(ann, path))
    expect outcome == (200, 15, 15) or outcome == (409, 8, 8)
  })
}

test "whatever fails, an acknowledged choice is kept, and a late retry doesn't undo a later step" {
  with_server(() => {
    path = add_course(koch_json)
    ann = enrolled("ann", path)
    with_key = ann.with_header("idempotency-key", "first choice")
    reply = simulate(() => choose(with_key, path, 15))
    if reply.end is :status(200) { expect speed_of(ann, path) == 15 }

    retried = choose(with_key, path, 15)
    expect retried.status() == 200 and copy_well(ann, path) == "tighten_spacing"
    expect choose(with_key, path, 15).body == retried.body and speed_of(ann, path) == 16
  })
}
