// Scenes of adding, revising and deleting courses.
import tasks
import server/scenarios { anonymous }
import ./scenes {
  add_course, copy_well, enrolled, hear, log_in, send_copy, sign_up, small_course, some_words,
  with_server,
}

with scenarios

// Adding a course

test "only an instructor can add a course" {
  with_server(() => {
    expect anonymous().post("/courses", small_course).status() == 401
    expect sign_up("ann").post("/courses", small_course).status() == 403
    added = log_in("elmer").post("/courses", small_course)
    expect added.status() == 201 and added.text_at("teaching_order") == "KMSH"
    expect added.text_at("alphabet.K") == "-.-" and added.int_at("character_wpm") == 20
  })
}

test "a course that can't be taught is refused, with the field at fault" {
  with_server(() => {
    elmer = log_in("elmer")
    for (good, bad, field) in [("-.-", "-x-", "alphabet.k"), ("kmsh", "kmz", "teaching_order")] {
      refused = elmer.post("/courses", small_course.replace(good, bad))
      expect refused.status() == 400 and refused.text_at("field") == field
    }
  })
}

fn with_title(title: Str) -> Text { small_course.replace("First steps", title) }

test "a title has from 1 to 100 characters, however many bytes those take" {
  with_server(() => {
    elmer = log_in("elmer")
    expect elmer.post("/courses", with_title("\u{e9}".repeat(100))).status() == 201
    for length in [0, 101] {
      refused = elmer.post("/courses", with_title("\u{e9}".repeat(length)))
      expect refused.status() == 400 and refused.text_at("field") == "title"
    }
  })
}

fn with_speeds(fields: Str) -> Text { small_course.replace(`"kmsh"`, `"kmsh",` + fields) }

test "a course that gives no effective speed has 8, or its character speed if that's lower" {
  (character_wpm, effective_wpm) = each((5, 5), (12, 8))
  with_server(() => {
    written = with_speeds("\"character_wpm\":{character_wpm}")
    elmer = log_in("elmer")
    expect elmer.post("/courses", written).status() == 201
    path = add_course(with_speeds(`"effective_wpm":4`))
    expect elmer.put(path, written).int_at("effective_wpm") == effective_wpm
    for course in [add_course(written), path] {
      first = elmer.post("{course}/enrolment", "")
      expect first.int_at("character_wpm") == character_wpm
      expect first.int_at("effective_wpm") == effective_wpm
    }
  })
}

test "an effective speed that's given is refused if it's too high, or isn't a speed" {
  with_server(() => {
    for given in ["8", "2", "null"] {
      written = with_speeds(`"character_wpm":5,"effective_wpm":` + given)
      refused = log_in("elmer").post("/courses", written)
      expect refused.status() == 400 and refused.text_at("field") == "effective_wpm"
    }
  })
}

// Revising a course

test "revising a course changes what comes next, and not what a learner has" {
  with_server(() => {
    path = add_course(small_course)
    ann = enrolled("ann", path)
    first = ann.get("{path}/exercise")
    revised = small_course.replace(`"kmsh"`, `"hskm","character_wpm":30,"effective_wpm":25`)
    expect log_in("elmer").put(path, revised).status() == 200
    expect ann.get("{path}/exercise").body == first.body

    for _ in 0..2 { _ = copy_well(ann, path) }
    next = ann.get("{path}/exercise")
    expect next.text_at("characters") == "KMH" and next.int_at("effective_wpm") == 9
    expect enrolled("bo", path).get("{path}/exercise").text_at("characters") == "HS"
  })
}

// The small course, with two of its codes swapped.
fn with_swapped(code: Str, other: Str) -> Text {
  (first, second) = ("\"{code}\"", "\"{other}\"")
  small_course.replace(first, "?").replace(second, first).replace("?", second)
}

test "a code can be revised until a learner has met its character" {
  with_server(() => {
    (path, elmer) = (add_course(small_course), log_in("elmer"))
    ann = enrolled("ann", path)
    first = ann.get("{path}/exercise")
    for other in ["...", "--", "-..-"] {
      expect elmer.put(path, with_swapped("-.-", other)).status() == 409
      expect ann.get("{path}/exercise").body == first.body
    }

    expect elmer.put(path, with_swapped("...", "....")).status() == 200
    for _ in 0..2 { _ = copy_well(ann, path) }
    third = ann.get("{path}/exercise")
    expect third.text_at("focus.0.character") == "S" and third.text_at("focus.0.code") == "...."
    expect elmer.put(path, small_course).status() == 409

    expect ann.delete("{path}/enrolment").status() == 204
    expect elmer.put(path, with_swapped("-.-", "...")).status() == 200
  })
}

test "a code is never revised from under someone who is meeting it" {
  with_server(() => {
    (path, elmer) = (add_course(small_course), log_in("elmer"))
    ann = enrolled("ann", path)
    _ = copy_well(ann, path)
    issued = ann.get("{path}/exercise")
    (met, status) = simulate(only: [], () => {
      tasks.all(
        () => {
          expect send_copy(ann, path, issued, hear(issued)).text_at("next.characters") == "S"
          ann.get("{path}/exercise").text_at("focus.0.code")
        },
        () => elmer.put(path, with_swapped("...", "....")).status(),
      )
    })

    expect (met == "..." and status == 409) or (met == "...." and status == 200)
    expect ann.get("{path}/exercise").text_at("focus.0.code") == met
  })
}

// Deleting a course

test "members read courses, and instructors remove those that nobody is in" {
  with_server(() => {
    (path, elmer) = (add_course(small_course), log_in("elmer"))
    ann = enrolled("ann", path)
    expect ann.get("/courses").text_at("courses.0.title") == "First steps"
    expect ann.get(path).text_at("teaching_order") == "KMSH"
    expect ann.put(path, small_course).status() == 403 and ann.delete(path).status() == 403
    expect elmer.put(path, small_course.replace(`"h":`, `"x":`).replace("kmsh", "kms")).status()
      == 409
    expect elmer.delete(path).status() == 409

    expect elmer.put("{path}/word-lists/calls", some_words).status() == 200
    expect ann.delete("{path}/enrolment").status() == 204
    expect elmer.delete(path).status() == 204
    expect ann.get(path).status() == 404 and elmer.get("{path}/word-lists/calls").status() == 404
    expect elmer.put(path, small_course).status() == 404
  })
}

test "a course is never deleted from under someone who is enrolling" {
  with_server(() => {
    (path, elmer, ann) = (add_course(small_course), log_in("elmer"), sign_up("ann"))
    statuses = simulate(only: [], () => {
      tasks.all(() => ann.post("{path}/enrolment", "").status(), () => elmer.delete(path).status())
    })

    expect statuses == (201, 409) or statuses == (404, 204)
  })
}
