// The routes for courses, which instructors write and every member may read.
import error
import json { Json }
import server/http { Created, Reply, Request, Response, SignedIn, Staff }
import server/verbs { Verbs }
import ./course { Course, Draft }
import ./state { database }
import ./spelling

pub fn add_routes(edit router: http.Router<Text>) {
  router.read("GET /courses", list)
  router.read("GET /courses/:course_id", show)
  router.write("POST /courses", create)
  router.write("PUT /courses/:course_id", revise)
  router.write("DELETE /courses/:course_id", delete)
}

data CourseView is Json {
  id: Text,
  title: Text,
  alphabet: Map<Text, Text>,
  teaching_order: Text,
  character_wpm: Int,
  effective_wpm: Int,
}

fn view(id: Str, shown: Course) -> CourseView {
  CourseView {
    id,
    title: shown.title,
    alphabet: Map.of_pairs(shown.alphabet.map((character, code) => ("{character}", code))),
    teaching_order: spelling.text_of(shown.teaching_order),
    character_wpm: shown.first_pace.character_wpm,
    effective_wpm: shown.first_pace.effective_wpm,
  }
}

data Summary is Json { id: Text, title: Text }
data Summaries is Json { courses: List<Summary> }

fn list(_: SignedIn<Text>, request: Request) -> Summaries {
  database.read(request, state => {
    Summaries {
      courses: state.courses.all().map(row => Summary { id: row.key(), title: row.value().title }),
    }
  })
}

fn show(_: SignedIn<Text>, request: Request, course_id: Str) -> CourseView {
  database.read(request, state => view(course_id, error.found(state.courses.get(course_id))))
}

fn create(instructor: Staff<Text>, request: Request, draft: Draft) -> Response {
  new = draft.to_course()
  database.write(request, instructor, (state, tx) => {
    id = tx.new_id()
    state.courses.insert(id, new)
    Created(view(id, new)).respond()
  })
}

// `State.rules` also answers 409, if a course with learners would lose any character at all.
fn revise(instructor: Staff<Text>, request: Request, course_id: Str, draft: Draft) -> Response {
  revised = draft.to_course()
  database.write(request, instructor, (state, _) => {
    if not state.courses.has(course_id) { fail error.not_found() }
    if not state.keeps_met_codes(course_id, revised.alphabet) {
      fail error.conflict("A character that a learner has met has to keep its code.")
    }

    state.courses.put(course_id, revised)
    http.json_of(200, view(course_id, revised))
  })
}

fn delete(instructor: Staff<Text>, request: Request, course_id: Str) -> Response {
  database.write(request, instructor, (state, _) => {
    if not state.courses.has(course_id) { fail error.not_found() }
    if state.has_learners(course_id) {
      fail error.conflict("While a course has learners, it can't be removed.")
    }

    state.courses.remove(course_id)
    _ = state.word_lists.remove_range(:under(course_id))
    http.empty(204)
  })
}
