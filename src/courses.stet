// The routes for courses, which instructors write and every member may read.
import json { Json }
import server/http { Created, Reply, Request, Response, Staff }
import server/verbs { Verbs }
import ./course { Course, Draft }
import ./state { database }

pub fn add_routes(edit router: http.Router<Text>) { router.write("POST /courses", create) }

data CourseView is Json {
  id: Text,
  title: Text,
  alphabet: Map<Text, Text>,
  teaching_order: Text,
  character_wpm: Int,
  effective_wpm: Int,
}

fn view(id: Str, shown: Course) -> CourseView {
  CourseView {
    id,
    title: shown.title,
    alphabet: Map.of_pairs(shown.alphabet.map((character, code) => ("{character}", code))),
    teaching_order: course.text_of(shown.teaching_order),
    character_wpm: shown.first_pace.character_wpm,
    effective_wpm: shown.first_pace.effective_wpm,
  }
}

fn create(instructor: Staff<Text>, request: Request, draft: Draft) -> Response {
  new = draft.to_course()
  database.write(request, instructor, (state, tx) => {
    id = tx.new_id()
    state.courses.insert(id, new)
    Created(view(id, new)).respond()
  })
}
