// The routes by which instructors keep a course's word lists.
import error
import json { Json }
import server/http { Request, Response, Staff }
import server/verbs { Verbs }
import ./course { ListName, WordList }
import ./state { database }

pub fn add_routes(edit router: http.Router<Text>) {
  router.read("GET /courses/:course_id/word-lists", list)
  router.read("GET /courses/:course_id/word-lists/:name", show)
  router.write("DELETE /courses/:course_id/word-lists/:name", delete)
  router.with(http.Options { max_body: 2_000_000, cpu: 1s }, group => {
    group.write("PUT /courses/:course_id/word-lists/:name", save)
  })
}

data Summary is Json { name: Text, word_count: Int }
data Summaries is Json { word_lists: List<Summary> }
data Words is Json { words: List<Text> }

fn list(_: Staff<Text>, request: Request, course_id: Str) -> Summaries {
  database.read(request, state => {
    _ = error.found(state.courses.get(course_id))
    rows = state.word_lists.all().under(course_id).to_list()
    Summaries {
      word_lists: rows.map((((_, name), saved)) => Summary { name, word_count: saved.words.size }),
    }
  })
}

fn show(_: Staff<Text>, request: Request, course_id: Str, name: ListName) -> Words {
  database.read(request, state => {
    Words { words: error.found(state.word_lists.get((course_id, name))).words }
  })
}

fn save(
  instructor: Staff<Text>,
  request: Request,
  course_id: Str,
  name: ListName,
  written: Words,
) -> Response {
  database.write(request, instructor, (state, _) => {
    checked = WordList(written.words, error.found(state.courses.get(course_id)).alphabet)
    state.word_lists.put((course_id, name), checked)
    http.json_of(200, Summary { name, word_count: checked.words.size })
  })
}

fn delete(instructor: Staff<Text>, request: Request, course_id: Str, name: ListName) -> Response {
  database.write(request, instructor, (state, _) => {
    if not state.word_lists.has((course_id, name)) { fail error.not_found() }
    state.word_lists.remove((course_id, name))
    http.empty(204)
  })
}
