// The routes that a learner practices by.
import error
import json { Json }
import random { Rng }
import server/http { Created, Reply, Request, Response, SignedIn }
import server/private_rows { Private }
import server/verbs { Verbs }
import ./access { Learner }
import ./course { Course }
import ./enrolment { Enrolment }
import ./morse { Code, Pulse, Timing }
import ./state { database, State }
import ./views { AttemptView, MarkView, StepView }
import ./alignment
import ./spelling

pub fn add_routes(edit router: http.Router<Text>) {
  router.write("POST /courses/:course_id/enrolment", enrol)
  router.write("DELETE /courses/:course_id/enrolment", withdraw)
  router.read("GET /courses/:course_id/exercise", show_exercise)
  router.write("POST /courses/:course_id/exercises/:exercise_id/copy", submit_copy)
  router.write("PUT /courses/:course_id/spacing", choose_spacing)
}

// A character by itself, for a client to play before the exercise.
pub data Sample is Json { character: Text, code: Text, signal: List<Pulse> }

// This leaves out the text, which is shown once the copy has been marked.
pub data ExerciseView is Json {
  id: Text,
  kind: Text,
  characters: Text,
  character_wpm: Int,
  effective_wpm: Int,
  timing: Timing,
  focus: List<Sample>,
  signal: List<Pulse>,
}

fn exercise_view(enrolled: Enrolment, taught: Course) -> ExerciseView {
  claim result.plays(enrolled, taught)

  pace = enrolled.level.pace
  focus = enrolled.exercise.focus.map(character => {
    code = code_of(taught, character)
    Sample { character: "{character}", code, signal: morse.pulses([[code]], pace) }
  })

  words = enrolled.exercise.words.map(word => word.map(character => code_of(taught, character)))
  ExerciseView {
    id: enrolled.exercise_id,
    kind: enrolled.exercise.kind.label(),
    characters: spelling.text_of(enrolled.level.characters),
    character_wpm: pace.character_wpm,
    effective_wpm: pace.effective_wpm,
    timing: pace.timing(),
    focus,
    signal: morse.pulses(words, pace),
  }
}

// The learner hears their open exercise at their own pace, in codes that they've been introduced
// to.
spec fn ExerciseView.plays(self, enrolled: Enrolment, taught: Course) -> Bool {
  sent = enrolled.exercise
  @timing == enrolled.level.pace.timing()
    and sent.uses_only(enrolled.level.characters)
    and morse.heard(@signal, @timing)
      == morse.written(sent.words.map(word => word.map(it => sound_of(taught, it))))
    and @focus.size == sent.focus.size
    and every i, sample in @focus {
      sample.character == "{sent.focus[i]}"
        and sample.code == sound_of(taught, sent.focus[i])
        and morse.heard(sample.signal, @timing) == morse.written([[sample.code]])
    }
}

// `State.is_playable` says that the code is there.
spec fn sound_of(taught: Course, character: Char) -> Code {
  taught.alphabet.get(character) else "."
}

fn code_of(taught: Course, character: Char) -> Code {
  taught.alphabet.get(character) else panic("a course with learners keeps its characters")
}

fn fresh_rng() -> Rng { random.new(Random.below(Int.max_value())) }

fn enrol(caller: SignedIn<Text>, request: Request, course_id: Str) -> Response {
  database.write(request, caller, (state, tx) => {
    taught = error.found(state.courses.get(course_id))
    key = access.writer_for(tx).key(course_id)
    if state.enrolments.has(key) {
      fail error.conflict("you're already in this course", code: "already_enrolled")
    }

    var rng = fresh_rng()
    enrolled = Enrolment(taught, tx.new_id(), edit rng)
    state.enrolments.insert(key, Private(tx.user_id, enrolled))
    Created(exercise_view(enrolled, taught)).respond()
  })
}

fn withdraw(caller: SignedIn<Text>, request: Request, course_id: Str) -> Response {
  database.write(request, caller, (state, tx) => {
    learner = access.writer_for(tx)
    _ = access.own_enrolment(state, learner, course_id)
    state.enrolments.remove(learner.key(course_id))
    http.empty(204)
  })
}

fn show_exercise(caller: SignedIn<Text>, request: Request, course_id: Str) -> ExerciseView {
  database.read(request, state => open_exercise(state, access.reader_for(caller), course_id))
}

pub fn open_exercise(state: State, learner: Learner, course_id: Str) -> ExerciseView {
  claim if succeeds {
    state.enrolment_at((learner.id(), course_id)) is some(enrolled)
      and state.courses.row(course_id) is some(taught)
      and result.plays(enrolled, taught)
  }

  enrolled = access.own_enrolment(state, learner, course_id)
  exercise_view(enrolled, error.found(state.courses.get(course_id)))
}

type Typed = Text where it.char_count() <= 500, "must be at most 500 characters"
data NewCopy is Json { text: Typed }
pub data Marked is Json { result: AttemptView, marks: List<MarkView>, next: StepView }

fn submit_copy(
  caller: SignedIn<Text>,
  request: Request,
  course_id: Str,
  exercise_id: Str,
  new: NewCopy,
) -> Response {
  database.write(request, caller, (state, tx) => {
    var rng = fresh_rng()
    received = Received { course_id, exercise_id, text: new.text, at: tx.now }
    http.json_of(
      200,
      record_copy(edit state, access.writer_for(tx), received, tx.new_id(), edit rng),
    )
  })
}

pub data Received { course_id: Text, exercise_id: Text, text: Text, at: Moment }

pub fn record_copy(
  edit state: State,
  learner: Learner,
  received: Received,
  next_id: Str,
  edit rng: Rng,
) -> Marked {
  spec key = (learner.id(), received.course_id)

  // A copy is taken just when it's of the open exercise, which it closes.
  claim succeeds
    == ((old state).courses.has(received.course_id)
      and (old state).enrolments.row(key)?.owner == learner.id()
      and (old state).enrolment_at(key)?.exercise_id == received.exercise_id)
  claim if succeeds {
    state.enrolment_at(key) is some(saved)
      and saved.exercise_id == next_id
      and saved.recent.last() is some(copied)
      and copied.exercise == (old state).enrolment_at(key)?.exercise
      and copied.is_marking_of(received.text)
      and result.result.mistakes == alignment.mistakes_in(copied.marks)
      and result.marks == copied.marks.map(mark => views.of_mark(mark))
  }

  // It moves that enrolment on by one step, and changes nothing else.
  claim identical(state.courses, (old state).courses)
    and identical(state.word_lists, (old state).word_lists)
  claim state.enrolments.differs_only_at((old state).enrolments, key)
  claim if succeeds {
    (old state).enrolment_at(key) is some(was)
      and state.enrolment_at(key) is some(now)
      and now.is_one_copy_after(was)
  }

  // Any character that it introduces has a code.
  claim if succeeds {
    (old state).enrolment_at(key) is some(was)
      and state.enrolment_at(key) is some(now)
      and state.courses.row(received.course_id) is some(taught)
      and every character in now.level.characters {
        was.level.characters.has(character) or taught.alphabet.has(character)
      }
  }

  course_id = received.course_id
  var enrolled = access.own_enrolment(state, learner, course_id)
  if enrolled.exercise_id != received.exercise_id {
    fail error.conflict("that isn't your open exercise", code: "not_open")
  }

  taught = error.found(state.courses.get(course_id))
  outcome = enrolled.submit(
    received.text,
    taught,
    () => state.vocabulary(course_id),
    next_id,
    received.at,
    edit rng,
  )
  state.enrolments.put(learner.key(course_id), Private(learner.id(), enrolled))
  Marked {
    result: views.of_attempt(outcome.attempt),
    marks: outcome.attempt.marks.map(mark => views.of_mark(mark)),
    next: views.of_step(outcome.step),
  }
}

data NewSpacing is Json { effective_wpm: Int }

fn choose_spacing(
  caller: SignedIn<Text>,
  request: Request,
  course_id: Str,
  new: http.Later<NewSpacing>,
) -> Response {
  database.write(request, caller, (state, tx) => {
    learner = access.writer_for(tx)

    // Someone who isn't enrolled gets 404, whatever they ask for.
    _ = access.own_enrolment(state, learner, course_id)
    http.json_of(200, record_spacing(edit state, learner, course_id, new.read().effective_wpm))
  })
}

pub fn record_spacing(
  edit state: State,
  learner: Learner,
  course_id: Str,
  effective_wpm: Int,
) -> ExerciseView {
  spec key = (learner.id(), course_id)

  claim succeeds
    == ((old state).courses.has(course_id)
      and (old state).enrolments.row(key)?.owner == learner.id()
      and (old state).enrolment_at(key) is some(was)
      and was.may_choose(effective_wpm))
  claim if succeeds {
    (old state).enrolment_at(key) is some(was)
      and state.enrolment_at(key) is some(now)
      and now.is_respacing_of(was)
      and now.level.pace.effective_wpm == effective_wpm
  }

  // The reply plays the same exercise, in the same dots and dashes.
  claim if succeeds {
    (old state).enrolment_at(key) is some(was)
      and state.enrolment_at(key) is some(now)
      and state.courses.row(course_id) is some(taught)
      and result.plays(now, taught)
      and result.timing.dot_ms == was.level.pace.timing().dot_ms
  }

  // Nothing else changes, and a refusal changes nothing at all.
  claim identical(state.courses, (old state).courses)
    and identical(state.word_lists, (old state).word_lists)
  claim state.enrolments.differs_only_at((old state).enrolments, key)
  claim if fails { identical(state, old state) }

  var enrolled = access.own_enrolment(state, learner, course_id)
  taught = error.found(state.courses.get(course_id))
  enrolled.choose_spacing(effective_wpm)
  state.enrolments.put(learner.key(course_id), Private(learner.id(), enrolled))
  exercise_view(enrolled, taught)
}
