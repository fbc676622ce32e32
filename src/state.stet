// The stored data, and the rules that every change to it has to pass.
import server/private_rows { Private }
import server/saved_state { Tx }
import server/store
import ./course { Alphabet, Course, WordList }
import ./enrolment { Enrolment }
import ./morse

// A higher role includes the lower ones.
pub const instructor_role = 1
pub const admin_role = 2

const max_courses = 200
const max_lists_in_course = 20

pub data EnrolmentIndexes { course: store.Index<Text> }

pub EnrolmentIndexes is store.Indexes<(Text, Text), Private<Enrolment>> {
  fn add_keys(edit self, key: (Text, Text), _stored: Private<Enrolment>) { @course.add(key.1) }
}

pub type State {
  pub courses: store.Table<Text, Course> = store.Table(),

  // By course and name.
  pub word_lists: store.Table<(Text, Text), WordList> = store.Table(),

  // By learner and course.
  pub enrolments: store.Table<(Text, Text), Private<Enrolment>, store.InMemory, EnrolmentIndexes> =
    store.Table(),
}

pub State is store.Tables

pub const database = saved_state.Database<State>.new()

pub fn State.vocabulary(self, course_id: Str) -> List<Text> {
  @word_lists.all().under(course_id).values().flat_map(list => list.words)
}

pub fn State.has_learners(self, course_id: Str) -> Bool {
  claim every learner_id: Text { result or @enrolments.row((learner_id, course_id)) is none }

  @enrolments.count_by(it => it.course, course_id) > 0
}

// Whether all that the course's learners have met would sound the same in this alphabet.
pub fn State.keeps_met_codes(self, course_id: Str, alphabet: Alphabet) -> Bool {
  claim every learner_id: Text, character: Char {
    if result and @has_met(learner_id, course_id, character) {
      alphabet.get(character) == @code_of(course_id, character)
    }
  }

  taught = @courses.get(course_id)
  @introduced_in(course_id).all(it => alphabet.get(it) == taught?.alphabet.get(it))
}

// The characters that any of a course's learners has been introduced to.
fn State.introduced_in(self, course_id: Str) -> Set<Char> {
  claim every learner_id: Text, character: Char {
    if @has_met(learner_id, course_id, character) { result.has(character) }
  }

  keys = @enrolments.all_with_key(it => it.course, course_id).keys()
  var introduced = Set<Char>()
  for done, key in keys {
    invariant every i in 0..done {
      every character: Char {
        if @has_met(keys[i].0, keys[i].1, character) { introduced.has(character) }
      }
    }

    stored = @enrolments.get(key) else panic("an index lists only rows that exist")
    enrolled = opened(stored) else panic("a row can be read as its owner")
    introduced.extend(enrolled.level.characters)
  }

  prove every learner_id: Text {
    if @enrolments.row((learner_id, course_id)) is not none { keys.has((learner_id, course_id)) }
  }

  introduced
}

// main.stet lists the functions that may reach this.
fn opened(stored: Private<Enrolment>) -> read Enrolment? {
  stored.read(private_rows.read_as(stored.owner))
}

// Deletes a removed member's results. The library calls it as that member.
pub fn State.remove_member(edit self, edit tx: Tx, _member_id: Str) {
  // A new table won't compile until it's listed here.
  State { courses: _, word_lists: _, enrolments: _ } = self
  _ = @enrolments.remove_range(:under(tx.user_id))
}

pub State is saved_state.Stored {
  keeps_members = true

  fn rules(before: State, after: State, edit tx: Tx) {
    // A new table won't compile until it's listed here.
    State { courses, word_lists, enrolments } = after

    by_instructor = courses.all_changes(before.courses, (_, _, _) => tx.role >= instructor_role)
      and word_lists.all_changes(before.word_lists, (_, _, _) => tx.role >= instructor_role)
    kept_by_instructor = tx.keeps_rule("only an instructor changes a course", by_instructor)
    proved require kept_by_instructor

    // Otherwise a learner's exercise could have a character that has no sound.
    keeps_characters = courses.all_changes(before.courses, (course_id, old_course, new_course) => {
      was = old_course else return true
      enrolments.count_by(it => it.course, course_id) == 0
        or (new_course is some(now)
          and was.alphabet.all((character, _) => now.alphabet.has(character)))
    })

    tx.guard_rule(
      "a course with learners keeps its characters",
      keeps_characters,
      message: "While a course has learners, neither it nor any of its characters can be removed.",
    )

    // Otherwise a learner would hear a sound that they were never introduced to.
    keeps_codes = courses.all_changes(before.courses, (course_id, _, new_course) => {
      now = new_course else return true
      before.keeps_met_codes(course_id, now.alphabet)
    })

    tx.guard_rule("a character that a learner has met keeps its code", keeps_codes)

    // Whichever route makes the change, all that a learner has met has a sound, and keeps it.
    if not tx.skips_proof {
      proved require after.sounds_as_in(before)
      proved require if before.is_playable() { after.is_playable() }
    }

    only_own = enrolments.all_changes(before.enrolments, ((learner_id, _), _, stored) => {
      learner_id == tx.user_id and (stored is none or stored?.owner == learner_id)
    })

    kept_only_own = tx.keeps_rule("only its learner changes an enrolment", only_own)
    proved require kept_only_own

    one_at_a_time = enrolments.all_changes(before.enrolments, (_, old_row, new_row) => {
      if old_row is some(was)
          and new_row is some(now)
          and opened(was) is some(earlier)
          and opened(now) is some(later) {
        later.level.characters.size <= earlier.level.characters.size
          or not later.level.is_faster_than(earlier.level)
      } else {
        true
      }
    })

    kept_one_at_a_time = tx.keeps_rule("speed and characters never rise together", one_at_a_time)
    proved require kept_one_at_a_time

    // No route rewrites a learner's history, or moves them on by anything but a copy or their own
    // choice of spacing.
    if not tx.skips_proof {
      proved require after.only_copies_or_respaces(before)
    }

    tx.guard_rule(
      "the club has at most 200 courses",
      courses.size() <= max_courses,
      message: "The club has too many courses.",
    )

    few_lists = word_lists.all_changes(before.word_lists, ((course_id, _), _, _) => {
      word_lists.count_under(course_id) <= max_lists_in_course
    })

    tx.guard_rule(
      "a course has at most 20 word lists",
      few_lists,
      message: "This course has too many word lists.",
    )
  }
}

pub spec fn State.enrolment_at(self, key: (Text, Text)) -> Enrolment? {
  opened(try @enrolments.row(key))
}

spec fn State.has_met(self, learner_id: Text, course_id: Text, character: Char) -> Bool {
  @enrolment_at((learner_id, course_id)) is some(enrolled)
    and enrolled.level.characters.has(character)
}

spec fn State.code_of(self, course_id: Text, character: Char) -> morse.Code? {
  (try @courses.row(course_id)).alphabet.get(character)
}

// Each character that a learner has met has a code, and no other character shares it.
spec fn State.is_playable(self) -> Bool {
  has_codes = every learner_id: Text, course_id: Text, character: Char {
    if @has_met(learner_id, course_id, character) { @code_of(course_id, character) is not none }
  }

  has_codes and every course_id: Text {
    if @courses.row(course_id) is some(taught) { course.has_distinct_codes(taught.alphabet) }
  }
}

spec fn State.sounds_as_in(self, earlier: State) -> Bool {
  every learner_id: Text, course_id: Text, character: Char {
    if @has_met(learner_id, course_id, character)
        and earlier.code_of(course_id, character) is not none {
      @code_of(course_id, character) == earlier.code_of(course_id, character)
    }
  }
}

spec fn State.only_copies_or_respaces(self, earlier: State) -> Bool {
  every key: (Text, Text) {
    if earlier.enrolment_at(key) is some(was) and @enrolment_at(key) is some(now) {
      now == was or now.is_one_copy_after(was) or now.is_respacing_of(was)
    }
  }
}

pub proof fn new_state_is_playable() { claim State {}.is_playable() }
