// The stored data, and the rules that every change to it has to pass.
import server/private_rows { Private }
import server/saved_state { Tx }
import server/store
import ./course { Course, WordList }
import ./enrolment { Enrolment }

// A higher role includes the lower ones.
pub const instructor_role = 1
pub const admin_role = 2

const max_courses = 200
const max_lists_in_course = 20

pub data EnrolmentIndexes { course: store.Index<Text> }

pub EnrolmentIndexes is store.Indexes<(Text, Text), Private<Enrolment>> {
  fn add_keys(edit self, key: (Text, Text), _stored: Private<Enrolment>) { @course.add(key.1) }
}

pub type State {
  pub courses: store.Table<Text, Course> = store.Table(),

  // By course and name.
  pub word_lists: store.Table<(Text, Text), WordList> = store.Table(),

  // By learner and course.
  pub enrolments: store.Table<(Text, Text), Private<Enrolment>, store.InMemory, EnrolmentIndexes> =
    store.Table(),
}

pub State is store.Tables

pub const database = saved_state.Database<State>.new()

pub fn State.vocabulary(self, course_id: Str) -> List<Text> {
  @word_lists.all().under(course_id).values().flat_map(list => list.words)
}

// The characters that any of a course's learners has been introduced to.
fn State.introduced_in(self, course_id: Str) -> Set<Char> {
  var introduced = Set<Char>()
  for row in @enrolments.all_with_key(it => it.course, course_id) {
    introduced.extend(opened(row.value()).level.characters)
  }

  introduced
}

// Only the rules may call this, as main.stet claims.
fn opened(stored: Private<Enrolment>) -> read Enrolment {
  stored.read(private_rows.read_as(stored.owner)) else panic("a row can be read as its owner")
}

// Deletes a removed member's results. The library calls it as that member.
pub fn State.remove_member(edit self, edit tx: Tx, _member_id: Str) {
  // A new table won't compile until it's listed here.
  State { courses: _, word_lists: _, enrolments: _ } = self
  _ = @enrolments.remove_range(:under(tx.user_id))
}

pub State is saved_state.Stored {
  keeps_members = true

  fn rules(before: State, after: State, edit tx: Tx) {
    // A new table won't compile until it's listed here.
    State { courses, word_lists, enrolments } = after

    by_instructor = courses.all_changes(before.courses, (_, _, _) => tx.role >= instructor_role)
      and word_lists.all_changes(before.word_lists, (_, _, _) => tx.role >= instructor_role)
    kept_by_instructor = tx.keeps_rule("only an instructor changes a course", by_instructor)
    proved require kept_by_instructor

    // Otherwise a learner's exercise could have a character that has no sound.
    keeps_characters = courses.all_changes(before.courses, (course_id, old_course, new_course) => {
      was = old_course else return true
      enrolments.count_by(it => it.course, course_id) == 0
        or (new_course is some(now)
          and was.alphabet.all((character, _) => now.alphabet.has(character)))
    })

    tx.guard_rule(
      "a course with learners keeps its characters",
      keeps_characters,
      message: "While a course has learners, neither it nor any of its characters can be removed.",
    )

    // Otherwise a learner would hear a sound that they were never introduced to.
    keeps_codes = courses.all_changes(before.courses, (course_id, old_course, new_course) => {
      was = old_course else return true
      now = new_course else return true
      after.introduced_in(course_id).all(it => now.alphabet.get(it) == was.alphabet.get(it))
    })

    tx.guard_rule(
      "a character that a learner has met keeps its code",
      keeps_codes,
      message: "A character's code can't be changed once a learner has been introduced to it.",
    )

    only_own = enrolments.all_changes(before.enrolments, ((learner_id, _), _, stored) => {
      learner_id == tx.user_id and (stored is none or stored?.owner == learner_id)
    })

    kept_only_own = tx.keeps_rule("only its learner changes an enrolment", only_own)
    proved require kept_only_own

    one_at_a_time = enrolments.all_changes(before.enrolments, (_, old_row, new_row) => {
      if old_row is some(was)
          and new_row is some(now)
          and was.read(private_rows.read_as(was.owner)) is some(earlier)
          and now.read(private_rows.read_as(now.owner)) is some(later) {
        later.level.characters.size <= earlier.level.characters.size
          or not later.level.is_faster_than(earlier.level)
      } else {
        true
      }
    })

    kept_one_at_a_time = tx.keeps_rule("speed and characters never rise together", one_at_a_time)
    proved require kept_one_at_a_time

    tx.guard_rule(
      "the club has at most 200 courses",
      courses.size() <= max_courses,
      message: "The club has too many courses.",
    )

    few_lists = word_lists.all_changes(before.word_lists, ((course_id, _), _, _) => {
      word_lists.count_under(course_id) <= max_lists_in_course
    })

    tx.guard_rule(
      "a course has at most 20 word lists",
      few_lists,
      message: "This course has too many word lists.",
    )
  }
}
