// The stored data, and the rules that every change to it has to pass.
import server/saved_state { Tx }
import server/store
import ./course { Course }

// A higher role includes the lower ones.
pub const instructor_role = 1
pub const admin_role = 2

const max_courses = 200

pub type State { pub courses: store.Table<Text, Course> = store.Table() }
pub State is store.Tables

pub const database = saved_state.Database<State>.new()

pub State is saved_state.Stored {
  keeps_members = true

  fn rules(before: State, after: State, edit tx: Tx) {
    // A new table won't compile until it's listed here.
    State { courses } = after

    by_instructor = courses.all_changes(before.courses, (_, _, _) => tx.role >= instructor_role)
    tx.guard_rule("only an instructor changes a course", by_instructor)

    tx.guard_rule(
      "the club has at most 200 courses",
      courses.size() <= max_courses,
      message: "The club has too many courses.",
    )
  }
}
