// Who may look inside an enrolment, or manage members. Handlers do those only through these
// functions.
import error
import server/http
import server/members
import server/private_rows { Private, Reader }
import server/saved_state { Tx }
import ./enrolment { Enrolment }
import ./state { admin_role, State }

// A member, who may see their own enrolments.
pub check Learner { reader: Reader }

pub fn reader_for(caller: http.SignedIn<Text>) -> Learner {
  claim result.reader.owner == caller.id

  Learner { reader: private_rows.read_as(caller.id) }
}

// Who a change is for, which a handler can't set.
pub fn writer_for(tx: Tx) -> Learner {
  claim result.reader.owner == tx.user_id

  Learner { reader: private_rows.read_as(tx.user_id) }
}

pub fn Learner.id(self) -> Text { @reader.owner }

pub fn Learner.key(self, course_id: Str) -> (Text, Text) { (@reader.owner, course_id) }

// Fails with 404 unless the learner is enrolled in that course.
pub fn own_enrolment(state: State, learner: Learner, course_id: Str) -> Enrolment {
  claim if succeeds {
    state.enrolments.row(learner.key(course_id))?.owner == learner.reader.owner
  }

  stored = error.found(state.enrolments.get(learner.key(course_id)))
  error.found(stored.read(learner.reader))
}

// Only the server library can make a Staff, and only for an instructor or the admin.
pub fn read_as_instructor(_instructor: http.Staff<Text>, stored: Private<Enrolment>) -> Enrolment {
  stored.read(private_rows.read_as(stored.owner)) else panic("a row can be read as its owner")
}

pub fn admin_permission(caller: http.Staff<Text>) -> members.Permission {
  claim succeeds == (caller.role >= admin_role)

  if caller.role < admin_role { fail error.forbidden("only the admin may do that") }
  members.as_staff(caller)
}
