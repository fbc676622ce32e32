// Proves that what a learner is told doesn't depend on anyone else's results. Nothing calls this.
import error
import random
import server/members { Member }
import server/private_rows { Private }
import ./access { Learner }
import ./enrolment { Enrolment }
import ./practice { ExerciseView, Marked, Received }
import ./progress { Progress }
import ./state { State }

// Each of a learner's routes that shows something of an enrolment. Add a case for each new one.
pub type Question =
  | exercise(course_id: Text)
  | progress(course_id: Text, member: Member?)
  | marking(received: Received, next_id: Text, seed: Int)
  | spacing(course_id: Text, effective_wpm: Int)

type Answer = exercise(ExerciseView) | progress(Progress) | marked(Marked) | refused(error.Error)

fn answer(state: State, learner: Learner, question: Question) -> Answer {
  match question {
    :exercise(course_id) => Answer.exercise(practice.open_exercise(state, learner, course_id))
    :progress(course_id, member) =>
      Answer.progress(progress.own_progress(state, learner, member, course_id))
    :marking(received, next_id, seed) => {
      var draft = copy state, rng = random.new(seed)

      // allow(lost-edit): Only the reply is compared.
      Answer.marked(practice.record_copy(edit draft, learner, received, next_id, edit rng))
    }
    :spacing(course_id, effective_wpm) => {
      var draft = copy state

      // allow(lost-edit): Only the reply is compared.
      Answer.exercise(practice.record_spacing(edit draft, learner, course_id, effective_wpm))
    }
  } catch refusal {
    Answer.refused(refusal)
  }
}

// Adding, changing or removing another member's enrolment changes no reply and no refusal.
pub fn others_results_change_no_answer(
  edit state: State,
  learner: Learner,
  question: Question,
  other_id: Str,
  course_id: Str,
  theirs: Private<Enrolment>?,
) -> ProofOnly<Bool> fails nothing {
  claim result

  if other_id == learner.id() { return proof_only(true) }
  before = answer(state, learner, question)
  if theirs is some(stored) {
    state.enrolments.put((other_id, course_id), stored)
  } else {
    state.enrolments.remove((other_id, course_id))
  }

  after = answer(state, learner, question)
  proof_only(identical(before, after))
}
