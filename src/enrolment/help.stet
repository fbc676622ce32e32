// When a learner needs help from an instructor.
part of enrolment

const reteachings_before_help = 3
const failures_before_help = 10

pub fn Enrolment.needs_help(self) -> Bool { @keeps_failing() or @is_stuck_on_a_character() }

fn Enrolment.keeps_failing(self) -> Bool {
  @recent.size >= failures_before_help
    and @recent.last_items(failures_before_help).all(copied => not copied.is_passed())
}

// Whether some character is still shaky, though the coach keeps teaching it again.
fn Enrolment.is_stuck_on_a_character(self) -> Bool {
  @hearings.shaky(@level.characters).any(shaky => {
    @recent.count(copied => copied.exercise.reteaches(shaky)) >= reteachings_before_help
  })
}
