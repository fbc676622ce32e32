// One learner's place in one course.
import random { Rng }
import server/store
import ./coach { Level }
import ./course { Course }
import ./exercise { Exercise }

// There's always exactly one open exercise.
pub type Enrolment {
  pub readonly level: Level,
  pub readonly exercise_id: Text,
  pub readonly exercise: Exercise,
}
  // allow(slow-guard): An exercise is one line long, and an alphabet has at most 200 characters.
  claim @exercise.uses_only(@level.characters)

pub Enrolment is store.Row, Equal

pub fn Enrolment.new(taught: Course, exercise_id: Str, edit rng: Rng) -> Enrolment {
  level = coach.first_level(taught)
  first = exercise.of_groups(:groups, level.characters, level.characters, edit rng)
  Enrolment { level, exercise_id, exercise: first }
}
