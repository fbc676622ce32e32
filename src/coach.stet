// Decides what a learner does next.
import ./course { Course, first_lesson_size }
import ./morse { Pace }

// `characters` has those that the learner has been introduced to, oldest first. It's the learner's
// own list, so editing a course's teaching order can't bring in a character unannounced.
pub data Level { characters: List<Char>, pace: Pace } where characters.size >= first_lesson_size

pub fn first_level(taught: Course) -> Level {
  Level { characters: taught.teaching_order[..first_lesson_size], pace: taught.first_pace }
}
