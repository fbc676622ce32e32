// One learner's place in one course, which changes when they send a copy or choose their spacing.
import error
import random { Rng }
import server/store
import ./attempt { Attempt }
import ./coach { Level, Step }
import ./course { Course }
import ./exercise { Exercise }
import ./hearings { Hearings }
import ./morse { slowest_wpm }
import ./sticking_points

part enrolment/help, enrolment/next_exercise, enrolment/rules, enrolment/upgrades

const copies_kept = 20

// There's always exactly one open exercise.
pub type Enrolment {
  pub readonly level: Level,
  pub readonly exercise_id: Text,
  pub readonly exercise: Exercise,
  pub readonly recent: List<Attempt> = [],  // oldest first
  pub readonly copy_count: Int = 0,
  pub readonly hearings: Hearings,               // These outlast the copies that they came from.
  pub readonly has_new_character: Bool = false,  // The open exercise is the one that brings it.
}
  // allow(slow-guard): An exercise is one line long, and an alphabet has at most 200 characters.
  claim @exercise.uses_only(@level.characters)

pub Enrolment is Equal

pub fn Enrolment.new(taught: Course, exercise_id: Str, edit rng: Rng) -> Enrolment {
  // A learner is introduced to a character by hearing it alone, as part of an exercise's focus.
  claim result.level.characters == taught.teaching_order[..2]
  claim result.exercise.focus == result.level.characters

  level = coach.first_level(taught)
  first = exercise.of_groups(:groups, level.characters, level.characters, edit rng)
  Enrolment { level, exercise_id, exercise: first, hearings: Hearings() }
}

pub data Outcome { attempt: Attempt, step: Step }

// Marks a copy of the open exercise, takes the next step, and opens an exercise to suit it.
// `vocabulary` may be large, so it's only fetched for an exercise of words.
pub fn Enrolment.submit(
  edit self,
  typed: Str,
  taught: Course,
  vocabulary: pure fn() -> List<Text>,
  next_id: Str,
  now: Moment,
  edit rng: Rng,
) -> Outcome {
  claim @is_one_copy_after(old self)
    and @recent.last() == result.attempt
    and @exercise_id == next_id

  // It's the open exercise that the text is marked against.
  claim result.attempt.exercise == old @exercise and result.attempt.is_marking_of(typed)

  claim if @hearings.has_shaky((old @level).characters) {
    result.step is not :add_character(_) | :tighten_spacing | :review
  }

  // The learner is told of every character that they're introduced to, and never loses one.
  claim @level.characters
    == if result.step is :add_character(new) {
      (old @level).characters + [new]
    } else {
      (old @level).characters
    }

  // A new character is played by itself before it's first sent.
  claim if result.step is :add_character(new) {
    taught.alphabet.has(new) and @exercise.focus == [new]
  }

  copied = attempt.mark(@exercise, @level.pace, typed, now)
  @recent.push(copied)
  if @recent.size > copies_kept { @recent.remove(0) }
  @copy_count += 1
  @hearings.add_copy(copied)

  step = coach.next_step(@level, taught.teaching_order, @recent, @hearings)
  @level.apply(step)
  @exercise = next_exercise(step, @level.characters, @recent, @hearings, vocabulary, edit rng)
  @exercise_id = next_id
  @has_new_character = step is :add_character(_)
  Outcome { attempt: copied, step }
}

// Sets the effective speed to one that the learner asks for, or fails with the reason why not.
pub fn Enrolment.choose_spacing(edit self, effective_wpm: Int) {
  claim succeeds == (old self).may_choose(effective_wpm)
  claim if succeeds {
    @level.pace.effective_wpm == effective_wpm and @is_respacing_of(old self)
  }

  claim if fails { identical(self, old self) }

  character_wpm = @level.pace.character_wpm
  if effective_wpm < slowest_wpm or effective_wpm > character_wpm {
    fail error.with_field(
      error.bad_request("must be from {slowest_wpm} to {character_wpm}, your character speed"),
      "effective_wpm",
    )
  }

  // A shaky character rules out tighter spacing, whoever asks for it.
  is_tighter = effective_wpm > @level.pace.effective_wpm
  if is_tighter and @hearings.shakiest(@level.characters) is not none {
    fail error.conflict(
      "you can't choose a higher speed while one of your characters is shaky",
      code: "shaky",
    )
  }

  if is_tighter
      and @has_new_character
      and @recent.last() is some(latest)
      and effective_wpm > latest.pace.effective_wpm {
    fail error.conflict(
      "you can't choose a higher speed than your last copy's until you've copied your new character",
      code: "new_character",
    )
  }

  @level.pace.effective_wpm = effective_wpm
}
