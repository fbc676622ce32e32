// One learner's place in one course.
import error
import random { Rng }
import server/store
import ./attempt { Attempt }
import ./coach { Level, Step }
import ./course { Course }
import ./exercise { Exercise }
import ./hearings { Hearings }
import ./morse { slowest_wpm }
import ./lesson

part enrolment/help, enrolment/upgrades

const copies_kept = 20

// There's always exactly one open exercise.
pub type Enrolment {
  pub readonly level: Level,
  pub readonly exercise_id: Text,
  pub readonly exercise: Exercise,
  pub readonly recent: List<Attempt> = [],  // oldest first
  pub readonly copy_count: Int = 0,
  pub readonly hearings: Hearings,               // These outlast the copies that they came from.
  pub readonly has_new_character: Bool = false,  // The open exercise is the one that brings it.
}
  // allow(slow-guard): An exercise is one line long, and an alphabet has at most 200 characters.
  claim @exercise.uses_only(@level.characters)

pub Enrolment is Equal

pub fn Enrolment.new(taught: Course, exercise_id: Str, edit rng: Rng) -> Enrolment {
  // A learner is introduced to a character by hearing it alone, as part of an exercise's focus.
  claim result.level.characters == taught.teaching_order[..2]
  claim result.exercise.focus == result.level.characters

  level = coach.first_level(taught)
  first = exercise.of_groups(:groups, level.characters, level.characters, edit rng)
  Enrolment { level, exercise_id, exercise: first, hearings: Hearings() }
}

pub data Outcome { attempt: Attempt, step: Step }

// Marks a copy of the open exercise, takes the next step, and opens an exercise to suit it.
// `vocabulary` may be large, so it's only fetched for an exercise of words.
pub fn Enrolment.submit(
  edit self,
  typed: Str,
  taught: Course,
  vocabulary: pure fn() -> List<Text>,
  next_id: Str,
  now: Moment,
  edit rng: Rng,
) -> Outcome {
  claim not (@level.is_faster_than(old @level)
    and @level.characters.size > (old @level).characters.size)

  claim @is_one_copy_after(old self)
    and @recent.last() == result.attempt
    and @exercise_id == next_id

  // It's the open exercise that the text is marked against.
  claim result.attempt.exercise == old @exercise and result.attempt.is_marking_of(typed)

  // Only a copy that passed earns more speed or more characters.
  claim if @level.is_faster_than(old @level) or @level.characters != (old @level).characters {
    result.attempt.is_passed()
  }

  claim if @hearings.has_shaky((old @level).characters) {
    result.step is not :add_character(_) | :tighten_spacing | :review
  }

  // The learner is told of every character that they're introduced to, and never loses one.
  claim @level.characters
    == if result.step is :add_character(new) {
      (old @level).characters + [new]
    } else {
      (old @level).characters
    }

  // A new character is played by itself before it's first sent.
  claim if result.step is :add_character(new) {
    taught.alphabet.has(new) and @exercise.focus == [new]
  }

  copied = attempt.mark(@exercise, @level.pace, typed, now)
  @recent.push(copied)
  if @recent.size > copies_kept { @recent.remove(0) }
  @copy_count += 1
  @hearings.add_copy(copied)

  step = coach.next_step(@level, taught.teaching_order, @recent, @hearings)
  @level.apply(step)
  @exercise =
    lesson.next_exercise(step, @level.characters, @recent, @hearings, vocabulary, edit rng)
  @exercise_id = next_id
  @has_new_character = step is :add_character(_)
  Outcome { attempt: copied, step }
}

// All that one step may do. This doesn't use the coach's own comparisons, or it would share their
// mistakes.
pub spec fn Enrolment.is_one_copy_after(self, earlier: Enrolment) -> Bool {
  latest = @recent.last() else return false
  kept = @recent[..@recent.size - 1]
  (was, now) = (earlier.level, @level)
  has_same_characters = now.characters == was.characters
  @copy_count == earlier.copy_count + 1
    and latest.exercise == earlier.exercise
    and latest.pace == was.pace
    and kept == (if earlier.recent.size < 20 { earlier.recent } else { earlier.recent[1..] })
    and now.pace.character_wpm == was.pace.character_wpm
    and @has_new_character == not has_same_characters
    and (has_same_characters
      or (now.pace == was.pace
        and @exercise.focus.size == 1
        and now.characters == was.characters + @exercise.focus))
    and (now.pace.effective_wpm >= was.pace.effective_wpm
      or not latest.mistakes_are_skips_of_one_character())
    and @hearings.follows(earlier.hearings, latest.marks)
    and (latest.is_passed()
      or not latest.marks.any(mark => mark is :extra(_))
      or @hearings.keeps_shaky_misses_of(earlier.hearings))
    and ((latest.is_passed() and not @hearings.has_shaky(was.characters))
      or (has_same_characters and now.pace.effective_wpm <= was.pace.effective_wpm))
}

// Sets the effective speed to one that the learner asks for, or fails with the reason why not.
pub fn Enrolment.choose_spacing(edit self, effective_wpm: Int) {
  claim succeeds == (old self).may_choose(effective_wpm)
  claim if succeeds {
    @level.pace.effective_wpm == effective_wpm and @is_respacing_of(old self)
  }

  claim if fails { identical(self, old self) }

  character_wpm = @level.pace.character_wpm
  if effective_wpm < slowest_wpm or effective_wpm > character_wpm {
    fail error.with_field(
      error.bad_request("must be from {slowest_wpm} to {character_wpm}, your character speed"),
      "effective_wpm",
    )
  }

  // A shaky character rules out tighter spacing, whoever asks for it.
  is_tighter = effective_wpm > @level.pace.effective_wpm
  if is_tighter and @hearings.shakiest(@level.characters) is not none {
    fail error.conflict(
      "you can't choose a higher speed while one of your characters is shaky",
      code: "shaky",
    )
  }

  if is_tighter
      and @has_new_character
      and @recent.last() is some(latest)
      and effective_wpm > latest.pace.effective_wpm {
    fail error.conflict(
      "you can't choose a higher speed than your last copy's until you've copied your new character",
      code: "new_character",
    )
  }

  @level.pace.effective_wpm = effective_wpm
}

pub spec fn Enrolment.may_choose(self, effective_wpm: Int) -> Bool {
  3 <= effective_wpm <= @level.pace.character_wpm
    and (effective_wpm <= @level.pace.effective_wpm or @may_rise_to(effective_wpm))
}

spec fn Enrolment.may_rise_to(self, effective_wpm: Int) -> Bool {
  not @hearings.has_shaky(@level.characters)
    and if @has_new_character and @recent.last() is some(latest) {
      effective_wpm <= latest.pace.effective_wpm
    }
}

// All that a choice of spacing may do.
pub spec fn Enrolment.is_respacing_of(self, earlier: Enrolment) -> Bool {
  // A new field won't compile until it's listed here.
  Enrolment {
    level: was,
    exercise_id,
    exercise: open,
    recent,
    copy_count,
    hearings: heard,
    has_new_character,
  } = earlier

  @exercise_id == exercise_id
    and @exercise == open
    and @recent == recent
    and @copy_count == copy_count
    and @hearings == heard
    and @has_new_character == has_new_character
    and @level.characters == was.characters
    and @level.is_tightened_since_new_character == was.is_tightened_since_new_character
    and @level.pace.character_wpm == was.pace.character_wpm
    and (@level.pace.effective_wpm <= was.pace.effective_wpm
      or earlier.may_rise_to(@level.pace.effective_wpm))
}

// Rule 3, from one copy to the next. `between` has the enrolment as the first copy left it, and
// then as each choice did. `State.rules` proves that no route changes an enrolment in any other
// way.
pub proof fn no_copy_has_more_characters_and_more_speed(
  before: Enrolment,
  between: [Enrolment],
  after: Enrolment,
) {
  require between.size >= 1 and between[0].is_one_copy_after(before)
  require every i in 1..between.size { between[i].is_respacing_of(between[i - 1]) }
  require after.is_one_copy_after(between[between.size - 1])
  claim between[0].recent.last() is some(first)
    and after.recent.last() is some(second)
    and (between[between.size - 1].level.characters == before.level.characters
      or (second.pace.effective_wpm <= first.pace.effective_wpm
        and second.pace.character_wpm == first.pace.character_wpm))

  choices_keep_to_the_last_copy(between, between.size - 1)
}

proof fn choices_keep_to_the_last_copy(between: [Enrolment], count: Int) {
  decreases count
  require 0 <= count < between.size
  require every i in 1..between.size { between[i].is_respacing_of(between[i - 1]) }

  spec (was, now) = (between[0], between[count])
  claim now.level.characters == was.level.characters
    and now.level.pace.character_wpm == was.level.pace.character_wpm
    and now.recent == was.recent
    and now.has_new_character == was.has_new_character
  claim if was.has_new_character and was.recent.last()?.pace == was.level.pace {
    now.level.pace.effective_wpm <= was.level.pace.effective_wpm
  }

  if count > 0 { choices_keep_to_the_last_copy(between, count - 1) }
}
