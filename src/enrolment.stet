// One learner's place in one course.
import error
import random { Rng }
import server/store
import ./attempt { Attempt }
import ./coach { Level, Step }
import ./course { Course }
import ./exercise { Exercise }
import ./hearings { Hearings }
import ./morse { slowest_wpm }
import ./sticking_points

const copies_kept = 20
const reteachings_before_help = 3
const failures_before_help = 10

// There's always exactly one open exercise.
pub type Enrolment {
  pub readonly level: Level,
  pub readonly exercise_id: Text,
  pub readonly exercise: Exercise,
  pub readonly recent: List<Attempt> = [],  // oldest first
  pub readonly copy_count: Int = 0,
  pub readonly hearings: Hearings,               // These outlast the copies that they came from.
  pub readonly has_new_character: Bool = false,  // The open exercise is the one that brings it.
}
  // allow(slow-guard): An exercise is one line long, and an alphabet has at most 200 characters.
  claim @exercise.uses_only(@level.characters)

pub Enrolment is Equal

pub Enrolment is store.Row {
  version = 3
  fn upgrade(take old: EnrolmentV2) -> Enrolment {
    has_new_character = old.has_new_character()
    EnrolmentV2 { level, exercise_id, exercise: open, recent, copy_count, hearings: heard } =
      take old
    Enrolment {
      level,
      exercise_id,
      exercise: open,
      recent,
      copy_count,
      hearings: heard,
      has_new_character,
    }
  }
}

// An enrolment as it was saved before it said whether its open exercise brings a character.
type EnrolmentV2 {
  level: Level,
  exercise_id: Text,
  exercise: Exercise,
  recent: List<Attempt> = [],
  copy_count: Int = 0,
  hearings: Hearings,
}
  // allow(slow-guard): It's as short as an Enrolment's.
  claim @exercise.uses_only(@level.characters)

pub EnrolmentV2 is store.Row {
  version = 2
  fn upgrade(take old: EnrolmentV1) -> EnrolmentV2 {
    hearings = Hearings.of_old_copies(old.recent)
    EnrolmentV1 { level, exercise_id, exercise: open, recent, copy_count } = take old
    EnrolmentV2 { level, exercise_id, exercise: open, recent, copy_count, hearings }
  }
}

// Ordinary groups always have the newest character in their focus. So if it isn't new, it's only
// missing from the kept copies after a long series of drills, relearnings or tighter words.
fn EnrolmentV2.has_new_character(self) -> Bool {
  latest = @recent.last() else return false
  newest = @level.characters[@level.characters.size - 1]
  not @recent.any(copied => copied.exercise.focus.has(newest))
    and latest.exercise.kind is not :random(:drill | :relearn)
    and not @level.is_tightened_since_new_character
}

// An enrolment as it was saved before hearings were remembered.
type EnrolmentV1 {
  level: Level,
  exercise_id: Text,
  exercise: Exercise,
  recent: List<Attempt> = [],
  copy_count: Int = 0,
}
  // allow(slow-guard): It's as short as an Enrolment's.
  claim @exercise.uses_only(@level.characters)

pub EnrolmentV1 is store.Row

pub fn Enrolment.new(taught: Course, exercise_id: Str, edit rng: Rng) -> Enrolment {
  // A learner is introduced to a character by hearing it alone, as part of an exercise's focus.
  claim result.level.characters == taught.teaching_order[..2]
  claim result.exercise.focus == result.level.characters

  level = coach.first_level(taught)
  first = exercise.of_groups(:groups, level.characters, level.characters, edit rng)
  Enrolment { level, exercise_id, exercise: first, hearings: Hearings() }
}

pub fn Enrolment.needs_help(self) -> Bool { @keeps_failing() or @is_stuck_on_a_character() }

fn Enrolment.keeps_failing(self) -> Bool {
  @recent.size >= failures_before_help
    and @recent.last_items(failures_before_help).all(copied => not copied.is_passed())
}

// Whether some character is still shaky, though the coach keeps teaching it again.
fn Enrolment.is_stuck_on_a_character(self) -> Bool {
  @hearings.shaky(@level.characters).any(shaky => {
    @recent.count(copied => copied.exercise.reteaches(shaky)) >= reteachings_before_help
  })
}

pub data Outcome { attempt: Attempt, step: Step }

// Marks a copy of the open exercise, takes the next step, and opens an exercise to suit it.
// `vocabulary` may be large, so it's only fetched for an exercise of words.
pub fn Enrolment.submit(
  edit self,
  typed: Str,
  taught: Course,
  vocabulary: pure fn() -> List<Text>,
  next_id: Str,
  now: Moment,
  edit rng: Rng,
) -> Outcome {
  claim not (@level.is_faster_than(old @level)
    and @level.characters.size > (old @level).characters.size)

  claim @is_one_copy_after(old self)
    and @recent.last() == result.attempt
    and @exercise_id == next_id

  // It's the open exercise that the text is marked against.
  claim result.attempt.exercise == old @exercise and result.attempt.is_marking_of(typed)

  // Only a copy that passed earns more speed or more characters.
  claim if @level.is_faster_than(old @level) or @level.characters != (old @level).characters {
    result.attempt.is_passed()
  }

  claim if @hearings.has_shaky((old @level).characters) {
    result.step is not :add_character(_) | :tighten_spacing | :review
  }

  // The learner is told of every character that they're introduced to, and never loses one.
  claim @level.characters
    == if result.step is :add_character(new) {
      (old @level).characters + [new]
    } else {
      (old @level).characters
    }

  // A new character is played by itself before it's first sent.
  claim if result.step is :add_character(new) {
    taught.alphabet.has(new) and @exercise.focus == [new]
  }

  copied = attempt.mark(@exercise, @level.pace, typed, now)
  @recent.push(copied)
  if @recent.size > copies_kept { @recent.remove(0) }
  @copy_count += 1
  @hearings.add_copy(copied)

  step = coach.next_step(@level, taught.teaching_order, @recent, @hearings)
  @level.apply(step)
  @exercise = next_exercise(step, @level.characters, @recent, @hearings, vocabulary, edit rng)
  @exercise_id = next_id
  @has_new_character = step is :add_character(_)
  Outcome { attempt: copied, step }
}

// All that one step may do. This doesn't use the coach's own comparisons, or it would share their
// mistakes.
pub spec fn Enrolment.is_one_copy_after(self, earlier: Enrolment) -> Bool {
  latest = @recent.last() else return false
  kept = @recent[..@recent.size - 1]
  (was, now) = (earlier.level, @level)
  has_same_characters = now.characters == was.characters
  @copy_count == earlier.copy_count + 1
    and latest.exercise == earlier.exercise
    and latest.pace == was.pace
    and kept == (if earlier.recent.size < 20 { earlier.recent } else { earlier.recent[1..] })
    and now.pace.character_wpm == was.pace.character_wpm
    and @has_new_character == not has_same_characters
    and (has_same_characters
      or (now.pace == was.pace
        and @exercise.focus.size == 1
        and now.characters == was.characters + @exercise.focus))
    and (now.pace.effective_wpm >= was.pace.effective_wpm
      or not latest.mistakes_are_skips_of_one_character())
    and @hearings.follows(earlier.hearings, latest.marks)
    and (latest.is_passed()
      or not latest.marks.any(mark => mark is :extra(_))
      or @hearings.keeps_shaky_misses_of(earlier.hearings))
    and ((latest.is_passed() and not @hearings.has_shaky(was.characters))
      or (has_same_characters and now.pace.effective_wpm <= was.pace.effective_wpm))
}

// Sets the effective speed to one that the learner asks for, or fails with the reason why not.
pub fn Enrolment.choose_spacing(edit self, effective_wpm: Int) {
  claim succeeds == (old self).may_choose(effective_wpm)
  claim if succeeds {
    @level.pace.effective_wpm == effective_wpm and @is_respacing_of(old self)
  }

  claim if fails { identical(self, old self) }

  character_wpm = @level.pace.character_wpm
  if effective_wpm < slowest_wpm or effective_wpm > character_wpm {
    fail error.with_field(
      error.bad_request("must be from {slowest_wpm} to {character_wpm}, your character speed"),
      "effective_wpm",
    )
  }

  // A shaky character rules out tighter spacing, whoever asks for it.
  is_tighter = effective_wpm > @level.pace.effective_wpm
  if is_tighter and @hearings.shakiest(@level.characters) is not none {
    fail error.conflict(
      "you can't choose a higher speed while one of your characters is shaky",
      code: "shaky",
    )
  }

  if is_tighter
      and @has_new_character
      and @recent.last() is some(latest)
      and effective_wpm > latest.pace.effective_wpm {
    fail error.conflict(
      "you can't choose a higher speed than your last copy's until you've copied your new character",
      code: "new_character",
    )
  }

  @level.pace.effective_wpm = effective_wpm
}

pub spec fn Enrolment.may_choose(self, effective_wpm: Int) -> Bool {
  3 <= effective_wpm <= @level.pace.character_wpm
    and (effective_wpm <= @level.pace.effective_wpm or @may_rise_to(effective_wpm))
}

spec fn Enrolment.may_rise_to(self, effective_wpm: Int) -> Bool {
  not @hearings.has_shaky(@level.characters)
    and if @has_new_character and @recent.last() is some(latest) {
      effective_wpm <= latest.pace.effective_wpm
    }
}

// All that a choice of spacing may do.
pub spec fn Enrolment.is_respacing_of(self, earlier: Enrolment) -> Bool {
  // A new field won't compile until it's listed here.
  Enrolment {
    level: was,
    exercise_id,
    exercise: open,
    recent,
    copy_count,
    hearings: heard,
    has_new_character,
  } = earlier

  @exercise_id == exercise_id
    and @exercise == open
    and @recent == recent
    and @copy_count == copy_count
    and @hearings == heard
    and @has_new_character == has_new_character
    and @level.characters == was.characters
    and @level.is_tightened_since_new_character == was.is_tightened_since_new_character
    and @level.pace.character_wpm == was.pace.character_wpm
    and (@level.pace.effective_wpm <= was.pace.effective_wpm
      or earlier.may_rise_to(@level.pace.effective_wpm))
}

// Rule 3, from one copy to the next. `between` has the enrolment as the first copy left it, and
// then as each choice did. `State.rules` proves that no route changes an enrolment in any other
// way.
pub proof fn no_copy_has_more_characters_and_more_speed(
  before: Enrolment,
  between: [Enrolment],
  after: Enrolment,
) {
  require between.size >= 1 and between[0].is_one_copy_after(before)
  require every i in 1..between.size { between[i].is_respacing_of(between[i - 1]) }
  require after.is_one_copy_after(between[between.size - 1])
  claim between[0].recent.last() is some(first)
    and after.recent.last() is some(second)
    and (between[between.size - 1].level.characters == before.level.characters
      or (second.pace.effective_wpm <= first.pace.effective_wpm
        and second.pace.character_wpm == first.pace.character_wpm))

  choices_keep_to_the_last_copy(between, between.size - 1)
}

proof fn choices_keep_to_the_last_copy(between: [Enrolment], count: Int) {
  decreases count
  require 0 <= count < between.size
  require every i in 1..between.size { between[i].is_respacing_of(between[i - 1]) }

  spec (was, now) = (between[0], between[count])
  claim now.level.characters == was.level.characters
    and now.level.pace.character_wpm == was.level.pace.character_wpm
    and now.recent == was.recent
    and now.has_new_character == was.has_new_character
  claim if was.has_new_character and was.recent.last()?.pace == was.level.pace {
    now.level.pace.effective_wpm <= was.level.pace.effective_wpm
  }

  if count > 0 { choices_keep_to_the_last_copy(between, count - 1) }
}

fn next_exercise(
  step: Step,
  known: [Char],
  recent: [Attempt],
  heard: Hearings,
  vocabulary: pure fn() -> List<Text>,
  edit rng: Rng,
) -> Exercise {
  require not known.is_empty() and not recent.is_empty()
  proved require if step is :drill(pair) { known.has(pair.first) and known.has(pair.second) }
  proved require if step is :relearn(shaky) { known.has(shaky) }
  claim result.uses_only(known)
  claim if step is :add_character(_) { result.focus == [known[known.size - 1]] }

  if step is :drill(pair) {
    return exercise.of_groups(:drill, known, pair.characters(), edit rng)
  }

  if step is :relearn(shaky) {
    return exercise.of_groups(:relearn, known, [shaky], edit rng)
  }

  latest = recent[recent.size - 1]

  // Tighter spacing is tried on real words, and a finished course alternates them with groups.
  wants_words = step is :tighten_spacing or (step is :review and latest.exercise.kind is not :words)
  if wants_words and exercise.of_words(vocabulary(), known, edit rng) is some(made) { return made }

  // Short groups give someone who fell behind more pauses to catch up in.
  fell_behind = latest.fell_behind(heard.shakiest(known))
  style: exercise.Style = if fell_behind { :short_groups } else { :groups }
  focus = if step is :add_character(_) {
    copy known.last_items(1)
  } else {
    in_need_of_practice(known, recent)
  }

  exercise.of_groups(style, known, focus, edit rng)
}

// The newest character, and the two weakest.
fn in_need_of_practice(known: [Char], recent: [Attempt]) -> List<Char> {
  require not known.is_empty()
  claim every character in result { known.has(character) }

  weakest = sticking_points.find(recent).weak_characters.first_items(2).map(it => it.character)
  known.filter(character => character == known[known.size - 1] or weakest.has(character))
}
