// What a copy or a choice of spacing may do to an enrolment. The rules' numbers are those in
// NOTES.md. None of this uses the coach's own comparisons, or it would share their mistakes.
part of enrolment

// All that one copy may do.
pub spec fn Enrolment.is_one_copy_after(self, earlier: Enrolment) -> Bool {
  latest = @recent.last() else return false
  @keeps_the_copy(earlier, latest)
    and @announces_any_new_character(earlier)
    and @raises_one_thing_at_most(earlier)
    and @is_promoted_only_for_a_pass(earlier, latest)
    and @is_held_back_while_shaky(earlier)
    and @clears_nothing_by_chance(earlier, latest)
    and @counts_hearings_fairly(earlier, latest)
    and @is_not_slowed_for_one_character(earlier, latest)
}

// Rule 6. The copy is of the open exercise, at the speed in force, and up to 19 before it are kept.
spec fn Enrolment.keeps_the_copy(self, earlier: Enrolment, latest: Attempt) -> Bool {
  @copy_count == earlier.copy_count + 1
    and latest.exercise == earlier.exercise
    and latest.pace == earlier.level.pace
    and @recent.size > 0
    and @recent[..@recent.size - 1]
      == (if earlier.recent.size < 20 { earlier.recent } else { earlier.recent[1..] })
}

// Rule 2. The characters change only by gaining one, which is the next exercise's whole focus.
spec fn Enrolment.announces_any_new_character(self, earlier: Enrolment) -> Bool {
  (was, now) = (earlier.level.characters, @level.characters)
  @has_new_character == (now != was)
    and (now == was or (@exercise.focus.size == 1 and now == was + @exercise.focus))
}

// Rule 3. The character speed never changes, and with a new character, nor does the spacing.
spec fn Enrolment.raises_one_thing_at_most(self, earlier: Enrolment) -> Bool {
  (was, now) = (earlier.level, @level)
  now.pace.character_wpm == was.pace.character_wpm
    and (now.characters == was.characters or now.pace == was.pace)
}

// The pass mark. A copy that failed earns neither a character nor more speed.
spec fn Enrolment.is_promoted_only_for_a_pass(self, earlier: Enrolment, latest: Attempt) -> Bool {
  latest.is_passed() or not @is_promoted_from(earlier)
}

// Rule 8. Nor does one that leaves a character shaky.
spec fn Enrolment.is_held_back_while_shaky(self, earlier: Enrolment) -> Bool {
  not @hearings.has_shaky(earlier.level.characters) or not @is_promoted_from(earlier)
}

// Rule 8. A failed copy with an extra character never lowers a shaky character's misses.
spec fn Enrolment.clears_nothing_by_chance(self, earlier: Enrolment, latest: Attempt) -> Bool {
  latest.is_passed()
    or not latest.marks.any(mark => mark is :extra(_))
    or @hearings.keeps_shaky_misses_of(earlier.hearings)
}

// Rules 5 and 8. Misses rise only by mistakes outside lost runs, and fall only by correct copying.
spec fn Enrolment.counts_hearings_fairly(self, earlier: Enrolment, latest: Attempt) -> Bool {
  @hearings.follows(earlier.hearings, latest.marks)
}

// Rule 9. Skips of one character never lower the speed.
spec fn Enrolment.is_not_slowed_for_one_character(
  self,
  earlier: Enrolment,
  latest: Attempt,
) -> Bool {
  @level.pace.effective_wpm >= earlier.level.pace.effective_wpm
    or not latest.mistakes_are_skips_of_one_character()
}

spec fn Enrolment.is_promoted_from(self, earlier: Enrolment) -> Bool {
  @level.characters != earlier.level.characters
    or @level.pace.effective_wpm > earlier.level.pace.effective_wpm
}

pub spec fn Enrolment.may_choose(self, effective_wpm: Int) -> Bool {
  3 <= effective_wpm <= @level.pace.character_wpm
    and (effective_wpm <= @level.pace.effective_wpm or @may_rise_to(effective_wpm))
}

// Rules 8 and 3.
spec fn Enrolment.may_rise_to(self, effective_wpm: Int) -> Bool {
  not @hearings.has_shaky(@level.characters)
    and if @has_new_character and @recent.last() is some(latest) {
      effective_wpm <= latest.pace.effective_wpm
    }
}

// Rule 10. All that a choice of spacing may do.
pub spec fn Enrolment.is_respacing_of(self, earlier: Enrolment) -> Bool {
  // A new field won't compile until it's listed here.
  Enrolment {
    level: was,
    exercise_id,
    exercise: open,
    recent,
    copy_count,
    hearings: heard,
    has_new_character,
  } = earlier

  @exercise_id == exercise_id
    and @exercise == open
    and @recent == recent
    and @copy_count == copy_count
    and @hearings == heard
    and @has_new_character == has_new_character
    and @level.characters == was.characters
    and @level.is_tightened_since_new_character == was.is_tightened_since_new_character
    and @level.pace.character_wpm == was.pace.character_wpm
    and (@level.pace.effective_wpm <= was.pace.effective_wpm
      or earlier.may_rise_to(@level.pace.effective_wpm))
}

// Rule 3, from one copy to the next. `between` has the enrolment as the first copy left it, and
// then as each choice did. `State.rules` proves that no route changes an enrolment in any other
// way.
pub proof fn no_copy_has_more_characters_and_more_speed(
  before: Enrolment,
  between: [Enrolment],
  after: Enrolment,
) {
  require between.size >= 1 and between[0].is_one_copy_after(before)
  require every i in 1..between.size { between[i].is_respacing_of(between[i - 1]) }
  require after.is_one_copy_after(between[between.size - 1])
  claim between[0].recent.last() is some(first)
    and after.recent.last() is some(second)
    and (between[between.size - 1].level.characters == before.level.characters
      or (second.pace.effective_wpm <= first.pace.effective_wpm
        and second.pace.character_wpm == first.pace.character_wpm))

  choices_keep_to_the_last_copy(between, between.size - 1)
}

proof fn choices_keep_to_the_last_copy(between: [Enrolment], count: Int) {
  decreases count
  require 0 <= count < between.size
  require every i in 1..between.size { between[i].is_respacing_of(between[i - 1]) }

  spec (was, now) = (between[0], between[count])
  claim now.level.characters == was.level.characters
    and now.level.pace.character_wpm == was.level.pace.character_wpm
    and now.recent == was.recent
    and now.has_new_character == was.has_new_character
  claim if was.has_new_character and was.recent.last()?.pace == was.level.pace {
    now.level.pace.effective_wpm <= was.level.pace.effective_wpm
  }

  if count > 0 { choices_keep_to_the_last_copy(between, count - 1) }
}
