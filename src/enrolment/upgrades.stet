// How an enrolment is saved, and how those that earlier builds saved are read.
part of enrolment

pub Enrolment is store.Row {
  version = 3
  fn upgrade(take old: EnrolmentV2) -> Enrolment {
    has_new_character = old.has_new_character()
    EnrolmentV2 { level, exercise_id, exercise: open, recent, copy_count, hearings: heard } =
      take old
    Enrolment {
      level,
      exercise_id,
      exercise: open,
      recent,
      copy_count,
      hearings: heard,
      has_new_character,
    }
  }
}

// An enrolment as it was saved before it said whether its open exercise brings a character.
type EnrolmentV2 {
  level: Level,
  exercise_id: Text,
  exercise: Exercise,
  recent: List<Attempt> = [],
  copy_count: Int = 0,
  hearings: Hearings,
}
  // allow(slow-guard): It's as short as an Enrolment's.
  claim @exercise.uses_only(@level.characters)

pub EnrolmentV2 is store.Row {
  version = 2
  fn upgrade(take old: EnrolmentV1) -> EnrolmentV2 {
    hearings = Hearings.of_old_copies(old.recent)
    EnrolmentV1 { level, exercise_id, exercise: open, recent, copy_count } = take old
    EnrolmentV2 { level, exercise_id, exercise: open, recent, copy_count, hearings }
  }
}

// Ordinary groups always have the newest character in their focus. So if it isn't new, it's only
// missing from the kept copies after a long series of drills, relearnings or tighter words.
fn EnrolmentV2.has_new_character(self) -> Bool {
  latest = @recent.last() else return false
  newest = @level.characters[@level.characters.size - 1]
  not @recent.any(copied => copied.exercise.focus.has(newest))
    and latest.exercise.kind is not :random(:drill | :relearn)
    and not @level.is_tightened_since_new_character
}

// An enrolment as it was saved before hearings were remembered.
type EnrolmentV1 {
  level: Level,
  exercise_id: Text,
  exercise: Exercise,
  recent: List<Attempt> = [],
  copy_count: Int = 0,
}
  // allow(slow-guard): It's as short as an Enrolment's.
  claim @exercise.uses_only(@level.characters)

pub EnrolmentV1 is store.Row
