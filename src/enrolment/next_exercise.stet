// Plans the exercise that suits the coach's step.
part of enrolment

fn next_exercise(
  step: Step,
  known: [Char],
  recent: [Attempt],
  heard: Hearings,
  vocabulary: pure fn() -> List<Text>,
  edit rng: Rng,
) -> Exercise {
  require not known.is_empty() and not recent.is_empty()
  proved require if step is :drill(pair) { known.has(pair.first) and known.has(pair.second) }
  proved require if step is :relearn(shaky) { known.has(shaky) }
  claim result.uses_only(known)
  claim if step is :add_character(_) { result.focus == [known[known.size - 1]] }

  if step is :drill(pair) {
    return exercise.of_groups(:drill, known, pair.characters(), edit rng)
  }

  if step is :relearn(shaky) {
    return exercise.of_groups(:relearn, known, [shaky], edit rng)
  }

  latest = recent[recent.size - 1]

  // Tighter spacing is tried on real words, and a finished course alternates them with groups.
  wants_words = step is :tighten_spacing or (step is :review and latest.exercise.kind is not :words)
  if wants_words and exercise.of_words(vocabulary(), known, edit rng) is some(made) { return made }

  // Short groups give someone who fell behind more pauses to catch up in.
  fell_behind = latest.fell_behind(heard.shakiest(known))
  style: exercise.Style = if fell_behind { :short_groups } else { :groups }
  focus = if step is :add_character(_) {
    copy known.last_items(1)
  } else {
    in_need_of_practice(known, recent)
  }

  exercise.of_groups(style, known, focus, edit rng)
}

// The newest character, and the two weakest.
fn in_need_of_practice(known: [Char], recent: [Attempt]) -> List<Char> {
  require not known.is_empty()
  claim every character in result { known.has(character) }

  weakest = sticking_points.find(recent).weak_characters.first_items(2).map(it => it.character)
  known.filter(character => character == known[known.size - 1] or weakest.has(character))
}
