import ./samples { as_drill, copy_short_by, copy_with, hearings_of, perfect_copy, restyled }

const h_and_s = Pair { first: 'H', second: 'S' }

fn level_at(effective_wpm: morse.Wpm) -> Level {
  Level { characters: "KMRSH".char_list(), pace: Pace { character_wpm: 20, effective_wpm } }
}

// The step for someone who has no shaky character, whatever their copies are like.
fn steady_step(level: Level, teaching_order: Str, recent: [Attempt]) -> Step {
  next_step(level, teaching_order.char_list(), recent, Hearings())
}

fn step_after(recent: [Attempt]) -> Step { steady_step(level_at(8), "KMRSHUA", recent) }

fn step_after_hearing(recent: [Attempt]) -> Step {
  next_step(level_at(8), "KMRSHUA".char_list(), recent, hearings_of(recent))
}

test "good copies tighten the spacing and add characters in turn, until neither is left" {
  var level = level_at(16), steps = List<Step>()
  for _ in 0..7 {
    step = steady_step(level, "KMRSHUA", [perfect_copy()])
    level.apply(step)
    steps.push(step)
  }

  tighten = Step.tighten_spacing
  expect steps
    == [tighten, :add_character('U'), tighten, :add_character('A'), tighten, tighten, :review]
  expect level.pace == Pace { character_wpm: 20, effective_wpm: 20 }
}

test "five mistakes in fifty pass, and six don't" {
  expect step_after([copy_with([("K", "", 5)])]) == :tighten_spacing
  expect step_after([copy_with([("K", "", 6)])]) == :repeat
}

test "a pass with a lost run never tightens the spacing" {
  expect step_after([copy_short_by(2)]) == :add_character('U')
  expect steady_step(level_at(8), "KMRSH", [copy_short_by(2)]) == :repeat
}

test "falling behind widens the spacing, as far as it goes" {
  expect step_after([copy_short_by(6)]) == :widen_spacing
  expect step_after([copy_with([("S", "H", 4)]), copy_short_by(50)]) == :widen_spacing
  var level = level_at(4)
  level.apply(:widen_spacing)
  expect level == level_at(3)
  expect steady_step(level_at(3), "KMRSH", [copy_short_by(6)]) == :repeat
}

test "three confusions of a pair in five copies are drilled, even if each copy passed" {
  (one_way, other_way, clean) =
    (copy_with([("S", "H", 2)]), copy_with([("H", "S", 1)]), perfect_copy())
  expect step_after([one_way]) == :tighten_spacing
  expect step_after([one_way, clean, clean, clean, other_way]) == :drill(h_and_s)
  expect step_after([one_way, clean, clean, clean, clean, other_way]) == :tighten_spacing
}

test "the commonest confusion is drilled first, and then the next" {
  confused = copy_with([("K", "R", 3), ("S", "H", 4)])
  expect step_after([confused]) == :drill(h_and_s)
  expect step_after([confused, as_drill(perfect_copy(), "HS")])
    == :drill(Pair { first: 'K', second: 'R' })
}

test "a drill goes on until it's passed, and passing it earns no promotion" {
  confused = copy_with([("S", "H", 6)])
  expect step_after([confused, as_drill(confused, "HS")]) == :drill(h_and_s)
  expect step_after([confused, as_drill(perfect_copy(), "HS")]) == :resume
  expect step_after([confused, as_drill(perfect_copy(), "HS"), perfect_copy()]) == :tighten_spacing
}

test "a character that hasn't been introduced is never drilled" {
  expect step_after([copy_with([("S", "U", 6)])]) == :repeat
}

test "the shakiest character is relearned, whether the copy passed or not" {
  expect step_after_hearing([copy_with([("K", "", 4)])]) == :tighten_spacing
  expect step_after_hearing([copy_with([("K", "", each(5, 6))])]) == :relearn('K')
  expect step_after_hearing([copy_with([("K", "", 5)]), perfect_copy()]) == :relearn('K')
  expect step_after_hearing([copy_with([("K", "U", 5), ("S", "U", 6)])]) == :relearn('S')
}

test "falling behind and a drill both come before relearning" {
  expect step_after_hearing([copy_with([("K", "", 5)]), copy_short_by(50)]) == :widen_spacing
  expect step_after_hearing([copy_with([("S", "H", 6)])]) == :drill(h_and_s)
}

test "of several shaky characters, only the shakiest is left out of what was lost" {
  // Of ten mistakes, six are the lost run MSMHKR.
  marks = copy_with([("K", "U", 4)]).marks[..44] + copy_short_by(6).marks[44..]
  losing = Attempt { ..perfect_copy(), marks }
  (m_misses, s_misses, step) = each((6, 5, Step.relearn('M')), (5, 6, Step.widen_spacing))
  earlier = copy_with([("M", "U", m_misses), ("S", "U", s_misses)])
  expect step_after_hearing([earlier, losing]) == step
}

test "passing a relearning earns no promotion, and failing it is repeated" {
  expect step_after_hearing([restyled(perfect_copy(), :relearn, "K")]) == :resume
  failed = copy_with([("K", "U", 3), ("S", "U", 3)])
  expect step_after_hearing([restyled(failed, :relearn, "K")]) == :repeat
}
