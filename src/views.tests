import ./coach { Pair }
import ./exercise { Exercise }
import ./morse { Pace }

fn mark_json(mark: Mark) -> Text { json.encode(of_mark(mark)) }

test mark_json {
  :correct('K')    => `{"mark":"correct","sent":"K","typed":"K"}`
  :wrong('K', 'R') => `{"mark":"wrong","sent":"K","typed":"R"}`
  :wrong('K', '*') => `{"mark":"dropped","sent":"K","typed":"*"}`
  :dropped('K')    => `{"mark":"dropped","sent":"K"}`
  :extra('R')      => `{"mark":"extra","typed":"R"}`
}

fn step_json(step: Step) -> Text { json.encode(of_step(step)) }

test step_json {
  :add_character('R')                      => `{"action":"add_character","characters":"R"}`
  :drill(Pair { first: 'H', second: 'S' }) => `{"action":"drill","characters":"HS"}`
  :relearn('K')                            => `{"action":"relearn","characters":"K"}`
  :tighten_spacing                         => `{"action":"tighten_spacing"}`
  :widen_spacing                           => `{"action":"widen_spacing"}`
  :repeat                                  => `{"action":"repeat"}`
  :resume                                  => `{"action":"resume"}`
  :review                                  => `{"action":"review"}`
}

test "a result shows each kind of mistake in its own field" {
  line = Exercise { kind: :words, focus: [], words: ["SUNDAY".char_list(), "MORNINGS".char_list()] }
  pace = Pace { character_wpm: 20, effective_wpm: 8 }
  expect of_attempt(attempt.mark(line, pace, "hunx moernigs", Moment.epoch())) == AttemptView {
    at: Moment.epoch(),
    kind: "words",
    effective_wpm: 8,
    sent: "SUNDAY MORNINGS",
    typed: "HUNXMOERNIGS",
    length: 14,
    mistakes: 6,
    passed: false,
    confusions: [ConfusionView { sent: "S", typed: "H" }],
    lost_runs: [LostRunView { at: 3, characters: "DAY", mistakes: 3 }],
    dropped: "N",
    extra: "E",
  }
}
