// How results are shown in JSON, to a learner and to an instructor alike.
import json { Json }
import ./alignment { Mark }
import ./attempt { Attempt }
import ./coach { Step }
import ./spelling { text_of }
import ./diagnosis

// A dropped character has no `typed`, and an extra one has no `sent`.
pub data MarkView is Json { mark: Text, sent: Text?, typed: Text? }

pub fn of_mark(mark: Mark) -> MarkView {
  claim (result.mark == "correct") == (mark is :correct(_))

  name: Text = match mark {
    :correct(_) => "correct"
    :wrong(_, typed) => if typed == spelling.placeholder { "dropped" } else { "wrong" }
    :dropped(_) => "dropped"
    :extra(_) => "extra"
  }

  MarkView {
    mark: name,
    sent: mark.sent().map(it => "{it}"),
    typed: mark.typed().map(it => "{it}"),
  }
}

pub data ConfusionView is Json { sent: Text, typed: Text }
pub data LostRunView is Json { at: Int, characters: Text, mistakes: Int }

pub data AttemptView is Json {
  at: Moment,
  kind: Text,
  effective_wpm: Int,
  sent: Text,
  typed: Text,
  length: Int,
  mistakes: Int,
  passed: Bool,
  confusions: List<ConfusionView>,
  lost_runs: List<LostRunView>,
  dropped: Text,
  extra: Text,
}

pub fn of_attempt(copied: Attempt) -> AttemptView {
  claim result.mistakes == alignment.mistakes_in(copied.marks)
  claim result.length == copied.marks.filter_map(mark => mark.sent()).size
  claim result.confusions.size == diagnosis.confusions_of(copied.marks).size
  claim result.passed == (10 * result.mistakes <= result.length)

  found = copied.diagnosis()
  AttemptView {
    at: copied.at,
    kind: copied.exercise.kind.label(),
    effective_wpm: copied.pace.effective_wpm,
    sent: copied.exercise.words.map(word => text_of(word)).join(" "),
    typed: text_of(copied.marks.filter_map(mark => mark.typed())),
    length: copied.length(),
    mistakes: found.mistakes(),
    passed: copied.is_passed(),
    confusions: found.confusions.map(it => ConfusionView {
      sent: "{it.sent}",
      typed: "{it.typed}",
    }),
    lost_runs: found.lost_runs.map(run => LostRunView {
      at: run.at,
      characters: text_of(run.characters),
      mistakes: run.mistakes,
    }),
    dropped: text_of(found.skipped),
    extra: text_of(found.extra),
  }
}

pub data StepView is Json { action: Text, characters: Text? = none }

pub fn of_step(step: Step) -> StepView {
  match step {
    :add_character(new) => StepView { action: "add_character", characters: "{new}" }
    :drill(pair) => StepView { action: "drill", characters: text_of(pair.characters()) }
    :relearn(shaky) => StepView { action: "relearn", characters: "{shaky}" }
    :tighten_spacing => StepView { action: "tighten_spacing" }
    :widen_spacing => StepView { action: "widen_spacing" }
    :repeat => StepView { action: "repeat" }
    :resume => StepView { action: "resume" }
    :review => StepView { action: "review" }
  }
}
