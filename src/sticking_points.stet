// What keeps going wrong for a learner, over several copies.
import ./attempt { Attempt }
import ./diagnosis { Confusion }

// `heard` leaves out lost runs, which say nothing about the characters that were in them.
pub data Record { character: Char, heard: Int = 0, missed: Int = 0 }

// The lists have the worst first. Something that went wrong only once isn't in them.
pub data StickingPoints {
  weak_characters: List<Record>,
  confusions: List<(Confusion, Int)>,
  lost_runs: Int,
  lost_characters: Int,
}

pub fn find(recent: [Attempt]) -> StickingPoints {
  var records = Map<Char, Record>(), confusions = Map<Confusion, Int>()
  var lost_runs = 0, lost_characters = 0
  for copied in recent {
    found = copied.diagnosis()
    for character in copied.exercise.characters() { record_of(edit records, character).heard += 1 }
    for run in found.lost_runs {
      for character in run.characters { record_of(edit records, character).heard -= 1 }
    }

    for character in found.dropped { record_of(edit records, character).missed += 1 }
    for confusion in found.confusions {
      record_of(edit records, confusion.sent).missed += 1
      confusions.increment(confusion)
    }

    lost_runs += found.lost_runs.size
    lost_characters += found.lost()
  }

  weak = records.values().filter(record => record.is_weak())
  repeated =
    confusions.map((confusion, times) => (confusion, times)).filter(((_, times)) => times >= 2)
  StickingPoints {
    weak_characters: weak.sorted_by(record => -F64(record.missed) / F64(record.heard)),
    confusions: repeated.sorted_by(((_, times)) => -times),
    lost_runs,
    lost_characters,
  }
}

fn record_of(edit records: Map<Char, Record>, character: Char) -> edit Record {
  records.get_or_insert(character, Record { character })
}

// By itself, it would be below the pass mark.
fn Record.is_weak(self) -> Bool { @missed >= 2 and 10 * @missed > @heard }
