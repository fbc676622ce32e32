// What keeps going wrong for a learner, over several copies.
import ./attempt { Attempt }
import ./diagnosis { Confusion, Diagnosis }

// `heard` leaves out lost runs, which say nothing about the characters that were in them.
pub data Record { character: Char, heard: Int = 0, missed: Int = 0 }

// The lists have the worst first. Something that went wrong only once isn't in them.
pub data StickingPoints {
  weak_characters: List<Record>,
  confusions: List<(Confusion, Int)>,
  lost_runs: Int,
  lost_characters: Int,
}

pub fn find(recent: [Attempt]) -> StickingPoints {
  // Nothing in a lost run is counted against a character, and all else is.
  claim every (confusion, times) in result.confusions { times == times_made(recent, confusion) }
  claim every record in result.weak_characters {
    record.missed == times_missed(recent, record.character)
  }

  var records = Map<Char, Record>(), confusions = Map<Confusion, Int>()
  var lost_runs = 0, lost_characters = 0
  for done, copied in recent {
    invariant every it: Confusion {
      (confusions.get(it) else 0) == times_made(recent[..done], it)
    }

    invariant every it: Char { missed_in(records, it) == times_missed(recent[..done], it) }
    invariant is_by_character(records)

    found = copied.diagnosis()
    add_copy(edit records, copied.exercise.characters(), found)
    add_confusions(edit confusions, found.confusions)
    lost_runs += found.lost_runs.size
    lost_characters += found.lost()
  }

  weak = records.values().filter(record => record.is_weak())
  repeated =
    confusions.map((confusion, times) => (confusion, times)).filter(((_, times)) => times >= 2)
  StickingPoints {
    weak_characters: weak.sorted_by(record => -F64(record.missed) / F64(record.heard)),
    confusions: repeated.sorted_by(((_, times)) => -times),
    lost_runs,
    lost_characters,
  }
}

fn add_copy(edit records: Map<Char, Record>, sent: [Char], found: Diagnosis) {
  proved require is_by_character(records)
  claim is_by_character(records)
  claim every it: Char {
    missed_in(records, it)
      == missed_in(old records, it)
        + found.skipped.count(other => other == it)
        + found.confusions.count(other => other.sent == it)
  }

  for character in sent { record_of(edit records, character).heard += 1 }
  for run in found.lost_runs {
    for character in run.characters { record_of(edit records, character).heard -= 1 }
  }

  for character in found.skipped { record_of(edit records, character).missed += 1 }
  for confusion in found.confusions { record_of(edit records, confusion.sent).missed += 1 }
}

fn add_confusions(edit counts: Map<Confusion, Int>, made: [Confusion]) {
  claim every it: Confusion {
    (counts.get(it) else 0) == ((old counts).get(it) else 0) + made.count(other => other == it)
  }

  for confusion in made { counts.get_or_insert(confusion, 0) += 1 }
}

fn record_of(edit records: Map<Char, Record>, character: Char) -> edit Record {
  records.get_or_insert(character, Record { character })
}

// By itself, it would be below the pass mark.
fn Record.is_weak(self) -> Bool { @missed >= 2 and 10 * @missed > @heard }

spec fn times_made(copies: [Attempt], confusion: Confusion) -> Int {
  copies.sum(copied => diagnosis.confusions_of(copied.marks).count(other => other == confusion))
}

spec fn times_missed(copies: [Attempt], character: Char) -> Int {
  copies.sum(copied => diagnosis.times_missed(copied.marks, character))
}

spec fn missed_in(records: Map<Char, Record>, character: Char) -> Int {
  records.get(character)?.missed else 0
}

spec fn is_by_character(records: Map<Char, Record>) -> Bool {
  every character, record in records { record.character == character }
}
