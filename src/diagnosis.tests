fn diagnosed(sent: Str, typed: Str) -> Diagnosis {
  diagnose(alignment.align(sent.char_list(), typed.char_list()))
}

fn run(at: Size, text: Str) -> LostRun {
  LostRun { at, characters: text.char_list(), mistakes: text.size }
}

const s_as_h = Confusion { sent: 'S', typed: 'H' }

test "a wrong character is a confusion, and a single skip or addition is just that" {
  expect diagnosed("PARIS", "PARIS") == Diagnosis {}
  expect diagnosed("PARIS", "PARIH") == Diagnosis { confusions: [s_as_h] }
  expect diagnosed("ASSSA", "AHHHA") == Diagnosis { confusions: [s_as_h, s_as_h, s_as_h] }
  expect diagnosed("PARIS", "PRIS") == Diagnosis { skipped: ['A'] }
  expect diagnosed("PARIS", "P*RIS") == Diagnosis { skipped: ['A'] }
  expect diagnosed("PARIS", "PAREIS") == Diagnosis { extra: ['E'] }
}

test "two or more skipped characters in a row are a lost run" {
  expect diagnosed("PARIS", "PIS") == Diagnosis { lost_runs: [run(1, "AR")] }
  expect diagnosed("PARIS", "P**IS") == Diagnosis { lost_runs: [run(1, "AR")] }
  expect diagnosed("PARIS", "") == Diagnosis { lost_runs: [run(0, "PARIS")] }
}

test "skips of one and the same character are single skips, however many are in a row" {
  expect diagnosed("HAJJIS", each("HAIS", "HA**IS", "HA*IS")) == Diagnosis { skipped: ['J', 'J'] }
  expect diagnosed("JJAJIS", "AIS") == Diagnosis { skipped: ['J', 'J', 'J'] }
  expect diagnosed("JJHAKK", "HA") == Diagnosis { skipped: ['J', 'J', 'K', 'K'] }
}

test "with any other mistake in their stretch, they're a lost run" {
  expect diagnosed("HAJJIS", "HAS") == Diagnosis { lost_runs: [run(2, "JJI")] }
  expect diagnosed("HAJJIS", "HA*XIS") == Diagnosis { lost_runs: [run(2, "JJ")] }
  expect diagnosed("HAJJIS", "HA***IS") == Diagnosis { lost_runs: [run(2, "JJ")], extra: ['*'] }
  expect diagnosed("HAJJIS", "HAI")
    == Diagnosis { lost_runs: [LostRun { ..run(2, "JJIS"), mistakes: 3 }] }
}

test "in a copy that has a lost run, they're a lost run too, wherever it is" {
  expect diagnosed("HAJJISONE", each("HAISE", "HA**IS**E"))
    == Diagnosis { lost_runs: [run(2, "JJ"), run(6, "ON")] }
  expect diagnosed("ONHAJJ", "HA") == Diagnosis { lost_runs: [run(0, "ON"), run(4, "JJ")] }

  // Like any other, it takes in the mistakes beside it. Skips that aren't in a row stay single.
  expect diagnosed("JJAJISON", "**A*IS")
    == Diagnosis { lost_runs: [LostRun { ..run(0, "JJAJ"), mistakes: 3 }, run(6, "ON")] }
  expect diagnosed("JAJISON", "AIS") == Diagnosis { lost_runs: [run(5, "ON")], skipped: ['J', 'J'] }
}

test "other mistakes elsewhere in the copy don't make them a lost run" {
  expect diagnosed("JJHASONEMT", "HAHONMTT")
    == Diagnosis { confusions: [s_as_h], skipped: ['J', 'J', 'E'], extra: ['T'] }
}

test "a guess in the middle of a lost run isn't a confusion" {
  expect diagnosed("PARISLONDON", "PAXNDON") == Diagnosis { lost_runs: [run(2, "RISLO")] }
}

test "a guess that's right by chance doesn't end a lost run" {
  // CDEFGH went by, and the learner got down one of them, or guessed it.
  typed = each("ABXDIJ", "ABGXIJ", "ABDIJ", "ABXDYFIJ", "AB**E*GXIJ")
  found = diagnosed("ABCDEFGHIJ", typed)
  expect found.confusions.is_empty() and found.skipped.is_empty() and found.lost_runs.size == 1
}

test "a correct character in a lost run is no mistake, and two in a row end the run" {
  expect diagnosed("ABCDEFGHIJ", "ABXDIJ")
    == Diagnosis { lost_runs: [LostRun { ..run(2, "CDEFGH"), mistakes: 5 }] }
  expect diagnosed("PSRISLON", "PHRION")
    == Diagnosis { confusions: [s_as_h], lost_runs: [run(4, "SL")] }
}

test "mistakes with a correct character between them don't make a lost run" {
  expect diagnosed("PARIS", "PRS") == Diagnosis { skipped: ['A', 'I'] }
  expect diagnosed("PARIS", "PAIH") == Diagnosis { confusions: [s_as_h], skipped: ['R'] }
}

test "confusions and lost runs in one line are told apart" {
  expect diagnosed("SUNDAYMORNINGS", "HUNMOERNIGH") == Diagnosis {
    confusions: [s_as_h, s_as_h],
    lost_runs: [run(3, "DAY")],
    skipped: ['N'],
    extra: ['E'],
  }
}

test "of two characters typed for one, the first is the confusion" {
  expect diagnosed("PARIS", "PARIHE") == Diagnosis { confusions: [s_as_h], extra: ['E'] }
}

test "nothing beside a dropped character is a confusion" (before: List<Mark>, after: List<Mark>) {
  // A character that's nowhere else in the line, so any confusion of it comes from this mark.
  var number: u32 = 0x100
  while (before + after).any(mark => mark.sent() == Char.of(number)) { number += 1 }
  unique_sent = Char.of(number) else panic("the line is short")
  beside: Mark = :wrong(unique_sent, 'X')
  middle: List<Mark> = each([beside, :dropped('K')], [:dropped('K'), beside])
  confusions = diagnose(before + middle + after).confusions
  expect not confusions.has(Confusion { sent: unique_sent, typed: 'X' })
}

test "a lost run says where it was in the line" (marks: List<Mark>) {
  sent = marks.filter_map(mark => mark.sent())
  for lost in diagnose(marks).lost_runs {
    expect lost.characters.size >= 2
    expect sent[lost.at..lost.at + lost.characters.size] == lost.characters
  }
}
