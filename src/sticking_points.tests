import ./samples { copy_short_by, copy_with, perfect_copy }

test "weak characters and repeated confusions are listed, worst first" {
  found = find([
    copy_with([("K", "R", 2), ("S", "H", 3), ("M", "O", 1)]),
    copy_with([("S", "", 2), ("K", "R", 2)]),
  ])
  expect found.weak_characters == [
    Record { character: 'S', heard: 20, missed: 5 },
    Record { character: 'K', heard: 20, missed: 4 },
  ]
  expect found.confusions
    == [(Confusion { sent: 'K', typed: 'R' }, 4), (Confusion { sent: 'S', typed: 'H' }, 3)]
}

test "a character stops being weak once nine in ten are right" {
  twice = copy_with([("S", "H", 2)])
  expect find([twice]).weak_characters.size == 1
  expect find([twice, perfect_copy()]).weak_characters.is_empty()
}

test "falling behind makes no character weak" {
  found = find([copy_short_by(20), copy_short_by(50)])
  expect found
    == StickingPoints { weak_characters: [], confusions: [], lost_runs: 2, lost_characters: 70 }
}

test "lost runs don't hide a weak character" {
  found = find([copy_with([("S", "H", 2)]), copy_short_by(50)])
  expect found.weak_characters == [Record { character: 'S', heard: 10, missed: 2 }]
}
