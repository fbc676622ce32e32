import ./samples { FirstLetter, copy_short_by, copy_with, hearings_of, perfect_copy, tally }

fn marked_as(take marks: List<Mark>) -> Attempt { Attempt { ..perfect_copy(), marks } }

test "a character is missed if it's left out, typed as `*` or confused, and is shaky at five" {
  typed = each("", "*", "X")
  (four, five) =
    (hearings_of([copy_with([("S", typed, 4)])]), hearings_of([copy_with([("S", typed, 5)])]))
  expect tally(four, 'S') == (10, 4) and not four.is_shaky('S')
  expect tally(five, 'S') == (10, 5) and five.is_shaky('S')
  expect tally(five, 'K') == (10, 0) and tally(five, 'X') == (0, 0)
}

test "only the last twenty hearings count, in the order sent" {
  (missed_early, half_a_line) = (copy_with([("S", "", 6)]), copy_short_by(25))
  expect tally(hearings_of([missed_early, perfect_copy()]), 'S') == (20, 6)
  expect tally(hearings_of([missed_early, perfect_copy(), half_a_line]), 'S') == (20, 1)
}

test "nothing in a lost run is a hearing, even if it's correct" {
  expect hearings_of([copy_short_by(50)]) == Hearings {}
  hearings =
    hearings_of([marked_as(alignment.align("ABCDEFGHIJ".char_list(), "ABXDIJ".char_list()))])
  expect "ABCDEFGHIJ".char_list().map(it => hearings.heard(it)) == [1, 1, 0, 0, 0, 0, 0, 0, 1, 1]
}

test "the shakiest has the most misses, and on a tie it's the one introduced first" {
  hearings = hearings_of([
    copy_with([("K", "", 5)]),
    copy_with([("M", "X", 5), ("R", "X", 4), ("S", "X", 6)]),
  ])
  expect hearings.shaky("KMRSH".char_list()) == ['S', 'K', 'M']
  expect hearings.shaky("HSRMK".char_list()) == ['S', 'M', 'K']
}

test "in a failed copy with an extra character, only what was shaky before it loses its correct marks" {
  // Each has ten of every character, so the second fails, and makes R shaky.
  earlier = copy_with([("K", "X", 5), ("M", "X", 4)])
  doubtful = marked_as(copy_with([("K", "X", 2), ("R", "X", 5)]).marks + [:extra(each('Z', '*'))])
  hearings = hearings_of([earlier, doubtful])
  expect "KMR".char_list().map(it => tally(hearings, it)) == [(12, 7), (20, 4), (20, 5)]
  expect tally(Hearings.of_old_copies([earlier, doubtful]), 'K') == (20, 7)
}

test "an old enrolment's lost runs aren't recounted by later rules" {
  copies = [marked_as(alignment.align("KKMMKM".char_list(), "**MM**".char_list()))]
  expect tally(Hearings.of_old_copies(copies), 'K') == (2, 2)
  expect tally(hearings_of(copies), 'K') == (0, 0)
}

type Catch = right | left_out | starred | guessed | with_an_extra

// The model goes by where the lost runs are said to be, and forgets nothing.
test "the hearings agree with a list of all that was sent" (
  copies: List<List<(FirstLetter, Catch)>>,
) {
  var hearings = Hearings {}, history = List<Mark>()
  for _ in 0..3 {
    for steps in copies {
      marks = steps.flat_map(((letter, how)) => marks_for(letter.character, how))
      hearings.add_copy(marked_as(marks))
      sent = marks.filter(it => it is not :extra(_))
      is_failed = 10 * marks.count(it => it is not :correct(_)) > sent.size
      doubted = "KM".char_list().filter(character => {
        latest = latest_of(history, character)
        is_failed and sent.size < marks.size and latest.count(it => it is not :correct(_)) >= 5
      })

      runs = diagnosis.diagnose(marks).lost_runs
      for at, mark in sent {
        if mark is :correct(character) and doubted.has(character) { continue }
        if not runs.any(run => run.at <= at < run.at + run.characters.size) { history.push(mark) }
      }

      for character in "KM".chars {
        latest = latest_of(history, character)
        expect tally(hearings, character)
          == (latest.size, latest.count(it => it is not :correct(_)))
      }
    }
  }
}

fn latest_of(history: [Mark], character: Char) -> List<Mark> {
  own = history.filter(it => it.sent() == character)
  copy own.last_items(20)
}

fn marks_for(sent: Char, how: Catch) -> List<Mark> {
  match how {
    :right => [:correct(sent)]
    :left_out => [:dropped(sent)]
    :starred => [:wrong(sent, '*')]
    :guessed => [:wrong(sent, 'X')]
    :with_an_extra => [:correct(sent), :extra('K')]
  }
}
