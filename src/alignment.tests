import ./samples { Letter, characters_of }

// Shows each mark as its character if it's correct, and otherwise as x (wrong), _ (dropped) or +.
fn marked(sent: Str, typed: Str) -> Text {
  shown: List<Text> = align(sent.char_list(), typed.char_list()).map(mark => match mark {
    :correct(character) => "{character}"
    :wrong(_, _) => "x"
    :dropped(_) => "_"
    :extra(_) => "+"
  })

  shown.join("")
}

test marked {
  "", ""                => ""
  "PARIS", "PARIS"      => "PARIS"
  "PARIS", ""           => "_____"
  "", "E"               => "+"
  "PARIS", "ARIS"       => "_ARIS"
  "PARIS", "PARIH"      => "PARIx"
  "PARIS", "PAERIS"     => "PA+RIS"
  "PARIS", "PRIH"       => "P_RIx"
  "PARIS", "PARS5"      => "PAR_S+"
  "KMKMMKKMKM", "KMKM"  => "KMKM______"
  "KMRKMSRKSM", "KMKSM" => "KM_____KSM"
  "KM", "MK"            => "_M+"
  "KM", "RK"            => "+K_"
  "ПРИВЕТ", "ПРВЕТ"     => "ПР_ВЕТ"
}

fn stretches(marks: [Mark]) -> Int {
  marks.split_where(mark => mark is :correct(_)).count(stretch => not stretch.is_empty())
}

test "a run that's cut out of a line is marked as one stretch of dropped characters" (
  before: List<Letter>,
  run: List<Letter>,
  after: List<Letter>,
) {
  marks = align(characters_of(before + run + after), characters_of(before + after))
  expect marks.count(mark => mark is :dropped(_)) == run.size
  expect marks.count(mark => mark is :correct(_)) == before.size + after.size
  expect stretches(marks) == min(run.size, 1)
}

fn all_alignments(sent: [Char], typed: [Char]) -> List<List<Mark>> {
  if sent.is_empty() and typed.is_empty() { return [[]] }
  var starts = List<(Mark, Int, Int)>(), found = List<List<Mark>>()
  if sent.first() is some(a) { starts.push((:dropped(a), 1, 0)) }
  if typed.first() is some(b) { starts.push((:extra(b), 0, 1)) }
  if sent.first() is some(a) and typed.first() is some(b) {
    starts.push((if a == b { :correct(a) } else { :wrong(a, b) }, 1, 1))
  }

  for (mark, i, j) in starts {
    for rest in all_alignments(sent[i..], typed[j..]) { found.push([mark] + rest) }
  }

  found
}

fn badness(marks: [Mark]) -> (Int, Int, Int) {
  correct = marks.count(mark => mark is :correct(_))
  (marks.size - correct, -correct, stretches(marks))
}

type ShortLine = List<Letter> where it.size <= 5

test "no other alignment is better" (sent: ShortLine, typed: ShortLine) {
  marks = align(characters_of(sent), characters_of(typed))
  candidates = all_alignments(characters_of(sent), characters_of(typed))
  expect candidates.has(marks)
  expect candidates.all(other => badness(marks) <= badness(other))
}
