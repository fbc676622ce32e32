// Lines up a typed copy with the characters that were sent.
import ./spelling { placeholder }

pub type Mark = correct(Char) | wrong(sent: Char, typed: Char) | dropped(Char) | extra(Char)

pub fn Mark.sent(self) -> Char? {
  match self {
    :correct(sent) | :wrong(sent, _) | :dropped(sent) => sent
    :extra(_) => none
  }
}

pub fn Mark.typed(self) -> Char? {
  match self {
    :correct(typed) | :wrong(_, typed) | :extra(typed) => typed
    :dropped(_) => none
  }
}

// A sent character is skipped if it's dropped, which is to be left out, or if it's typed as `*`.
pub fn Mark.is_skipped(self) -> Bool {
  self is :dropped(_) or (self is :wrong(_, typed) and typed == placeholder)
}

// It's missed if it's skipped, or if another character is typed for it.
pub fn Mark.is_missed(self) -> Bool { self is :dropped(_) | :wrong(_, _) }

// Returns the marks that account for the copy with the fewest mistakes. Of several such, it takes
// the one with the most correct characters, and then the one whose mistakes are in the fewest
// stretches, so that a lost run isn't scattered over the line by chance matches.
pub fn align(sent: [Char], typed: [Char]) -> List<Mark> {
  claim accounts_for(result, sent, typed)
  claim mistakes_in(result) == distance(sent, typed, 0, 0)
  claim every mark in result {
    if mark is :wrong(a, b) { a != b }
  }

  // However many characters are left out, each is one mistake, and all that was typed is correct.
  claim if differs_only_by_drops(sent, typed, 0, 0) {
    mistakes_in(result) == sent.size - typed.size
      and result.count(mark => mark is :correct(_)) == typed.size
      and every mark in result { mark is :correct(_) | :dropped(_) }
  }

  proof drops_cost_one_each(sent, typed, 0, 0)
  grid = Grid { sent, typed, fewest: fewest_mistakes_table(sent, typed) }
  ties = grid.tie_table()
  var marks = List<Mark>(), i: Size = 0, j: Size = 0
  while i < sent.size or j < typed.size {
    invariant i <= sent.size and j <= typed.size and accounts_for(marks, sent[..i], typed[..j])
    invariant mistakes_in(marks) + distance(sent, typed, i, j) == distance(sent, typed, 0, 0)
    invariant mistakes_in(marks) >= i - j
    invariant if mistakes_in(marks) == i - j {
      marks.count(mark => mark is :correct(_)) == j
        and every mark in marks { mark is :correct(_) | :dropped(_) }
    }

    is_in_stretch = marks.last() is some(last) and last is not :correct(_)
    (move, _) = grid.best_move(ties, i, j, is_in_stretch)
    marks.push(match move {
      :both => if sent[i] == typed[j] { :correct(sent[i]) } else { :wrong(sent[i], typed[j]) }
      :sent_only => :dropped(sent[i])
      :typed_only => :extra(typed[j])
    })

    i += move.sent_used
    j += move.typed_used
  }

  marks
}

// What the next mark uses up. Where all else is equal, an earlier row is chosen.
table Move   | sent_used: Size | typed_used: Size {
  both       | 1               | 1
  sent_only  | 1               | 0
  typed_only | 0               | 1
}

spec fn holds_distances(row: [Int], sent: [Char], typed: [Char], i: Int, from: Int) -> Bool {
  0 <= i <= sent.size
    and 0 <= from
    and row.size == typed.size + 1
    and every j in from..typed.size + 1 { row[j] == distance(sent, typed, i, j) }
}

// Entry [i][j] is the fewest mistakes that turn sent[i..] into typed[j..].
fn fewest_mistakes_table(sent: [Char], typed: [Char]) -> List<List<Int>> {
  claim result.size == sent.size + 1
  claim every i in 0..sent.size + 1 { holds_distances(result[i], sent, typed, i, 0) }

  var rows = List.filled(sent.size + 1, List<Int>())
  for i in reverse 0..sent.size + 1 {
    var row = List.filled(typed.size + 1, 0)
    for j in reverse 0..typed.size + 1 {
      row[j] = if i == sent.size or j == typed.size {
        (sent.size - i) + (typed.size - j)
      } else {
        paired = rows[i + 1][j + 1] + if sent[i] == typed[j] { 0 } else { 1 }
        min(paired, 1 + min(rows[i + 1][j], row[j + 1]))
      }
    }

    rows[i] = row
  }

  rows
}

type Grid { sent: [Char], typed: [Char], fewest: List<List<Int>> }

// Decides between alignments that have equally few mistakes. Less is better. With the mistakes
// fixed, fewer wrong characters means more correct ones.
data TieBreak is Ordered { wrong: Int = 0, stretches: Int = 0 }

// The best TieBreak for the rest of the line, which depends on whether the last mark was a mistake.
data Ties { after_correct: TieBreak = TieBreak {}, in_stretch: TieBreak = TieBreak {} }

fn Grid.tie_table(self) -> List<List<Ties>> {
  var ties = List.filled(@sent.size + 1, List.filled(@typed.size + 1, Ties {}))
  for i in reverse 0..@sent.size + 1 {
    for j in reverse 0..@typed.size + 1 {
      if i == @sent.size and j == @typed.size { continue }
      ties[i][j] = Ties {
        after_correct: @best_move(ties, i, j, is_in_stretch: false).1,
        in_stretch: @best_move(ties, i, j, is_in_stretch: true).1,
      }
    }
  }

  ties
}

// Of the moves that keep the mistakes at their fewest, returns the one that wins the tie.
fn Grid.best_move(
  self,
  ties: [List<Ties>],
  i: Size,
  j: Size,
  is_in_stretch: Bool,
) -> (Move, TieBreak) {
  claim @keeps_fewest(result.0, i, j)

  var best: (Move, TieBreak)? = none
  for move in Move.all {
    if not @keeps_fewest(move, i, j) { continue }
    rest = ties[i + move.sent_used][j + move.typed_used]
    score = if @is_correct(move, i, j) {
      rest.after_correct
    } else {
      TieBreak {
        wrong: rest.in_stretch.wrong + if move is :both { 1 } else { 0 },
        stretches: rest.in_stretch.stretches + if is_in_stretch { 0 } else { 1 },
      }
    }

    if best is some((_, lowest)) and lowest <= score { continue }
    best = (move, score)
  }

  best else panic("each entry of the table came from some move")
}

fn Grid.keeps_fewest(self, move: Move, i: Size, j: Size) -> Bool {
  (next_i, next_j) = (i + move.sent_used, j + move.typed_used)
  if next_i > @sent.size or next_j > @typed.size { return false }
  @fewest[i][j] == @fewest[next_i][next_j] + if @is_correct(move, i, j) { 0 } else { 1 }
}

fn Grid.is_correct(self, move: Move, i: Size, j: Size) -> Bool {
  move is :both and @sent[i] == @typed[j]
}

pub spec fn mistakes_in(marks: [Mark]) -> Int { marks.count(mark => mark is not :correct(_)) }

// The marks read back as both lines: none of either is left out, made up or moved.
pub spec fn accounts_for(marks: [Mark], sent: [Char], typed: [Char]) -> Bool {
  marks.filter_map(mark => mark.sent()) == sent and marks.filter_map(mark => mark.typed()) == typed
}

// The edit distance between sent[i..] and typed[j..].
pub spec fn distance(sent: [Char], typed: [Char], i: Int, j: Int) -> Int {
  decreases (sent.size - i) + (typed.size - j)
  require 0 <= i <= sent.size and 0 <= j <= typed.size
  claim 0 <= result <= (sent.size - i) + (typed.size - j)
  claim result >= (sent.size - i) - (typed.size - j)

  if i == sent.size or j == typed.size { return (sent.size - i) + (typed.size - j) }
  paired = distance(sent, typed, i + 1, j + 1) + if sent[i] == typed[j] { 0 } else { 1 }
  min(paired, 1 + min(distance(sent, typed, i + 1, j), distance(sent, typed, i, j + 1)))
}

// Whether typed[j..] is sent[i..] with some characters left out, and nothing else wrong.
pub spec fn differs_only_by_drops(sent: [Char], typed: [Char], i: Int, j: Int) -> Bool {
  decreases sent.size - i
  require 0 <= i <= sent.size and 0 <= j <= typed.size

  if j == typed.size { return true }
  if i == sent.size { return false }
  (sent[i] == typed[j] and differs_only_by_drops(sent, typed, i + 1, j + 1))
    or differs_only_by_drops(sent, typed, i + 1, j)
}

proof fn drops_cost_one_each(sent: [Char], typed: [Char], i: Int, j: Int) {
  decreases sent.size - i
  require 0 <= i <= sent.size and 0 <= j <= typed.size
  claim if differs_only_by_drops(sent, typed, i, j) {
    distance(sent, typed, i, j) == (sent.size - i) - (typed.size - j)
  }

  if i < sent.size and j < typed.size {
    drops_cost_one_each(sent, typed, i + 1, j + 1)
    drops_cost_one_each(sent, typed, i + 1, j)
  }
}

pub proof fn drops_add_nothing(sent: [Char], typed: [Char], i: Int, j: Int) {
  decreases sent.size - i
  require 0 <= i <= sent.size and 0 <= j <= typed.size
  claim if differs_only_by_drops(sent, typed, i, j) {
    every k in j..typed.size { sent.has(typed[k]) }
  }

  if i < sent.size and j < typed.size {
    drops_add_nothing(sent, typed, i + 1, j + 1)
    drops_add_nothing(sent, typed, i + 1, j)
  }
}

// Leaving out the one character at `gap` is such a difference.
pub proof fn one_gap_is_a_drop(sent: [Char], typed: [Char], gap: Int, j: Int) {
  decreases typed.size - j
  require 0 <= gap < sent.size and typed == sent[..gap] + sent[gap + 1..] and 0 <= j <= typed.size
  claim if j <= gap { differs_only_by_drops(sent, typed, j, j) }
  claim if j >= gap { differs_only_by_drops(sent, typed, j + 1, j) }

  if j < typed.size { one_gap_is_a_drop(sent, typed, gap, j + 1) }
}
