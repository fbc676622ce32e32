// Lines up a typed copy with the characters that were sent.

pub type Mark = correct(Char) | wrong(sent: Char, typed: Char) | dropped(Char) | extra(Char)

pub fn Mark.sent(self) -> Char? {
  match self {
    :correct(sent) | :wrong(sent, _) | :dropped(sent) => sent
    :extra(_) => none
  }
}

pub fn Mark.typed(self) -> Char? {
  match self {
    :correct(typed) | :wrong(_, typed) | :extra(typed) => typed
    :dropped(_) => none
  }
}

// Returns the marks that account for the copy with the fewest mistakes. Of several such, it takes
// the one with the most correct characters, and then the one whose mistakes are in the fewest
// stretches, so that a lost run isn't scattered over the line by chance matches.
pub fn align(sent: [Char], typed: [Char]) -> List<Mark> {
  grid = Grid { sent, typed, fewest: fewest_mistakes_table(sent, typed) }
  ties = grid.tie_table()
  var marks = List<Mark>(), i: Size = 0, j: Size = 0
  while i < sent.size or j < typed.size {
    is_in_stretch = marks.last() is some(last) and last is not :correct(_)
    (move, _) = grid.best_move(ties, i, j, is_in_stretch)
    marks.push(match move {
      :both => if sent[i] == typed[j] { :correct(sent[i]) } else { :wrong(sent[i], typed[j]) }
      :sent_only => :dropped(sent[i])
      :typed_only => :extra(typed[j])
    })

    i += move.sent_used
    j += move.typed_used
  }

  marks
}

// What the next mark uses up. Where all else is equal, an earlier row is chosen.
table Move   | sent_used: Size | typed_used: Size {
  both       | 1               | 1
  sent_only  | 1               | 0
  typed_only | 0               | 1
}

// Entry [i][j] is the fewest mistakes that turn sent[i..] into typed[j..].
fn fewest_mistakes_table(sent: [Char], typed: [Char]) -> List<List<Int>> {
  var rows = List.filled(sent.size + 1, List.filled(typed.size + 1, 0))
  for i in reverse 0..sent.size + 1 {
    for j in reverse 0..typed.size + 1 {
      rows[i][j] = if i == sent.size or j == typed.size {
        (sent.size - i) + (typed.size - j)
      } else {
        paired = rows[i + 1][j + 1] + if sent[i] == typed[j] { 0 } else { 1 }
        min(paired, 1 + min(rows[i + 1][j], rows[i][j + 1]))
      }
    }
  }

  rows
}

type Grid { sent: [Char], typed: [Char], fewest: List<List<Int>> }

// Decides between alignments that have equally few mistakes. Less is better. With the mistakes
// fixed, fewer wrong characters means more correct ones.
data TieBreak is Ordered { wrong: Int = 0, stretches: Int = 0 }

// The best TieBreak for the rest of the line, which depends on whether the last mark was a mistake.
data Ties { after_correct: TieBreak = TieBreak {}, in_stretch: TieBreak = TieBreak {} }

fn Grid.tie_table(self) -> List<List<Ties>> {
  var ties = List.filled(@sent.size + 1, List.filled(@typed.size + 1, Ties {}))
  for i in reverse 0..@sent.size + 1 {
    for j in reverse 0..@typed.size + 1 {
      if i == @sent.size and j == @typed.size { continue }
      ties[i][j] = Ties {
        after_correct: @best_move(ties, i, j, is_in_stretch: false).1,
        in_stretch: @best_move(ties, i, j, is_in_stretch: true).1,
      }
    }
  }

  ties
}

// Of the moves that keep the mistakes at their fewest, returns the one that wins the tie.
fn Grid.best_move(
  self,
  ties: [List<Ties>],
  i: Size,
  j: Size,
  is_in_stretch: Bool,
) -> (Move, TieBreak) {
  var best: (Move, TieBreak)? = none
  for move in Move.all {
    if not @keeps_fewest(move, i, j) { continue }
    rest = ties[i + move.sent_used][j + move.typed_used]
    score = if @is_correct(move, i, j) {
      rest.after_correct
    } else {
      TieBreak {
        wrong: rest.in_stretch.wrong + if move is :both { 1 } else { 0 },
        stretches: rest.in_stretch.stretches + if is_in_stretch { 0 } else { 1 },
      }
    }

    if best is some((_, lowest)) and lowest <= score { continue }
    best = (move, score)
  }

  best else panic("each entry of the table came from some move")
}

fn Grid.keeps_fewest(self, move: Move, i: Size, j: Size) -> Bool {
  (next_i, next_j) = (i + move.sent_used, j + move.typed_used)
  if next_i > @sent.size or next_j > @typed.size { return false }
  @fewest[i][j] == @fewest[next_i][next_j] + if @is_correct(move, i, j) { 0 } else { 1 }
}

fn Grid.is_correct(self, move: Move, i: Size, j: Size) -> Bool {
  move is :both and @sent[i] == @typed[j]
}
