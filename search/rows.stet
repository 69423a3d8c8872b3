// The Viterbi recurrence, which reads one symbol at a time.

import ../model/moves { Move }
import ./scores { MoveScores, Scores }

const impossible = -F64.infinity()

// The best scores once part of a sequence has been read.
//
// `total` is the most that finished hits can gain, where each gains its score less the threshold.
// The lists add a hit that's under way. They're indexed by how many positions it has passed, and
// named for its last move. `matched[0]` stands for a hit that's about to begin.
pub type Row {
  pub readonly total: F64,
  matched: List<F64>,
  inserted: List<F64>,
  omitted: List<F64>,
}

// Returns the row before any symbol has been read.
pub fn Row.first<S: Key + Owned>(scores: Scores<S>, threshold: F64) -> Row {
  blank = List.filled(scores.position_count() + 1, impossible)
  var row = Row { total: 0.0, matched: blank, inserted: blank, omitted: blank }
  row.begin_hits(0.0, threshold, scores.omitting)
  row
}

// Overwrites this row with the one that follows `previous` when the symbol is read.
pub fn Row.follow<S: Key + Owned>(
  edit self,
  previous: Row,
  symbol: S,
  scores: Scores<S>,
  threshold: F64,
) {
  last = scores.position_count()
  previous.extend_hits(scores.matching, edit @matched[1..])
  previous.extend_hits(scores.inserting, edit @inserted[..last])
  if scores.bonuses.get(symbol) is some(bonuses) {
    for bonus in bonuses { @matched[bonus.position + 1] += bonus.score }
  }

  @begin_hits(previous.total, threshold, scores.omitting)

  // If a hit ends here, the next may begin right after it.
  finished = larger(@matched[last], @omitted[last])
  if finished > @total { @begin_hits(finished, threshold, scores.omitting) }
}

// Returns the last move of the best hit that ends in this row.
pub fn Row.finishing_move(self) -> Move {
  last = @matched.size - 1
  if @matched[last] >= @omitted[last] { :matched } else { :omitted }
}

// Returns the move that leads best to the one that `next` scores. A tie goes to a match first, and
// then to an insertion.
pub fn Row.move_before(self, next: MoveScores, position: Size) -> Move {
  by_match = @matched[position] + next.after_match[position]
  by_insertion = @inserted[position] + next.after_insertion[position]
  by_omission = @omitted[position] + next.after_omission[position]
  if by_match >= larger(by_insertion, by_omission) { return :matched }
  if by_insertion >= by_omission { :inserted } else { :omitted }
}

// Writes the best score for making one kind of move at each position.
simd fn Row.extend_hits(self, move: MoveScores, edit best: [F64]) {
  size = best.size
  (matched, inserted, omitted) = (@matched[..size], @inserted[..size], @omitted[..size])
  after_match = move.after_match[..size]
  after_insertion = move.after_insertion[..size]
  after_omission = move.after_omission[..size]
  for i in 0..size {
    after_symbol = larger(matched[i] + after_match[i], inserted[i] + after_insertion[i])
    best[i] = larger(after_symbol, omitted[i] + after_omission[i])
  }
}

// Lets a hit begin in this row, and works out the omissions, which read no symbol.
fn Row.begin_hits(edit self, total: F64, threshold: F64, omitting: MoveScores) {
  @total = total
  @matched[0] = total - threshold

  var best = impossible
  for i, after_omission in omitting.after_omission {
    after_match = @matched[i] + omitting.after_match[i]
    after_insertion = @inserted[i] + omitting.after_insertion[i]
    best = larger(larger(after_match, after_insertion), best + after_omission)
    @omitted[i + 1] = best
  }
}

// Unlike `max`, this ignores NaN, which no score is, and so it takes one instruction.
fn larger(a: F64, b: F64) -> F64 {
  if a > b { a } else { b }
}
