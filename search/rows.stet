// The Viterbi recurrence, which reads one symbol at a time.

import ../model/moves { Move }
import ./scores { LogOdds, MoveScores, Scores, ThresholdScore }

// This is far below the score of any alignment, and leaves room to add a step to it.
const impossible = -(1 << 62)
const max_total = 1 << 61

// The best scores once part of a sequence has been read.
//
// `total` is the most that finished hits can gain, where each gains its score less the threshold.
// The lists add a hit that's under way. They're indexed by how many positions it has passed, and
// named for its last move. `matched[0]` stands for a hit that's about to begin.
pub type Row {
  pub readonly total: Int,
  matched: List<Int>,
  inserted: List<Int>,
  omitted: List<Int>,
}

// Returns the row before any symbol has been read.
pub fn Row.first<S: Key + Owned>(scores: Scores<S>, threshold: ThresholdScore) -> Row {
  blank = List.filled(scores.position_count() + 1, impossible)
  var row = Row { total: 0, matched: blank, inserted: blank, omitted: blank }
  row.begin_hits(0, threshold, scores.omitting)
  row
}

// Overwrites this row with the one that follows `previous` when the symbol is read.
pub fn Row.follow<S: Key + Owned>(
  edit self,
  previous: Row,
  symbol: S,
  scores: Scores<S>,
  threshold: ThresholdScore,
) {
  last = scores.position_count()
  previous.extend_hits(scores.matching, edit @matched[1..])
  previous.extend_hits(scores.inserting, edit @inserted[..last])
  @inserted[0] = impossible  // What comes before the first position is outside the hit.
  if scores.bonuses.get(symbol) is some(bonuses) {
    for bonus in bonuses { @matched[bonus.position + 1] += bonus.score }
  }

  @begin_hits(previous.total, threshold, scores.omitting)

  // If a hit ends here, the next may begin right after it.
  finished = max(@matched[last], @omitted[last])
  if finished > max_total {
    panic("the hits of one search can score at most 2^41 bits in all")
  }

  if finished > @total { @begin_hits(finished, threshold, scores.omitting) }
}

// Returns the last move of the best hit that ends in this row.
pub fn Row.finishing_move(self) -> Move {
  last = @matched.size - 1
  if @matched[last] >= @omitted[last] { :matched } else { :omitted }
}

// Returns the move that leads best to the one that `next` scores. A tie goes to a match first, and
// then to an insertion.
pub fn Row.move_before(self, next: MoveScores, position: Size) -> Move {
  by_match = @matched[position] + next.after_match[position]
  by_insertion = @inserted[position] + next.after_insertion[position]
  by_omission = @omitted[position] + next.after_omission[position]
  if by_match >= max(by_insertion, by_omission) { return :matched }
  if by_insertion >= by_omission { :inserted } else { :omitted }
}

// Writes the best score for making one kind of move at each position.
simd fn Row.extend_hits(self, move: MoveScores, edit best: [Int]) {
  size = best.size
  (matched, inserted, omitted) = (@matched[..size], @inserted[..size], @omitted[..size])
  after_match = move.after_match[..size]
  after_insertion = move.after_insertion[..size]
  after_omission = move.after_omission[..size]
  for i in 0..size {
    after_symbol = max(plus(matched[i], after_match[i]), plus(inserted[i], after_insertion[i]))
    best[i] = max(after_symbol, plus(omitted[i], after_omission[i]))
  }
}

// Lets a hit begin in this row, and works out the omissions, which read no symbol.
fn Row.begin_hits(edit self, total: Int, threshold: ThresholdScore, omitting: MoveScores) {
  @total = total
  @matched[0] = total - threshold

  var best = impossible
  for i, after_omission in omitting.after_omission {
    after_match = plus(@matched[i], omitting.after_match[i])
    after_insertion = plus(@inserted[i], omitting.after_insertion[i])
    best = max(max(after_match, after_insertion), plus(best, after_omission))
    @omitted[i + 1] = best
  }
}

// A test for overflow would slow the inner loops, and the limits on scores rule it out.
inline fn plus(score: Int, step: LogOdds) -> Int { score +% step }
