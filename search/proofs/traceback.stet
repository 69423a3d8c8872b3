// Lemmas about following a trellis back.

part of traceback

// A hit can be under way in this cell, since the positions that are left could make up its score.
spec fn is_in_reach(score: Int, position: Int, count: Int) -> Bool {
  score >= (position - count) * max_step
}

// A cell that's in reach holds the best way to it from the cell before.
proof fn step_back<S: Key + Owned>(
  all: [Row],
  scores: Scores<S>,
  sequence: [S],
  threshold: ThresholdScore,
  at: Int,
  position: Int,
  move: Move,
) {
  spec count = scores.position_count()
  spec earlier = at - Int(move != :omitted)
  spec passed = position - Int(move != :inserted)

  require are_rows(all, scores, sequence, threshold)
  require 0 <= at <= sequence.size and 0 < position <= count
  require is_in_reach(all[at].at(position, move), position, count)

  claim earlier >= 0 and passed < count
  claim all[at].at(position, move)
    == all[earlier].best_way(scores.of(move), passed)
      + if move == :matched { scores.bonus(sequence[earlier], passed) } else { 0 }

  prove all[at].is_settled(scores, threshold)
  if at > 0 {
    prove all[at].follows(all[at - 1], sequence[at - 1], scores, threshold)
  }
}

proof fn totals_rise<S: Key + Owned>(
  all: [Row],
  scores: Scores<S>,
  sequence: [S],
  threshold: Int,
  from: Int,
  to: Int,
) {
  require are_rows(all, scores, sequence, threshold) and 0 <= from <= to <= sequence.size
  claim all[from].total <= all[to].total
  decreases to

  if from < to {
    totals_rise(all, scores, sequence, threshold, from, to - 1)
    prove all[to].follows(all[to - 1], sequence[to - 1], scores, threshold)
  }
}
