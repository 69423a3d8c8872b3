// Lemmas about following a trellis back.

part of traceback

// A hit can be under way in this cell, since the positions that are left could make up its score.
spec fn is_in_reach(score: Int, position: Int, count: Int) -> Bool {
  score >= (position - count) * max_step
}

// A cell that's in reach holds the best way to it from the cell before.
proof fn step_back<S: Key + Owned>(
  all: [Row],
  scores: Scores<S>,
  sequence: [S],
  threshold: ThresholdScore,
  at: Int,
  position: Int,
  move: Move,
) {
  spec count = scores.position_count()
  spec earlier = at - Int(move != :omitted)
  spec passed = position - Int(move != :inserted)

  require are_rows(all, scores, sequence, threshold)
  require 0 <= at <= sequence.size and 0 < position <= count
  require is_in_reach(all[at].at(position, move), position, count)

  claim earlier >= 0 and passed < count
  claim all[at].at(position, move)
    == all[earlier].best_way(scores.of(move), passed)
      + if move == :matched { scores.bonus(sequence[earlier], passed) } else { 0 }
}

// A later row's total is never lower.
proof fn totals_rise<S: Key + Owned>(
  all: [Row],
  scores: Scores<S>,
  sequence: [S],
  threshold: Int,
  from: Int,
  to: Int,
) {
  require are_rows(all, scores, sequence, threshold) and 0 <= from <= to <= sequence.size
  claim all[from].total <= all[to].total
  decreases to

  if from < to { totals_rise(all, scores, sequence, threshold, from, to - 1) }
}

// However a hit goes on from a cell, the total where it ends is at least as high.
proof fn no_path_beats_the_total<S: Key + Owned>(
  all: [Row],
  scores: Scores<S>,
  sequence: [S],
  threshold: ThresholdScore,
  moves: [Move],
  at: Int,
  position: Int,
  last: Move,
) {
  require are_rows(all, scores, sequence, threshold)
  require is_path(moves, position, scores.position_count())
  require 0 <= at and at + hits.symbols_read(moves) <= sequence.size
  claim all[at].at(position, last) + earned(scores, sequence, moves, at, position, last)
    <= all[at + hits.symbols_read(moves)].total
  decreases moves.size

  if moves.first() is some(move) {
    spec next_at = at + Int(move != :omitted)
    spec next_position = position + Int(move != :inserted)
    prove hits.symbols_read(moves) == Int(move != :omitted) + hits.symbols_read(moves[1..])
    if move != :omitted {
      prove all[at + 1].follows(all[at], sequence[at], Cuts {}, scores, threshold)
    }

    no_path_beats_the_total(
      all,
      scores,
      sequence,
      threshold,
      moves[1..],
      next_at,
      next_position,
      move,
    )
  }
}

// No stretches that end by `end` gain more than the total there.
proof fn no_choice_beats_the_total<S: Key + Owned>(
  all: [Row],
  scores: Scores<S>,
  sequence: [S],
  threshold: ThresholdScore,
  rivals: [Alignment],
  end: Int,
) {
  require are_rows(all, scores, sequence, threshold)
  require are_possible(rivals, scores.position_count(), end) and end <= sequence.size
  claim end >= 0 and gain_of(rivals, scores, sequence, threshold) <= all[end].total
  decreases rivals.size

  if rivals.last() is some(last) {
    no_choice_beats_the_total(
      all,
      scores,
      sequence,
      threshold,
      rivals[..rivals.size - 1],
      last.start,
    )
    no_path_beats_the_total(all, scores, sequence, threshold, last.moves, last.start, 0, :matched)
    totals_rise(all, scores, sequence, threshold, last.start + hits.symbols_read(last.moves), end)
  }
}
