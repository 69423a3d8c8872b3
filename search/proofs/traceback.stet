// Lemmas about following a trellis back.

part of traceback

spec fn traced(start: Int, run_start: Int, moves: [Move]) -> Alignment {
  end = start + hits.symbols_read(moves)
  Alignment { start, end, run_start, run_end: run_start + hits.positions_passed(moves), moves }
}

// A hit can be under way in this cell, since the positions that are left could make up its score.
spec fn is_in_reach(score: Int, position: Int, count: Int) -> Bool {
  score >= (position - count) * max_step
}

// A cell that's in reach holds the best way to it from the cell before.
proof fn step_back<S: Key + Owned>(
  all: [Row],
  scores: Scores<S>,
  sequence: [S],
  terms: Terms,
  at: Int,
  position: Int,
  move: Move,
) {
  spec count = scores.position_count()
  spec earlier = at - Int(move != :omitted)
  spec passed = position - Int(move != :inserted)

  require are_rows(all, scores, sequence, terms)
  require 0 <= at <= sequence.size and 0 < position <= count
  require is_in_reach(all[at].at(position, move), position, count)

  claim earlier >= 0 and passed < count
  claim all[at].at(position, move)
    == if move == :matched {
      all[earlier].best_match(scores, passed, terms.cuts_at(earlier, sequence.size))
        + scores.bonus(sequence[earlier], passed)
    } else {
      all[earlier].best_way(scores.of(move), passed)
    }
}

// A later row's total is never lower.
proof fn totals_rise<S: Key + Owned>(
  all: [Row],
  scores: Scores<S>,
  sequence: [S],
  terms: Terms,
  from: Int,
  to: Int,
) {
  require are_rows(all, scores, sequence, terms) and 0 <= from <= to <= sequence.size
  claim all[from].total <= all[to].total
  decreases to

  if from < to { totals_rise(all, scores, sequence, terms, from, to - 1) }
}

// However a hit goes on from a cell, the total where it ends is at least as high.
proof fn no_path_beats_the_total<S: Key + Owned>(
  all: [Row],
  scores: Scores<S>,
  sequence: [S],
  terms: Terms,
  moves: [Move],
  at: Int,
  position: Int,
  last: Move,
) {
  require are_rows(all, scores, sequence, terms)
  require is_path(moves, position, scores.position_count())
  require 0 <= at and at + hits.symbols_read(moves) <= sequence.size
  claim all[at].at(position, last) + earned(scores, sequence, moves, at, position, last)
    <= all[at + hits.symbols_read(moves)].total
  decreases moves.size

  if moves.first() is some(move) {
    spec next_at = at + Int(move != :omitted)
    spec next_position = position + Int(move != :inserted)
    prove hits.symbols_read(moves) == Int(move != :omitted) + hits.symbols_read(moves[1..])
    if move != :omitted {
      prove all[at + 1].follows(
        all[at],
        sequence[at],
        terms.cuts_at(at, sequence.size),
        scores,
        terms.toll(),
      )
    }

    no_path_beats_the_total(all, scores, sequence, terms, moves[1..], next_at, next_position, move)
  }
}

// No stretches that end by `end` gain more than the total there.
proof fn no_choice_beats_the_total<S: Key + Owned>(
  all: [Row],
  scores: Scores<S>,
  sequence: [S],
  terms: Terms,
  rivals: [Alignment],
  end: Int,
) {
  require are_rows(all, scores, sequence, terms)
  require are_possible(rivals, terms.kind, scores.position_count(), sequence.size, end)
    and end <= sequence.size
  claim end >= 0 and rivals.sum(rival => gain_of(rival, scores, sequence, terms)) <= all[end].total
  decreases rivals.size

  if rivals.last() is some(last) {
    no_choice_beats_the_total(all, scores, sequence, terms, rivals[..rivals.size - 1], last.start)
    no_path_beats_the_total(all, scores, sequence, terms, last.moves, last.start, 0, :matched)
    totals_rise(all, scores, sequence, terms, last.start + hits.symbols_read(last.moves), end)
  }
}
