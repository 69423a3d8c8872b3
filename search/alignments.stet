// What an alignment earns, and what it means for hits to be the best. This is only used by claims,
// and says nothing of how the search works.

import ../model/moves { Move }
import ./hits { Hit, moves_of, symbols_read }
import ./scores { Scores }

// A stretch that begins at `start`, and the moves that align it with a profile.
pub spec data Alignment { start: Int, moves: List<Move> }

pub spec fn alignment_of(hit: Hit) -> Alignment {
  Alignment { start: hit.start, moves: moves_of(hit) }
}

// The moves pass each position from `position` up to `count`, and only insert between two of them.
pub spec fn is_path(moves: [Move], position: Int, count: Int) -> Bool {
  move = moves.first() else return position == count
  0 <= position < count
    and (position > 0 or move != :inserted)
    and is_path(moves[1..], position + Int(move != :inserted), count)
}

// What the moves score, from the symbol at `at`, this position, and the move before them.
pub spec fn earned<S: Key + Owned>(
  scores: Scores<S>,
  sequence: [S],
  moves: [Move],
  at: Int,
  position: Int,
  last: Move,
) -> Int {
  move = moves.first() else return 0
  step_score(scores, sequence, move, at, position, last) + earned(
    scores,
    sequence,
    moves[1..],
    at + Int(move != :omitted),
    position + Int(move != :inserted),
    move,
  )
}

pub spec fn step_score<S: Key + Owned>(
  scores: Scores<S>,
  sequence: [S],
  move: Move,
  at: Int,
  position: Int,
  last: Move,
) -> Int {
  match move {
    :matched => scores.matching.at(position, last)
      + if 0 <= at < sequence.size { scores.bonus(sequence[at], position) } else { 0 }
    :inserted => scores.inserting.at(position, last)
    :omitted => scores.omitting.at(position, last)
  }
}

pub spec fn score_of<S: Key + Owned>(
  alignment: Alignment,
  scores: Scores<S>,
  sequence: [S],
) -> Int {
  earned(scores, sequence, alignment.moves, alignment.start, 0, :matched)
}

// The hit is aligned with the whole profile, scores what that earns, and is above the threshold.
pub spec fn is_scored<S: Key + Owned>(
  hit: Hit,
  scores: Scores<S>,
  sequence: [S],
  threshold: Int,
) -> Bool {
  units = score_of(alignment_of(hit), scores, sequence)
  is_path(moves_of(hit), 0, scores.position_count()) and units > threshold and any whole: Int {
    whole == units and identical(hit.score, F64(whole) / 1_048_576.0)
  }
}

// Each alignment is with the whole profile. They come in order, don't overlap, and end by `end`.
pub spec fn are_possible(alignments: [Alignment], count: Int, end: Int) -> Bool {
  last = alignments.last() else return end >= 0
  is_path(last.moves, 0, count)
    and last.start + symbols_read(last.moves) <= end
    and are_possible(alignments[..alignments.size - 1], count, last.start)
}

// How much the alignments exceed the threshold by, in total.
pub spec fn gain_of<S: Key + Owned>(
  alignments: [Alignment],
  scores: Scores<S>,
  sequence: [S],
  threshold: Int,
) -> Int {
  alignments.sum(alignment => score_of(alignment, scores, sequence) - threshold)
}

// No other choice of stretches, however they're aligned, gains more than these hits.
pub spec fn are_best<S: Key + Owned>(
  hits: [Hit],
  scores: Scores<S>,
  sequence: [S],
  threshold: Int,
) -> Bool {
  gain = hits.sum(hit => score_of(alignment_of(hit), scores, sequence) - threshold)
  every rivals: List<Alignment> {
    if are_possible(rivals, scores.position_count(), sequence.size) {
      gain_of(rivals, scores, sequence, threshold) <= gain
    }
  }
}
