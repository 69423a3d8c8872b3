// Finds the best set of hits, by following a trellis back from its end.

import ../model/moves { Move }
import ./hits { Hit }
import ./scores { Scores, ThresholdScore, in_bits, threshold_score }
import ./trellis { Trellis, scan }

// Returns the hits whose scores exceed the threshold by the most in total, from left to right.
pub fn best_hits<S: Key + Owned>(scores: Scores<S>, sequence: [S], threshold: F64) -> List<Hit> {
  claim hits.are_apart(result)
  claim every hit in result {
    hit.end <= sequence.size and hit.covers_positions(scores.position_count())
  }

  rounded = threshold_score(threshold)
  (scanned, ends) = scan(scores, sequence, rounded)

  spec whole = scanned
  var rows = scanned, found = List<Hit>(), unclaimed = sequence.size
  for end in reverse ends {
    invariant rows.is_like(whole)
    invariant unclaimed <= sequence.size
    invariant every later in found { unclaimed <= later.start and later.end <= sequence.size }

    if end > unclaimed { continue }
    hit = hit_ending_at(end, edit rows, scores, rounded)
    unclaimed = hit.start
    found.push(hit)
  }

  found.reverse()
  found
}

fn hit_ending_at<S: Key + Owned>(
  end: Size,
  edit rows: Trellis<S>,
  scores: Scores<S>,
  threshold: ThresholdScore,
) -> Hit {
  proved require identical(rows.scores, scores)
  claim rows.is_like(old rows)
  claim result.end == end and result.covers_positions(scores.position_count())

  rows.seek(end)
  total_after = rows.row(end).total
  var moves = List<Move>(), move = rows.row(end).finishing_move()
  var at = end, position = scores.position_count()
  while position > 0 {
    invariant at + hits.symbols_read(moves) == end
    invariant position >= 0, position + hits.positions_passed(moves) == scores.position_count()
    invariant rows.is_like(old rows) and rows.has_loaded(at)
    invariant position <= scores.position_count(),
      position < scores.position_count() or move != :inserted
    decreases at + position

    moves.push(move)
    if move != :omitted { at -= 1 }
    if move != :inserted { position -= 1 }
    rows.seek(at)
    move = rows.row(at).move_before(scores.of(move), position)
  }

  moves.reverse()
  hits.from_moves(at, moves, in_bits(total_after - rows.row(at).total + threshold))
}
