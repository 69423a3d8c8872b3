// Finds the best set of hits, by following a trellis back from its end.

part proofs/traceback

import ../model/moves { Move }
import ./alignments { alignment_of, earned, is_path, is_scored, score_of, step_score }
import ./alignments { Alignment, are_best, are_possible, gain_of }
import ./hits { Hit }
import ./rows as recurrence { Cuts, Row, max_step }
import ./scores { Scores, ThresholdScore, in_bits, threshold_score }
import ./trellis { Trellis, are_rows, latest, scan }

// Returns the hits whose scores exceed the threshold by the most in total, from left to right.
pub fn best_hits<S: Key + Owned>(scores: Scores<S>, sequence: [S], threshold: F64) -> List<Hit> {
  claim hits.are_apart(result)
  claim every hit in result {
    hit.end <= sequence.size and hit.covers_positions(scores.position_count())
  }

  claim every hit in result { is_scored(hit, scores, sequence, threshold_score(threshold)) }
  claim are_best(result, scores, sequence, threshold_score(threshold))

  rounded = threshold_score(threshold)
  (scanned, ends) = scan(scores, sequence, rounded)

  spec whole = scanned
  var rows = scanned, found = List<Hit>(), unclaimed = sequence.size
  for k, end in reverse ends {
    invariant every later in found { unclaimed <= later.start and later.end <= sequence.size }
    invariant every i in 0..found.size {
      every j in 0..i { found[i].end <= found[j].start }
    }

    invariant every later in found { is_scored(later, scores, sequence, rounded) }

    // The hits that are left to find gain the total at the last end that's still free.
    invariant found.sum(later => score_of(alignment_of(later), scores, sequence) - rounded)
        + whole.all[unclaimed].total
      == whole.all[sequence.size].total
    invariant whole.all[unclaimed].total <= whole.all[latest(ends[..k])].total

    prove latest(ends[..k + 1]) == end
    if end > unclaimed {
      proof totals_rise(whole.all, scores, sequence, rounded, unclaimed, end - 1)
      continue
    }

    proof totals_rise(whole.all, scores, sequence, rounded, end, unclaimed)
    hit = hit_ending_at(end, edit rows, scores)
    proof totals_rise(whole.all, scores, sequence, rounded, hit.start, end - 1)
    unclaimed = hit.start
    found.push(hit)
  }

  proof totals_rise(whole.all, scores, sequence, rounded, 0, unclaimed)
  prove every rivals: List<Alignment> {
    if are_possible(rivals, scores.position_count(), sequence.size) {
      gain_of(rivals, scores, sequence, rounded) <= whole.all[sequence.size].total
    }
  } by {
    no_choice_beats_the_total(whole.all, scores, sequence, rounded, rivals, sequence.size)
  }

  found.reverse()
  found
}

fn hit_ending_at<S: Key + Owned>(end: Size, edit rows: Trellis<S>, scores: Scores<S>) -> Hit {
  spec all = (old rows).all
  spec sequence = (old rows).sequence

  proved require identical(rows.scores, scores)
  proved require 0 < end <= sequence.size and all[end - 1].total < all[end].total
  claim rows.is_like(old rows)
  claim result.end == end and result.covers_positions(scores.position_count())
  claim is_scored(result, scores, sequence, rows.threshold)
  claim score_of(alignment_of(result), scores, sequence) - rows.threshold
    == all[end].total - all[result.start].total

  rows.seek(end)
  total_after = rows.row(end).total
  (start, moves) = trace_back(end, edit rows, scores)
  proof totals_rise(all, scores, sequence, rows.threshold, start, end - 1)
  hits.from_moves(start, 0, moves, in_bits(total_after - rows.row(start).total + rows.threshold))
}

// Returns the start and the moves of the best alignment that ends here.
fn trace_back<S: Key + Owned>(
  end: Size,
  edit rows: Trellis<S>,
  scores: Scores<S>,
) -> (Size, List<Move>) {
  spec all = (old rows).all
  spec sequence = (old rows).sequence
  spec count = scores.position_count()

  proved require identical(rows.scores, scores) and rows.has_loaded(end)
  proved require 0 < end and all[end - 1].total < all[end].total
  claim rows.is_like(old rows) and rows.has_loaded(result.0)
  claim result.0 < end and result.0 + hits.symbols_read(result.1) == end
  claim is_path(result.1, 0, count) and hits.positions_passed(result.1) == count
  claim earned(scores, sequence, result.1, result.0, 0, :matched) - rows.threshold
    == all[end].total - all[result.0].total

  prove all[end].follows(all[end - 1], sequence[end - 1], Cuts {}, scores, rows.threshold)
  prove all[end - 1].is_settled(scores, rows.threshold)
  var moves = List<Move>(), move = rows.row(end).finishing_move()
  var at = end, position = scores.position_count()
  spec var ahead: List<Move> = []
  while position > 0 {
    invariant rows.is_like(old rows) and rows.has_loaded(at)
    invariant ahead == moves.reversed()
    invariant at + hits.symbols_read(ahead) == end
    invariant 0 <= position <= count, position + hits.positions_passed(ahead) == count
    invariant is_path(ahead, position, count)

    // The cell that we're in and the moves ahead of it make up the total.
    invariant all[at].at(position, move) + earned(scores, sequence, ahead, at, position, move)
      == all[end].total
    invariant is_in_reach(all[at].at(position, move), position, count)

    // Omissions alone only lose, so the hit can't be empty.
    invariant if at == end and position < count {
      earned(scores, sequence, ahead, at, position, move) < 0
    }

    decreases at + position

    proof step_back(all, scores, sequence, rows.threshold, at, position, move)
    spec next = move
    spec later = ahead
    spec ahead = [move] + ahead
    prove ahead[1..] == later
    moves.push(move)
    if move != :omitted { at -= 1 }
    if move != :inserted { position -= 1 }
    rows.seek(at)
    prove all[at].is_settled(scores, rows.threshold)
    move = rows.row(at).move_before(scores.of(move), position)
    prove -max_step <= step_score(scores, sequence, next, at, position, move) <= max_step
    prove if next != :matched { step_score(scores, sequence, next, at, position, move) < 0 }
  }

  prove all[at].is_settled(scores, rows.threshold)
  prove move == :matched
  moves.reverse()
  (at, moves)
}
