// Finds the best set of hits, by following a trellis back from its end.

part proofs/traceback

import ../model/moves { Move }
import ./alignments { alignment_of, earned, is_allowed, is_path, is_scored, step_score }
import ./alignments { Alignment, are_best, are_possible, gain_of }
import ./hits { Hit }
import ./rows as recurrence { Row, max_step }
import ./scores { Scores }
import ./terms { Terms }
import ./trellis { Trellis, are_rows, latest, scan }

// Returns the hits whose scores exceed the threshold by the most in total, from left to right.
pub fn best_hits<S: Key + Owned>(scores: Scores<S>, sequence: [S], terms: Terms) -> List<Hit> {
  claim hits.are_apart(result)
  claim every hit in result {
    is_allowed(alignment_of(hit), terms.kind, scores.position_count(), sequence.size)
  }

  claim every hit in result { is_scored(hit, scores, sequence, terms) }
  claim are_best(result, scores, sequence, terms)

  (scanned, ends) = scan(scores, sequence, terms)

  spec whole = scanned
  var rows = scanned, found = List<Hit>(), unclaimed = sequence.size
  for k, end in reverse ends {
    invariant every later in found { unclaimed <= later.start and later.end <= sequence.size }
    invariant every i in 0..found.size {
      every j in 0..i { found[i].end <= found[j].start }
    }

    invariant every later in found {
      is_allowed(alignment_of(later), terms.kind, scores.position_count(), sequence.size)
    }

    // The hits that are left to find gain the total at the last end that's still free.
    invariant found.sum(later => gain_of(alignment_of(later), scores, sequence, terms))
        + whole.all[unclaimed].total
      == whole.all[sequence.size].total
    invariant whole.all[unclaimed].total <= whole.all[latest(ends[..k])].total

    if end > unclaimed {
      proof totals_rise(whole.all, scores, sequence, terms, unclaimed, end - 1)
      continue
    }

    proof totals_rise(whole.all, scores, sequence, terms, end, unclaimed)
    hit = hit_ending_at(end, edit rows, scores)
    proof totals_rise(whole.all, scores, sequence, terms, hit.start, end - 1)
    unclaimed = hit.start
    found.push(hit)
  }

  prove every rivals: List<Alignment> {
    if are_possible(rivals, terms.kind, scores.position_count(), sequence.size, sequence.size) {
      rivals.sum(rival => gain_of(rival, scores, sequence, terms)) <= whole.all[sequence.size].total
    }
  } by {
    no_choice_beats_the_total(whole.all, scores, sequence, terms, rivals, sequence.size)
  }

  found.reverse()
  found
}

fn hit_ending_at<S: Key + Owned>(end: Size, edit rows: Trellis<S>, scores: Scores<S>) -> Hit {
  spec all = (old rows).all
  spec sequence = (old rows).sequence
  spec terms = (old rows).terms

  proved require identical(rows.scores, scores)
  proved require 0 < end <= sequence.size and all[end - 1].total < all[end].total
  claim rows.is_like(old rows) and result.end == end
  claim is_allowed(alignment_of(result), terms.kind, scores.position_count(), sequence.size)
  claim is_scored(result, scores, sequence, terms)
  claim gain_of(alignment_of(result), scores, sequence, terms)
    == all[end].total - all[result.start].total

  rows.seek(end)
  total_after = rows.row(end).total
  (start, run_start, moves) = trace_back(end, edit rows, scores)
  proof totals_rise(all, scores, sequence, terms, start, end - 1)
  units = total_after - rows.row(start).total + rows.terms.threshold
  hits.from_moves(start, run_start, moves, units)
}

// Returns the start of the best alignment that ends here, the start of its run, and its moves.
fn trace_back<S: Key + Owned>(
  end: Size,
  edit rows: Trellis<S>,
  scores: Scores<S>,
) -> (Size, Size, List<Move>) {
  spec all = (old rows).all
  spec sequence = (old rows).sequence
  spec count = scores.position_count()

  proved require identical(rows.scores, scores) and rows.has_loaded(end)
  proved require 0 < end and all[end - 1].total < all[end].total
  claim rows.is_like(old rows) and rows.has_loaded(result.0)
  claim result.0 < end and hits.positions_passed(result.2) > 0
  claim is_allowed(traced(result.0, result.1, result.2), rows.terms.kind, count, sequence.size)
  claim result.0 + hits.symbols_read(result.2) == end
  claim gain_of(traced(result.0, result.1, result.2), scores, sequence, rows.terms)
    == all[end].total - all[result.0].total

  (terms, size) = (rows.terms, rows.sequence.size)
  prove all[end].follows(
    all[end - 1],
    sequence[end - 1],
    terms.cuts_at(end - 1, size),
    scores,
    terms.toll(),
  )
  prove all[end - 1].is_settled(scores, terms.toll())
  (run_end, last_move) = rows.row(end).finish(terms.cuts_at(end - 1, size), scores)
  var moves = List<Move>(), move = last_move, at = end, position = run_end
  spec end_price = if run_end < count { scores.cut_price } else { 0 }
  spec var ahead: List<Move> = []
  while position > 0 {
    invariant rows.is_like(old rows) and rows.has_loaded(at)
    invariant ahead == moves.reversed() and (ahead.last() else move) == last_move
    invariant at + hits.symbols_read(ahead) == end
    invariant 0 <= position <= run_end, position + hits.positions_passed(ahead) == run_end
    invariant is_path(ahead, position, run_end)

    // The cell that we're in and the moves ahead of it make up the total.
    invariant all[at].at(position, move)
        + earned(scores, sequence, ahead, at, position, move)
        - end_price
      == all[end].total
    invariant is_in_reach(all[at].at(position, move), position, count)

    // Omissions alone only lose, so the hit can't be empty.
    invariant if at == end and position < run_end {
      earned(scores, sequence, ahead, at, position, move) < 0
    }

    decreases at + position

    proof step_back(all, scores, sequence, terms, at, position, move)
    spec next = move
    spec later = ahead
    spec ahead = [move] + ahead
    prove ahead[1..] == later
    moves.push(move)
    if move != :omitted { at -= 1 }
    if move != :inserted { position -= 1 }
    rows.seek(at)
    prove all[at].is_settled(scores, terms.toll())
    row = rows.row(at)
    if move == :matched and row.begins_with_cut(position, terms.cuts_at(at, size), scores) { break }
    move = row.move_before(scores.of(move), position)
    prove -max_step <= step_score(scores, sequence, next, at, position, move) <= max_step
    prove if next != :matched { step_score(scores, sequence, next, at, position, move) < 0 }
  }

  prove all[at].is_settled(scores, terms.toll())
  prove move == :matched
  moves.reverse()
  (at, position, moves)
}
