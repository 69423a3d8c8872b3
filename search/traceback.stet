// Finds the best set of hits, by following the profiles' trellises back from the end.

part proofs/traceback

import ../model/moves { Move }
import ./alignments { alignment_of, earned, earned_by, is_allowed, is_path, is_scored, step_score }
import ./alignments {
  Alignment, Candidate, Choice, are_best, are_possible, candidate_of, gain_among, gain_of,
}
import ./alignments { is_possible, is_sound, is_touched, miss_nothing }
import ./hits { Hit, LabeledHit }
import ./lanes { Lane, are_rows }
import ./rises { Rise, total_at, total_is_the_last_passed, total_never_falls }
import ./rows as recurrence { Row, impossible, max_step }
import ./scanning { agree, have_read, scan }
import ./scores { Scores, max_positions }
import ./stretches { are_apart }
import ./terms { Terms }
import ./trellis { Trellis }

// Returns the hits, of any of the profiles, whose scores exceed the threshold by the most in total,
// from left to right.
pub fn best_hits<S: Key + Owned>(
  profiles: [read Scores<S>],
  sequence: [S],
  terms: Terms,
) -> List<LabeledHit> {
  claim are_apart(result) and every one in result { is_sound(one, profiles, sequence, terms) }
  claim are_best(result, profiles, sequence, terms)
  claim miss_nothing(result, profiles, sequence, terms)

  (lanes, rises) = scan(profiles, sequence, terms)
  var trellises = lanes.map(lane => Trellis.new(lane, rises))
  var found = List<LabeledHit>(), unclaimed = sequence.size
  for k, rise in reverse rises {
    invariant trellises.size == lanes.size and unclaimed <= sequence.size
    invariant every p, trellis in trellises { identical(trellis.lane, lanes[p]) }
    invariant every later in found {
      unclaimed <= later.hit.start and is_sound(later, profiles, sequence, terms)
    }

    invariant every i in 0..found.size {
      every j in 0..i { found[i].hit.end <= found[j].hit.start }
    }

    // The hits that are left to find gain the total at the last rise that's still free.
    invariant every j in k..rises.size { rises[j].end > unclaimed }
    invariant found.sum(later => gain_among(candidate_of(later), profiles, sequence, terms))
        + total_at(rises, unclaimed)
      == total_at(rises, sequence.size)

    if rise.end > unclaimed { continue }

    proof total_is_the_last_passed(rises, k + 1, unclaimed)
    proof total_is_the_last_passed(rises, k + 1, rise.end)
    proof total_is_the_last_passed(rises, k, rise.end - 1)
    for edit trellis in trellises { trellis.release_if_past(rise.end) }
    hit = hit_ending_at(rise.end, edit trellises[rise.profile], profiles[rise.profile])
    unclaimed = hit.start
    found.push(LabeledHit { profile: rise.profile, hit })
  }

  proof total_is_the_last_passed(rises, 0, unclaimed)
  prove every other: Choice {
    if are_possible(other.candidates, profiles, terms.kind, sequence.size) {
      other.candidates.sum(rival => gain_among(rival, profiles, sequence, terms))
        <= total_at(rises, sequence.size)
    }
  } by {
    no_choice_beats_the_total(
      lanes, rises, profiles, sequence, terms, other.candidates, sequence.size,
    )
  }

  found.reverse()
  proof the_best_miss_nothing(found, profiles, sequence, terms)
  found
}

fn hit_ending_at<S: Key + Owned>(end: Size, edit rows: Trellis<S>, scores: Scores<S>) -> Hit {
  spec all = (old rows).lane.all
  spec sequence = (old rows).lane.sequence
  spec terms = (old rows).lane.terms

  proved require identical(rows.lane.scores, scores) and 0 < end <= sequence.size
  proved require all[end - 1].total < all[end].total == rows.lane.best_end(end)
  claim rows.is_like(old rows) and result.end == end
  claim is_allowed(alignment_of(result), terms.kind, scores.position_count(), sequence.size)
  claim is_scored(result, scores, sequence, terms)
  claim gain_of(alignment_of(result), scores, sequence, terms)
    == all[end].total - all[result.start].total

  rows.seek(end)
  total_after = rows.row(end).total
  (start, run_start, moves) = trace_back(end, edit rows, scores)
  proof totals_rise(all, scores, sequence, terms, start, end - 1)
  units = total_after - rows.row(start).total + rows.lane.terms.threshold
  hits.from_moves(start, run_start, moves, units)
}

// Returns the start of the best alignment that ends here, the start of its run, and its moves.
fn trace_back<S: Key + Owned>(
  end: Size,
  edit rows: Trellis<S>,
  scores: Scores<S>,
) -> (Size, Size, List<Move>) {
  spec all = (old rows).lane.all
  spec sequence = (old rows).lane.sequence
  spec count = scores.position_count()

  proved require identical(rows.lane.scores, scores) and rows.has_loaded(end)
  proved require 0 < end and all[end - 1].total < all[end].total == rows.lane.best_end(end)
  claim rows.is_like(old rows) and rows.has_loaded(result.0)
  claim result.0 < end and hits.positions_passed(result.2) > 0
  claim is_allowed(traced(result.0, result.1, result.2), rows.lane.terms.kind, count, sequence.size)
  claim result.0 + hits.symbols_read(result.2) == end
  claim gain_of(traced(result.0, result.1, result.2), scores, sequence, rows.lane.terms)
    == all[end].total - all[result.0].total

  (terms, size) = (rows.lane.terms, rows.lane.sequence.size)
  prove all[end].follows(
    all[end - 1],
    sequence[end - 1],
    terms.cuts_at(end - 1, size),
    scores,
    terms.toll(),
  )
  prove all[end - 1].is_settled(scores, terms.toll())
  (run_end, last_move) = rows.row(end).finish(terms.cuts_at(end - 1, size), scores)
  var moves = List<Move>(), move = last_move, at = end, position = run_end
  spec end_price = if run_end < count { scores.cut_price } else { 0 }
  spec var ahead: List<Move> = []
  while position > 0 {
    invariant rows.is_like(old rows) and rows.has_loaded(at)
    invariant ahead == moves.reversed() and (ahead.last() else move) == last_move
    invariant at + hits.symbols_read(ahead) == end
    invariant 0 <= position <= run_end, position + hits.positions_passed(ahead) == run_end
    invariant is_path(ahead, position, run_end)

    // The cell that we're in and the moves ahead of it make up the total.
    invariant all[at].at(position, move)
        + earned(scores, sequence, ahead, at, position, move)
        - end_price
      == all[end].total
    invariant is_in_reach(all[at].at(position, move), position, count)

    // Omissions alone only lose, so the hit can't be empty.
    invariant if at == end and position < run_end {
      earned(scores, sequence, ahead, at, position, move) < 0
    }

    decreases at + position

    proof step_back(all, scores, sequence, terms, at, position, move)
    spec next = move
    spec later = ahead
    spec ahead = [move] + ahead
    prove ahead[1..] == later
    moves.push(move)
    if move != :omitted { at -= 1 }
    if move != :inserted { position -= 1 }
    rows.seek(at)
    prove all[at].is_settled(scores, terms.toll())
    row = rows.row(at)
    if move == :matched and row.begins_with_cut(position, terms.cuts_at(at, size), scores) { break }
    move = row.move_before(scores.of(move), position)
    prove -max_step <= step_score(scores, sequence, next, at, position, move) <= max_step
    prove if next != :matched { step_score(scores, sequence, next, at, position, move) < 0 }
  }

  // The hit begins with a cut, or else in the cell that stands for a hit that's about to begin.
  prove all[at].is_settled(scores, terms.toll())
  prove if position == 0 {
    is_in_reach(all[at].at(0, move), 0, count) and count <= max_positions
  }

  prove all[at].at(0, :inserted) == impossible and all[at].at(0, :omitted) == impossible
  prove move == :matched
  moves.reverse()

  // Either way, it earns what the total rises by, plus the threshold and its prices.
  prove moves == ahead
  spec alignment = traced(at, position, moves)
  prove alignment.run_end == run_end and alignment.end == end
  prove all[at].at(0, :matched) == all[at].total - terms.toll()
  prove all[at].at(0, :matched)
        + earned_by(alignment, scores, sequence)
        - end_price
        - (if position > 0 { scores.cut_price } else { 0 })
      == all[end].total by {
    cases position == 0
  }

  (at, position, moves)
}
