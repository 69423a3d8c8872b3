// Finds the best set of hits, by following the profiles' trellises back from the end.

part proofs/traceback, proofs/walk

import ../model/moves { Move }
import ./alignments {
  Alignment, Candidate, Choice, alignment_of, are_best, are_possible, candidate_of, earned,
  earned_by, gain_among, gain_of, is_allowed, is_path, is_possible, is_scored, is_sound, is_touched,
  miss_nothing, step_score,
}
import ./hits { Hit, LabeledHit }
import ./lanes { Lane }
import ./rises { Rise, total_at, total_is_the_last_passed, total_never_falls }
import ./rows { impossible, max_step }
import ./scanning { agree, have_read, scan }
import ./scores { Scores }
import ./stretches { are_apart }
import ./terms { Terms }
import ./trellis { Trellis }

// Returns the hits, of any of the profiles, whose scores exceed the threshold by the most in total,
// from left to right.
pub fn best_hits<S: Key + Owned>(
  profiles: [read Scores<S>],
  sequence: [S],
  terms: Terms,
) -> List<LabeledHit> {
  claim are_apart(result) and every one in result { is_sound(one, profiles, sequence, terms) }
  claim are_best(result, profiles, sequence, terms)
  claim miss_nothing(result, profiles, sequence, terms)

  (lanes, rises) = scan(profiles, sequence, terms)
  var trellises = lanes.map(lane => Trellis.new(lane, rises))
  var found = List<LabeledHit>(), unclaimed = sequence.size
  for k, rise in reverse rises {
    invariant trellises.size == lanes.size and unclaimed <= sequence.size
    invariant every p, trellis in trellises { identical(trellis.lane, lanes[p]) }
    invariant every later in found {
      unclaimed <= later.hit.start and is_sound(later, profiles, sequence, terms)
    }

    invariant are_apart(found.reversed())

    // The hits that are left to find gain the total at the last rise that's still free.
    invariant every j in k..rises.size { rises[j].end > unclaimed }
    invariant found.sum(later => gain_among(candidate_of(later), profiles, sequence, terms))
        + total_at(rises, unclaimed)
      == total_at(rises, sequence.size)

    if rise.end > unclaimed { continue }

    // This rise is where the total that's left was reached, from a lower one.
    proof total_is_the_last_passed(rises, k + 1, unclaimed)
    proof total_is_the_last_passed(rises, k + 1, rise.end)
    proof total_is_the_last_passed(rises, k, rise.end - 1)

    for edit trellis in trellises { trellis.release_if_past(rise.end) }
    hit = hit_ending_at(rise.end, edit trellises[rise.profile])
    unclaimed = hit.start
    found.push(LabeledHit { profile: rise.profile, hit })
  }

  // No rise is left, so the hits gain the whole total, and no other choice can gain more than that.
  proof total_is_the_last_passed(rises, 0, unclaimed)
  prove every other: Choice {
    if are_possible(other.candidates, profiles, terms.kind, sequence.size) {
      other.candidates.sum(rival => gain_among(rival, profiles, sequence, terms))
        <= total_at(rises, sequence.size)
    }
  } by {
    no_choice_beats_the_total(
      lanes, rises, profiles, sequence, terms, other.candidates, sequence.size,
    )
  }

  found.reverse()
  proof the_best_miss_nothing(found, profiles, sequence, terms)
  found
}

// Returns the hit that raised the total at `end`.
fn hit_ending_at<S: Key + Owned>(end: Size, edit trellis: Trellis<S>) -> Hit {
  spec lane = (old trellis).lane

  proved require raises_total_at(lane, end)
  claim trellis.is_like(old trellis) and explains_rise(lane, alignment_of(result), end)
  claim is_scored(result, lane.scores, lane.sequence, lane.terms)

  trellis.seek(end)
  total_after = trellis.row(end).total
  (start, run_start, moves) = trace_back(end, edit trellis)

  // The hit gains something, so its score is above the threshold.
  proof total_never_falls(trellis.rises, start, end - 1)
  units = total_after - trellis.row(start).total + trellis.lane.terms.threshold
  hits.from_moves(start, run_start, moves, units)
}

// One of a trellis's scores: the best for a hit that has come to the row after `at` symbols, has
// passed this many positions, and last made this move.
data Cell { at: Size, position: Size, move: Move }

// Returns the start of the best alignment that ends here, the start of its run, and its moves.
//
// It walks back from the hit's last cell, each time to the cell that gave this one its score. It
// stops at a cut beginning, or once it has undone the first position.
fn trace_back<S: Key + Owned>(end: Size, edit trellis: Trellis<S>) -> (Size, Size, List<Move>) {
  spec lane = (old trellis).lane

  proved require raises_total_at(lane, end) and trellis.has_loaded(end)
  claim trellis.is_like(old trellis) and trellis.has_loaded(result.0)
  claim explains_rise(lane, traced(result.0, result.1, result.2), end)

  (scores, terms, size) = (trellis.lane.scores, trellis.lane.terms, trellis.lane.sequence.size)
  (run_end, move) = trellis.row(end).finish(terms.cuts_at(end - 1, size), scores)
  last = Cell { at: end, position: run_end, move }
  proof the_walk_can_start(lane, last)

  var cell = last, moves = List<Move>()
  while cell.position > 0 {
    invariant trellis.is_like(old trellis) and trellis.has_loaded(cell.at)
    invariant leads_to(lane, cell, moves.reversed(), last)
    decreases cell.at + cell.position

    spec ahead = moves.reversed()
    proof a_cell_comes_from_the_one_before(lane, cell)
    moves.push(cell.move)
    at = cell.at - Int(cell.move != :omitted)
    position = cell.position - Int(cell.move != :inserted)

    trellis.seek(at)
    row = trellis.row(at)
    if cell.move == :matched and row.begins_with_cut(position, terms.cuts_at(at, size), scores) {
      proof the_walk_can_stop_at_a_cut(lane, cell, ahead, last)
      moves.reverse()
      return (at, position, moves)
    }

    earlier = Cell { at, position, move: row.move_before(scores.of(cell.move), position) }
    proof the_walk_can_step_back(lane, earlier, cell, ahead, last)
    cell = earlier
  }

  proof the_walk_can_stop_uncut(lane, cell, moves.reversed(), last)
  moves.reverse()
  (cell.at, 0, moves)
}
