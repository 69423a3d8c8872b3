// Why walking back through a trellis gives the alignment that raised the total.
//
// `leads_to` holds at every cell of the walk. There's a lemma for the walk's start, one for each
// step, and one for each way that it can stop.

part of traceback

// The total rises after `end` symbols, by one of this lane's own hits.
spec fn raises_total_at<S: Key + Owned>(lane: Lane<S>, end: Int) -> Bool {
  lane.is_finished()
    and 0 < end <= lane.sequence.size
    and lane.all[end - 1].total < lane.all[end].total == lane.best_end(end)
}

// The alignment is allowed, ends at `end`, and gains just what the total rises by along it.
spec fn explains_rise<S: Key + Owned>(lane: Lane<S>, alignment: Alignment, end: Int) -> Bool {
  is_allowed(alignment, lane.terms.kind, lane.scores.position_count(), lane.sequence.size)
    and alignment.end == end
    and alignment.start < end <= lane.at()
    and gain_of(alignment, lane.scores, lane.sequence, lane.terms)
      == lane.all[end].total - lane.all[alignment.start].total
}

spec fn traced(start: Int, run_start: Int, moves: [Move]) -> Alignment {
  end = start + hits.symbols_read(moves)
  Alignment { start, end, run_start, run_end: run_start + hits.positions_passed(moves), moves }
}

spec fn score_in<S: Key + Owned>(lane: Lane<S>, cell: Cell) -> Int {
  row = lane.all.get(cell.at) else return impossible
  row.at(cell.position, cell.move)
}

// A hit can be under way in this cell, since the positions that are left could make up its score.
spec fn is_in_reach<S: Key + Owned>(lane: Lane<S>, cell: Cell) -> Bool {
  count = lane.scores.position_count()
  cell.at <= lane.at()
    and cell.position <= count
    and score_in(lane, cell) >= (cell.position - count) * max_step
}

// The hit that raised the total ends in this cell, with a cut if one is allowed there.
spec fn is_last_cell<S: Key + Owned>(lane: Lane<S>, last: Cell) -> Bool {
  count = lane.scores.position_count()
  raises_total_at(lane, last.at)
    and 0 < last.position <= count
    and if last.position == count {
      score_in(lane, last) == lane.all[last.at].total
    } else {
      lane.terms.allowed_cuts(last.at - 1, lane.sequence.size).end
        and last.move == :matched
        and score_in(lane, last) - lane.scores.cut_price == lane.all[last.at].total
    }
}

// The moves `ahead` lead from this cell to the hit's last one, and earn what lies between the two.
spec fn leads_to<S: Key + Owned>(lane: Lane<S>, cell: Cell, ahead: [Move], last: Cell) -> Bool {
  earnings = earned(lane.scores, lane.sequence, ahead, cell.at, cell.position, cell.move)
  is_last_cell(lane, last)
    and is_in_reach(lane, cell)
    and is_path(ahead, cell.position, last.position)
    and cell.at + hits.symbols_read(ahead) == last.at
    and cell.position + hits.positions_passed(ahead) == last.position
    and (ahead.last() else cell.move) == last.move
    and score_in(lane, cell) + earnings == score_in(lane, last)
    // Omissions alone only lose, so the hit can't be empty.
    and if cell.at == last.at and cell.position < last.position { earnings < 0 }
}

proof fn the_walk_can_start<S: Key + Owned>(lane: Lane<S>, last: Cell) {
  require is_last_cell(lane, last)
  claim leads_to(lane, last, [], last)
}

// A cell that's in reach has a cell before it, and holds the best way from there.
proof fn a_cell_comes_from_the_one_before<S: Key + Owned>(lane: Lane<S>, cell: Cell) {
  spec (scores, sequence) = (lane.scores, lane.sequence)
  spec at = cell.at - Int(cell.move != :omitted)
  spec position = cell.position - Int(cell.move != :inserted)

  require lane.is_finished() and is_in_reach(lane, cell) and cell.position > 0

  claim at >= 0 and position < scores.position_count()
  claim lane.all[at].is_settled(scores, lane.terms.toll())
  claim score_in(lane, cell)
    == if cell.move == :matched {
      lane.all[at].best_match(scores, position, lane.terms.allowed_cuts(at, sequence.size))
        + scores.bonus(sequence[at], position)
    } else {
      lane.all[at].best_way(scores.of(cell.move), position)
    }
}

// If one step from an earlier cell gives this one its score, the earlier leads to the last one too.
proof fn the_walk_can_step_back<S: Key + Owned>(
  lane: Lane<S>,
  earlier: Cell,
  cell: Cell,
  ahead: [Move],
  last: Cell,
) {
  spec step =
    step_score(lane.scores, lane.sequence, cell.move, earlier.at, earlier.position, earlier.move)

  require leads_to(lane, cell, ahead, last) and cell.position > 0
  require earlier.at == cell.at - Int(cell.move != :omitted)
  require earlier.position == cell.position - Int(cell.move != :inserted)
  require score_in(lane, earlier) + step == score_in(lane, cell)

  claim leads_to(lane, earlier, [cell.move] + ahead, last)

  // A step gains little enough that the earlier cell is in reach.
  prove -max_step <= step <= max_step

  // Only a match can gain at all.
  prove if cell.move != :matched { step < 0 }
}

// A match whose score came from a cut is the first step of the hit.
proof fn the_walk_can_stop_at_a_cut<S: Key + Owned>(
  lane: Lane<S>,
  cell: Cell,
  ahead: [Move],
  last: Cell,
) {
  spec (at, position) = (cell.at - 1, cell.position - 1)
  spec cuts = lane.terms.allowed_cuts(at, lane.sequence.size)

  require leads_to(lane, cell, ahead, last) and cell.move == :matched and at >= 0 and position >= 0
  require lane.all[at].best_match(lane.scores, position, cuts)
    > lane.all[at].best_way(lane.scores.matching, position)

  claim explains_rise(lane, traced(at, position, [cell.move] + ahead), last.at)

  a_cell_comes_from_the_one_before(lane, cell)
}

// Before the first position, the only cell in reach stands for a hit that's about to begin.
proof fn the_walk_can_stop_uncut<S: Key + Owned>(
  lane: Lane<S>,
  cell: Cell,
  ahead: [Move],
  last: Cell,
) {
  require leads_to(lane, cell, ahead, last) and cell.position == 0
  claim explains_rise(lane, traced(cell.at, 0, ahead), last.at)

  prove lane.all[cell.at].is_settled(lane.scores, lane.terms.toll())
}
