// Terms for how far the lanes have come during a leg, and why only the racers can raise the total.

part of scanning

// The racing lanes have read `to` symbols and the others `from`.
spec fn stand_at<S: Key + Owned>(lanes: [Lane<S>], is_racing: [Bool], from: Int, to: Int) -> Bool {
  lanes.size == is_racing.size and from <= to and every p, lane in lanes {
    lane.at() == if is_racing[p] { to } else { from }
  }
}

spec fn have_room<S: Key + Owned>(lanes: [Lane<S>], to: Int) -> Bool {
  every lane in lanes { to <= lane.sequence.size }
}

spec fn go_on_from<S: Key + Owned>(lanes: [Lane<S>], earlier: [Lane<S>], at: Int) -> Bool {
  lanes.size == earlier.size and every p, lane in lanes { lane.goes_on_from(earlier[p], at) }
}

// The lane has read `to` symbols, and its total is still what it was after `from`.
spec fn finds_nothing<S: Key + Owned>(lane: Lane<S>, from: Int, to: Int) -> Bool {
  0 <= from <= to == lane.at()
    and every at in from..to + 1 { lane.all[at].total == lane.all[from].total }
}

// The lane has read one more symbol if it's racing, and is otherwise unchanged.
spec fn has_stepped<S: Key + Owned>(lane: Lane<S>, earlier: Lane<S>, is_racing: Bool) -> Bool {
  if not is_racing { return identical(lane, earlier) }
  lane.at() == earlier.at() + 1 and lane.goes_on_from(earlier, earlier.at())
}

// A racing lane has this total in its last row. Any that had it already, or isn't racing, is
// unchanged.
spec fn is_raised<S: Key + Owned>(
  lane: Lane<S>,
  earlier: Lane<S>,
  is_racing: Bool,
  total: Int,
) -> Bool {
  if not is_racing or earlier.row.total == total { return identical(lane, earlier) }
  lane.at() == earlier.at()
    and lane.goes_on_from(earlier, lane.at() - 1)
    and lane.row.total == total
}

// The lane has read the symbol at `at` again, from a total that may be higher than when it tried
// it. No hit raised the total then, so none does now.
proof fn a_higher_total_finds_nothing_new<S: Key + Owned>(lane: Lane<S>, tried: Lane<S>, at: Int) {
  require lane.is_for(tried.scores, tried.sequence, tried.terms)
  require 0 <= at < tried.at() and lane.at() == at + 1
  require lane.all[at].trails(tried.all[at]) and tried.all[at + 1].total == tried.all[at].total

  claim lane.row.trails(tried.all[at + 1])
  claim lane.best_end(at + 1) <= max(lane.all[at].total, lane.row.total - 1)

  rows.a_row_goes_on_trailing(
    lane.row,
    lane.all[at],
    tried.all[at + 1],
    tried.all[at],
    lane.sequence[at],
    lane.terms.allowed_cuts(at, lane.sequence.size),
    lane.scores,
    lane.terms.toll(),
  )
}
