// Reads a sequence with all of a search's profiles.
//
// Each profile has its own lane of rows, but they share one total. So a hit can begin wherever any
// profile's hit ends, and all of them compete.

import ./lanes { Lane }
import ./rises { Rise, are_rises, total_at, total_never_falls, totals_after }
import ./rows { max_total }
import ./scores { Scores }
import ./terms { Terms }

// A leg is long enough to be worth bringing a profile into the processor's cache for, and short
// enough that few profiles have a hit in it.
const leg_size = 128

// The lanes have the totals that the rises give, and each rise is the end of a hit in its lane.
pub spec fn agree<S: Key + Owned>(lanes: [Lane<S>], rises: [Rise]) -> Bool {
  are_rises(rises) and (every lane in lanes { lane.has_totals(rises) }) and every rise in rises {
    rise.profile < lanes.size
      and rise.end <= lanes[rise.profile].at()
      and rise.total == lanes[rise.profile].best_end(rise.end)
  }
}

// There's a lane for each profile, which has read this many symbols.
pub spec fn have_read<S: Key + Owned>(
  lanes: [Lane<S>],
  at: Int,
  profiles: [read Scores<S>],
  sequence: [S],
  terms: Terms,
) -> Bool {
  lanes.size == profiles.size and every p, lane in lanes {
    lane.at() == at and lane.is_for(profiles[p], sequence, terms)
  }
}

// The racing lanes have read `to` symbols and the others `from`.
spec fn stand_at<S: Key + Owned>(lanes: [Lane<S>], is_racing: [Bool], from: Int, to: Int) -> Bool {
  lanes.size == is_racing.size and from <= to and every p, lane in lanes {
    lane.at() == if is_racing[p] { to } else { from }
  }
}

spec fn have_room<S: Key + Owned>(lanes: [Lane<S>], to: Int) -> Bool {
  every lane in lanes { to <= lane.sequence.size }
}

spec fn go_on_from<S: Key + Owned>(lanes: [Lane<S>], earlier: [Lane<S>], at: Int) -> Bool {
  lanes.size == earlier.size and every p, lane in lanes { lane.goes_on_from(earlier[p], at) }
}

// Reads the whole sequence. Returns each profile's lane, and the places where the total rises.
pub fn scan<S: Key + Owned>(
  profiles: [read Scores<S>],
  sequence: [S],
  terms: Terms,
) -> (List<Lane<S>>, List<Rise>) {
  claim have_read(result.0, sequence.size, profiles, sequence, terms) and agree(result.0, result.1)

  var lanes = profiles.map(scores => Lane.new(scores, sequence, terms)), rises = List<Rise>()
  if lanes.size == 1 {
    race(edit lanes, [true], edit rises, 0, sequence.size)
    return (lanes, rises)
  }

  var from: Size = 0
  while from < sequence.size {
    invariant from <= sequence.size and have_read(lanes, from, profiles, sequence, terms)
    invariant agree(lanes, rises)
    decreases sequence.size - from

    to = min(from + leg_size, sequence.size)
    read_leg(edit lanes, edit rises, from, to)
    from = to
  }

  (lanes, rises)
}

// Reads the symbols `from..to` in every lane.
//
// Racing all the lanes would give the same rows, but takes up to nine times as long once they don't
// fit in the cache. So each first reads the leg alone, and only those that find a hit then race.
// The others can't raise the total whatever the racers find, so there's at most one more round.
fn read_leg<S: Key + Owned>(edit lanes: [Lane<S>], edit rises: List<Rise>, from: Size, to: Size) {
  proved require agree(lanes, rises) and have_room(lanes, to) and from <= to
  proved require every lane in lanes { lane.at() == from }
  claim agree(lanes, rises) and go_on_from(lanes, old lanes, from)
  claim every lane in lanes { lane.at() == to }

  (starts, earlier) = (lanes.map(lane => copy lane.row), rises.size)
  var is_racing = List.filled(lanes.size, false)
  loop {
    // The racers have read the leg and set its rises, and the others are still at its start.
    invariant agree(lanes, rises) and stand_at(lanes, is_racing, from, to)
    invariant go_on_from(lanes, old lanes, from) and (old rises).is_prefix_of(rises)
    decreases is_racing.count(races => not races)

    if keep_pace(edit lanes, edit is_racing, rises, from, to) { return }

    rises.truncate(earlier)
    for p, row in starts {
      invariant go_on_from(lanes, old lanes, from) and every q in 0..p { lanes[q].at() == from }

      lanes[p].go_back(from, row)
    }

    race(edit lanes, is_racing, edit rises, from, to)
  }
}

// Has each lane that isn't racing read the leg alone, with the totals that the rises give. Returns
// false if any finds a hit that beats those, and marks each such lane as racing.
fn keep_pace<S: Key + Owned>(
  edit lanes: [Lane<S>],
  edit is_racing: [Bool],
  rises: [Rise],
  from: Size,
  to: Size,
) -> Bool {
  proved require agree(lanes, rises)
    and stand_at(lanes, is_racing, from, to)
    and have_room(lanes, to)
  claim go_on_from(lanes, old lanes, from)
  claim if result {
    agree(lanes, rises) and every lane in lanes { lane.at() == to }
  } else {
    is_racing.count(races => not races) < (old is_racing).count(races => not races)
  }

  totals = totals_after(rises, from, to)
  var have_kept_pace = true
  for p in 0..lanes.size {
    invariant lanes.size == is_racing.size == (old lanes).size
    invariant every q in p..lanes.size {
      identical(lanes[q], (old lanes)[q]) and is_racing[q] == (old is_racing)[q]
    }

    invariant every q, lane in lanes { lane.goes_on_from((old lanes)[q], (old lanes)[q].at()) }
    invariant if have_kept_pace {
      every q in 0..p { lanes[q].at() == to and lanes[q].has_totals(rises) }
    }

    invariant is_racing.count(races => not races) + Int(not have_kept_pace)
      <= (old is_racing).count(races => not races)

    if is_racing[p] or stays_within(edit lanes[p], totals, from, proof_only(rises)) { continue }
    is_racing[p] = true
    have_kept_pace = false
  }

  have_kept_pace
}

// Reads a symbol for each total. Stops and returns false if one of the lane's own hits beats it.
fn stays_within<S: Key + Owned>(
  edit lane: Lane<S>,
  totals: [Int],
  from: Size,
  rises: ProofOnly<List<Rise>>,
) -> Bool {
  proved require lane.at() == from and from + totals.size <= lane.sequence.size
  proved require are_rises(rises) and lane.has_totals(rises)
  proved require every i, total in totals { total == total_at(rises, from + i + 1) }
  claim lane.goes_on_from(old lane, from)
  claim if result { lane.at() == from + totals.size and lane.has_totals(rises) }

  for i, total in totals {
    invariant lane.goes_on_from(old lane, from) and lane.at() == from + i and lane.has_totals(rises)

    proof total_never_falls(rises, from + i, from + i + 1)
    lane.read_symbol(from + i, total)
    if lane.row.total > total { return false }
  }

  true
}

// Has the racing lanes read the symbols `from..to` side by side, and adds the rises there.
fn race<S: Key + Owned>(
  edit lanes: [Lane<S>],
  is_racing: [Bool],
  edit rises: List<Rise>,
  from: Size,
  to: Size,
) {
  proved require agree(lanes, rises) and stand_at(lanes, is_racing, from, from)
  proved require from <= to and have_room(lanes, to)
  claim agree(lanes, rises) and stand_at(lanes, is_racing, from, to)
  claim go_on_from(lanes, old lanes, from) and (old rises).is_prefix_of(rises)

  var total = if rises.last() is some(last) { last.total } else { 0 }
  for at in from..to {
    invariant agree(lanes, rises) and stand_at(lanes, is_racing, from, at)
    invariant total == total_at(rises, at) == total_at(rises, at + 1)

    spec (earlier_lanes, earlier_rises) = (lanes, rises)
    prove every rise in rises { rise.end <= at }
    if read_together(edit lanes, is_racing, at, total) is some(profile) {
      total = lanes[profile].row.total
      rises.push(Rise { end: at + 1, profile, total })
      prove rises[..rises.size - 1] == earlier_rises
    }

    prove every i in 0..at + 1 { total_at(rises, i) == total_at(earlier_rises, i) }
    prove total == total_at(rises, at + 1) == total_at(rises, at + 2)
    prove every p, lane in lanes { lane.goes_on_from(earlier_lanes[p], earlier_lanes[p].at()) }
    prove every lane in lanes { lane.has_totals(rises) }
  }
}

// The lane has read one more symbol if it's racing, and is otherwise unchanged.
spec fn has_stepped<S: Key + Owned>(lane: Lane<S>, earlier: Lane<S>, is_racing: Bool) -> Bool {
  if not is_racing { return identical(lane, earlier) }
  lane.at() == earlier.at() + 1 and lane.goes_on_from(earlier, earlier.at())
}

// Has the racing lanes read the symbol at `at`, from the total `before`. Returns the one whose hit
// raises the total, if any does.
fn read_together<S: Key + Owned>(
  edit lanes: [Lane<S>],
  is_racing: [Bool],
  at: Size,
  before: Int,
) -> Size? {
  proved require lanes.size == is_racing.size and have_room(lanes, at + 1)
  proved require every p, lane in lanes {
    if is_racing[p] { lane.at() == at and lane.row.total == before }
  }

  claim every p, lane in lanes { has_stepped(lane, (old lanes)[p], is_racing[p]) }
  claim if result is some(p) {
    p < lanes.size
      and is_racing[p]
      and before < lanes[p].row.total <= max_total
      and lanes[p].row.total == lanes[p].best_end(at + 1)
  }

  claim every p, lane in lanes {
    if is_racing[p] {
      lane.row.total == if result is some(q) { lanes[q].row.total } else { before }
    }
  }

  var best: Size? = none, total = before
  for p in 0..lanes.size {
    invariant every q, lane in lanes { has_stepped(lane, (old lanes)[q], q < p and is_racing[q]) }
    invariant every q in 0..p {
      if is_racing[q] { before <= lanes[q].row.total <= total }
    }

    invariant if best is some(q) {
      q < p
        and is_racing[q]
        and before < total
        and total == lanes[q].row.total == lanes[q].best_end(at + 1)
    } else {
      total == before
    }

    if not is_racing[p] { continue }
    lanes[p].read_symbol(at, before)
    own = lanes[p].row.total

    // A tie goes to the run that ends first, and then to the first profile.
    if own > total
        or (own == total and best is some(q) and lanes[p].run_end(at) < lanes[q].run_end(at)) {
      (best, total) = (p, own)
    }
  }

  winner = try best
  spec won = lanes[winner]
  prove total <= max_total
  for p in 0..lanes.size {
    invariant every q, lane in lanes { has_stepped(lane, (old lanes)[q], is_racing[q]) }
    invariant every q, lane in lanes {
      if is_racing[q] {
        lane.row.total <= total and (q >= p or lane.row.total == total)
      }
    }

    invariant identical(lanes[winner], won)

    if is_racing[p] and lanes[p].row.total < total { lanes[p].raise_total(total) }
  }

  winner
}
