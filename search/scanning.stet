// Reads a sequence with all of a search's profiles.
//
// Each profile has its own lane of rows, but they share one total. So a hit can begin wherever any
// profile's hit ends, and all of them compete.
//
// The plain way to share it is to race the lanes. They all read one symbol, and if any hits end
// there and beat the total, the best of those raises it for every lane. But racing them all takes
// up to nine times as long once they don't fit in the processor's cache. So the sequence is cut
// into short legs, and each leg is read in up to three passes, which give the same rows:
//
// 1. Each lane tries the leg alone. If none finds a hit, the leg is done. Otherwise the total will
//    rise, which changes every lane's rows, so they all go back to the leg's start.
// 2. The lanes that found a hit race, and that settles where the total rises.
// 3. Each of the others keeps pace: it reads the leg alone, with the totals from the race. It found
//    no hit that beats the old total, so it can't find one that beats those.

part proofs/scanning

import ./lanes { Lane }
import ./rises { Rise, are_rises, total_at, total_never_falls, totals_after }
import ./rows { max_total }
import ./scores { Scores }
import ./terms { Terms }

// A leg is long enough to be worth bringing a profile into the processor's cache for, and short
// enough that few profiles have a hit in it.
const leg_size = 128

// The lanes have the totals that the rises give, and each rise is the end of a hit in its lane.
pub spec fn agree<S: Key + Owned>(lanes: [Lane<S>], rises: [Rise]) -> Bool {
  are_rises(rises) and (every lane in lanes { lane.has_totals(rises) }) and every rise in rises {
    rise.profile < lanes.size
      and rise.end <= lanes[rise.profile].at()
      and rise.total == lanes[rise.profile].best_end(rise.end)
  }
}

// There's a lane for each profile, which has read this many symbols.
pub spec fn have_read<S: Key + Owned>(
  lanes: [Lane<S>],
  at: Int,
  profiles: [read Scores<S>],
  sequence: [S],
  terms: Terms,
) -> Bool {
  lanes.size == profiles.size and every p, lane in lanes {
    lane.at() == at and lane.is_for(profiles[p], sequence, terms)
  }
}

// Reads the whole sequence. Returns each profile's lane, and the places where the total rises.
pub fn scan<S: Key + Owned>(
  profiles: [read Scores<S>],
  sequence: [S],
  terms: Terms,
) -> (List<Lane<S>>, List<Rise>) {
  claim have_read(result.0, sequence.size, profiles, sequence, terms) and agree(result.0, result.1)

  var lanes = profiles.map(scores => Lane.new(scores, sequence, terms)), rises = List<Rise>()

  // A single lane stays in the cache, so trying a leg first would only have it read its hits twice.
  if lanes.size == 1 {
    race(edit lanes, [true], edit rises, 0, sequence.size)
    return (lanes, rises)
  }

  var from: Size = 0
  while from < sequence.size {
    invariant from <= sequence.size and have_read(lanes, from, profiles, sequence, terms)
    invariant agree(lanes, rises)
    decreases sequence.size - from

    to = min(from + leg_size, sequence.size)
    read_leg(edit lanes, edit rises, from, to)
    from = to
  }

  (lanes, rises)
}

// Reads the symbols `from..to` in every lane, and adds the rises there.
fn read_leg<S: Key + Owned>(edit lanes: [Lane<S>], edit rises: List<Rise>, from: Size, to: Size) {
  proved require agree(lanes, rises) and have_room(lanes, to) and from <= to
  proved require every lane in lanes { lane.at() == from }
  claim agree(lanes, rises) and go_on_from(lanes, old lanes, from)
  claim every lane in lanes { lane.at() == to }

  starts = lanes.map(lane => copy lane.row)
  is_racing = try_leg(edit lanes, from, to)
  if not is_racing.has(true) { return }

  spec tried = lanes
  for p, row in starts {
    invariant go_on_from(lanes, old lanes, from) and every q in 0..p { lanes[q].at() == from }

    lanes[p].go_back(from, row)
  }

  race(edit lanes, is_racing, edit rises, from, to)
  keep_pace(edit lanes, is_racing, rises, from, to, proof_only(tried))
}

// Has each lane read the symbols `from..to` alone, or up to its first hit. Returns which found one.
fn try_leg<S: Key + Owned>(edit lanes: [Lane<S>], from: Size, to: Size) -> List<Bool> {
  proved require from <= to and have_room(lanes, to) and every lane in lanes { lane.at() == from }
  claim result.size == lanes.size and go_on_from(lanes, old lanes, from)
  claim every p, lane in lanes { result[p] or finds_nothing(lane, from, to) }

  var has_hit = List.filled(lanes.size, false)
  for p in 0..lanes.size {
    invariant every q in p..lanes.size { identical(lanes[q], (old lanes)[q]) }

    // A lane that has found no hit has read the whole leg, and still has the old total.
    invariant every q in 0..p { has_hit[q] or finds_nothing(lanes[q], from, to) }

    has_hit[p] = finds_hit(edit lanes[p], from, to)
  }

  has_hit
}

// Reads the symbols `from..to`, but stops and returns true if a hit raises the lane's total.
fn finds_hit<S: Key + Owned>(edit lane: Lane<S>, from: Size, to: Size) -> Bool {
  proved require lane.at() == from <= to <= lane.sequence.size
  claim lane.goes_on_from(old lane, from) and (result or finds_nothing(lane, from, to))

  total = lane.row.total
  for at in from..to {
    lane.read_symbol(at, total)
    if lane.row.total > total { return true }
  }

  false
}

// Has the racing lanes read the symbols `from..to` side by side, and adds the rises there.
fn race<S: Key + Owned>(
  edit lanes: [Lane<S>],
  is_racing: [Bool],
  edit rises: List<Rise>,
  from: Size,
  to: Size,
) {
  proved require agree(lanes, rises) and stand_at(lanes, is_racing, from, from)
  proved require from <= to and have_room(lanes, to)
  claim agree(lanes, rises) and stand_at(lanes, is_racing, from, to)
  claim go_on_from(lanes, old lanes, from) and (old rises).is_prefix_of(rises)

  var total = if rises.last() is some(last) { last.total } else { 0 }
  for at in from..to {
    invariant agree(lanes, rises) and stand_at(lanes, is_racing, from, at)
    invariant total == total_at(rises, at) == total_at(rises, at + 1)

    // Every rise so far is before this symbol's, so a new one goes at the end.
    prove every rise in rises { rise.end <= at }
    spec (earlier_lanes, earlier_rises) = (lanes, rises)

    if read_together(edit lanes, is_racing, at, total) is some(leader) {
      total = lanes[leader].row.total
      rises.push(Rise { end: at + 1, profile: settle_tie(lanes, is_racing, at, leader), total })
      raise_totals(edit lanes, is_racing, total)
      prove rises[..rises.size - 1] == earlier_rises
    }

    // A rise here changes no earlier total, so every lane still has the totals that the rises give.
    prove every i in 0..at + 1 { total_at(rises, i) == total_at(earlier_rises, i) }
    prove total == total_at(rises, at + 1) == total_at(rises, at + 2)
    prove every p, lane in lanes { lane.goes_on_from(earlier_lanes[p], earlier_lanes[p].at()) }
    prove every lane in lanes { lane.has_totals(rises) }
  }
}

// Has the racing lanes read the symbol at `at`, from the total `before`. If that raises any
// of their totals, returns the first lane with the highest.
fn read_together<S: Key + Owned>(
  edit lanes: [Lane<S>],
  is_racing: [Bool],
  at: Size,
  before: Int,
) -> Size? {
  proved require lanes.size == is_racing.size and have_room(lanes, at + 1)
  proved require every p, lane in lanes {
    if is_racing[p] { lane.at() == at and lane.row.total == before }
  }

  claim every p, lane in lanes { has_stepped(lane, (old lanes)[p], is_racing[p]) }
  claim if result is some(p) {
    p < lanes.size and is_racing[p] and lanes[p].row.total > before
  }

  claim every p, lane in lanes {
    highest = if result is some(q) { lanes[q].row.total } else { before }
    if is_racing[p] {
      lane.row.total == max(before, lane.best_end(at + 1)) <= highest
    }
  }

  var leader: Size? = none, total = before
  for p in 0..lanes.size {
    invariant every q, lane in lanes { has_stepped(lane, (old lanes)[q], q < p and is_racing[q]) }
    invariant if leader is some(q) {
      q < p and is_racing[q] and before < total == lanes[q].row.total
    } else {
      total == before
    }

    if not is_racing[p] { continue }
    lanes[p].read_symbol(at, before)
    if lanes[p].row.total > total { (leader, total) = (p, lanes[p].row.total) }
  }

  leader
}

// Returns the lane whose hit wins, of the leader and the later racers that reached the same total
// with the symbol at `at`. A tie goes to the run that ends first, and then to the first profile.
fn settle_tie<S: Key + Owned>(lanes: [Lane<S>], is_racing: [Bool], at: Size, leader: Size) -> Size {
  proved require leader < lanes.size == is_racing.size and is_racing[leader]
  claim result < lanes.size and is_racing[result]
  claim lanes[result].row.total == lanes[leader].row.total

  var winner = leader
  for p in leader + 1..lanes.size {
    is_tied = is_racing[p] and lanes[p].row.total == lanes[leader].row.total
    if is_tied and lanes[p].run_end(at) < lanes[winner].run_end(at) { winner = p }
  }

  winner
}

// Raises every racing lane to the winner's total, so that its next hit can begin from there.
fn raise_totals<S: Key + Owned>(edit lanes: [Lane<S>], is_racing: [Bool], total: Int) {
  proved require lanes.size == is_racing.size and total <= max_total
  proved require every p, lane in lanes {
    if is_racing[p] { lane.at() > 0 and lane.row.total <= total }
  }

  claim every p, lane in lanes { is_raised(lane, (old lanes)[p], is_racing[p], total) }

  for p in 0..lanes.size {
    invariant every q, lane in lanes {
      is_raised(lane, (old lanes)[q], q < p and is_racing[q], total)
    }

    if is_racing[p] and lanes[p].row.total < total { lanes[p].raise_total(total) }
  }
}

// Has each lane that didn't race read the symbols `from..to` alone, with the totals that the rises
// give. `tried` has the lanes as they were once they had tried the leg.
fn keep_pace<S: Key + Owned>(
  edit lanes: [Lane<S>],
  is_racing: [Bool],
  rises: [Rise],
  from: Size,
  to: Size,
  tried: ProofOnly<List<Lane<S>>>,
) {
  proved require agree(lanes, rises) and stand_at(lanes, is_racing, from, to)
  proved require have_room(lanes, to) and go_on_from(lanes, tried, from)
  proved require every p, lane in tried { is_racing[p] or finds_nothing(lane, from, to) }
  claim agree(lanes, rises) and go_on_from(lanes, old lanes, from)
  claim every lane in lanes { lane.at() == to }

  totals = totals_after(rises, from, to)
  for p in 0..lanes.size {
    invariant every q in p..lanes.size { identical(lanes[q], (old lanes)[q]) }
    invariant every q in 0..p { lanes[q].at() == to and lanes[q].has_totals(rises) }

    if is_racing[p] { continue }
    read_with_totals(edit lanes[p], totals, from, proof_only(rises), proof_only(tried[p]))
  }
}

// Reads a symbol for each total, in a lane that found nothing when it tried them.
fn read_with_totals<S: Key + Owned>(
  edit lane: Lane<S>,
  totals: [Int],
  from: Size,
  rises: ProofOnly<List<Rise>>,
  tried: ProofOnly<Lane<S>>,
) {
  spec to = from + totals.size

  proved require lane.at() == from and lane.goes_on_from(tried, from)
  proved require finds_nothing(tried, from, to) and are_rises(rises) and lane.has_totals(rises)
  proved require every i, total in totals { total == total_at(rises, from + i + 1) }
  claim lane.goes_on_from(old lane, from) and lane.at() == to and lane.has_totals(rises)

  for i, total in totals {
    invariant lane.goes_on_from(old lane, from) and lane.at() == from + i and lane.has_totals(rises)
    invariant lane.row.trails(tried.all[from + i])

    proof total_never_falls(rises, from + i, from + i + 1)
    lane.read_symbol(from + i, total)
    proof a_higher_total_finds_nothing_new(lane, tried, from + i)
  }
}
