// Joins the hits that a long insertion or omission has split one member of a family into.

part proofs/members

import ./hits { Hit, neighbors_are_apart }
import ./stretches { Bounds, Stretch, are_apart }

// A number of symbols.
pub type Distance = Int where it >= 0

// One member of a family, whose hits span the stretch `sequence[start..end]`.
pub type Member {
  pub readonly hits: List<Hit>,
  pub readonly start: Size,
  pub readonly end: Size,
  pub readonly covered_positions: Size,  // A position that's in two hits' runs counts once.
  pub readonly score: F64,               // The sum of its hits' scores.
}
  claim @hits.size > 0 and @start == @hits[0].start and @end == @hits[@hits.size - 1].end
  claim every hit in @hits { @start <= hit.start and hit.end <= @end }
  claim every hit in @hits { hit.run_end <= @hits[@hits.size - 1].run_end }
  claim @covered_positions == covered_below(@hits, @hits[@hits.size - 1].run_end)
  claim identical(@score, total_score(@hits))

Member is Equal

pub Member is Stretch {
  spec fn bounds(self) -> Bounds { Bounds { start: @start, end: @end } }
}

// How many of the positions below `end` are in the run of any of these hits.
spec fn covered_below(pieces: [Hit], end: Int) -> Int {
  range_list(0, end).count(position => pieces.any(hit => hit.run_start <= position < hit.run_end))
}

spec fn total_score(pieces: [Hit]) -> F64 {
  last = pieces.last() else return 0.0
  total_score(pieces[..pieces.size - 1]) + last.score
}

// The later hit is near enough, its run starts later, and the two runs share fewer than half of the
// shorter one's positions.
spec fn belong_together(earlier: Hit, later: Hit, distance: Int) -> Bool {
  shared = max(0, min(earlier.run_end, later.run_end) - max(earlier.run_start, later.run_start))
  later.start - earlier.end <= distance
    and later.run_start > earlier.run_start
    and 2 * shared < earlier.run_end - earlier.run_start
    and 2 * shared < later.run_end - later.run_start
}

// Each hit is in the same member as the one before it just when the two belong together.
pub spec fn follow_the_rule(members: [Member], distance: Int) -> Bool {
  (every member in members { are_chained(member.hits, distance) }) and every k in 1..members.size {
    not belong_together(
      members[k - 1].hits[members[k - 1].hits.size - 1],
      members[k].hits[0],
      distance,
    )
  }
}

spec fn are_chained(pieces: [Hit], distance: Int) -> Bool {
  every i in 1..pieces.size { belong_together(pieces[i - 1], pieces[i], distance) }
}

pub fn join(found: [Hit], distance: Distance) -> List<Member> {
  require neighbors_are_apart(found)
  claim identical(result.flat_map(member => member.hits), found)
  claim are_apart(result) and follow_the_rule(result, distance)

  var members = List<Member>(), first = 0
  for i, hit in found {
    invariant 0 <= first <= i and (i < found.size or first == i)

    // The hits before `first` are in finished members, which are apart and follow the rule.
    invariant identical(members.flat_map(member => member.hits), found[..first])
    invariant are_apart(members) and follow_the_rule(members, distance)

    // The hits from `first` on are one member so far, and aren't part of the one before.
    invariant if first < found.size {
      are_chained(found[first..i + 1], distance) and runs_advance(found[first..i + 1])
    }

    invariant if members.last() is some(last) {
      identical(last.hits[last.hits.size - 1], found[first - 1])
        and (first == found.size or not belong_together(found[first - 1], found[first], distance))
    }

    if i + 1 < found.size and continues(hit, found[i + 1], distance) { continue }
    members.push(member_of(found[first..i + 1]))
    first = i + 1
  }

  members
}

fn continues(earlier: Hit, later: Hit, distance: Distance) -> Bool {
  claim result == belong_together(earlier, later, distance)

  shared = min(earlier.run_end, later.run_end) - later.run_start  // Below 0 if there's a gap.
  shorter = min(earlier.run_end - earlier.run_start, later.run_end - later.run_start)
  later.start - earlier.end <= distance
    and later.run_start > earlier.run_start
    and 2 * shared < shorter
}

// Each run starts and ends later than the one before it.
spec fn runs_advance(pieces: [Hit]) -> Bool {
  every j in 0..pieces.size {
    every i in 0..j {
      pieces[i].run_start < pieces[j].run_start and pieces[i].run_end < pieces[j].run_end
    }
  }
}

fn member_of(pieces: [Hit]) -> Member {
  proved require pieces.size > 0 and are_apart(pieces) and runs_advance(pieces)
  claim identical(result.hits, pieces)

  var covered_positions = 0, covered_to = 0, score = 0.0
  for i, hit in pieces {
    invariant covered_positions == covered_below(pieces[..i], covered_to) <= covered_to

    proof a_run_adds_its_new_positions(pieces[..i + 1], covered_to, hit.run_end)
    covered_positions += hit.run_end - max(hit.run_start, covered_to)
    covered_to = hit.run_end
    score += hit.score
  }

  Member {
    hits: copy pieces,
    start: pieces[0].start,
    end: pieces[pieces.size - 1].end,
    covered_positions,
    score,
  }
}
