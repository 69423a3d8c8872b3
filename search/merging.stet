// Merges the hits of several profiles into one list, in which none overlap.

part proofs/merging

import ./hits { Hit, are_apart }
import ./scores { ThresholdScore }

// A hit, and the number of the profile that found it, which is that profile's index in the list.
pub data LabeledHit { profile: Size, hit: Hit }

// Each hit ends before any later one starts.
pub spec fn never_overlap(choice: [LabeledHit]) -> Bool {
  every j in 0..choice.size {
    every i in 0..j { choice[i].hit.end <= choice[j].hit.start }
  }
}

// The hit is one of those that its profile found.
pub spec fn is_from(one: LabeledHit, found: [List<Hit>]) -> Bool {
  one.profile < found.size and any hit in found[one.profile] { identical(hit, one.hit) }
}

// How much the hits exceed the threshold by, in total.
pub spec fn total_gain(choice: [LabeledHit], threshold: Int) -> Int {
  choice.sum(one => one.hit.units - threshold)
}

// No other choice among the profiles' hits gains more without overlapping.
pub spec fn is_best(choice: [LabeledHit], found: [List<Hit>], threshold: Int) -> Bool {
  every rivals: List<LabeledHit> {
    if never_overlap(rivals) and every rival in rivals { is_from(rival, found) } {
      total_gain(rivals, threshold) <= total_gain(choice, threshold)
    }
  }
}

// The hit has a symbol in common with one of the choice, which may be the hit itself.
pub spec fn is_touched(hit: Hit, choice: [LabeledHit]) -> Bool {
  any one in choice { one.hit.start < hit.end and hit.start < one.hit.end }
}

// Takes each profile's own hits, and returns those that exceed the threshold by the most in total
// without overlapping, from left to right.
pub fn merge(take found: List<List<Hit>>, threshold: ThresholdScore) -> List<LabeledHit> {
  claim never_overlap(result)
  claim every one in result { is_from(one, old found) }
  claim is_best(result, old found, threshold)
  claim every own in old found {
    every hit in own { hit.units <= threshold or is_touched(hit, result) }
  }

  claim if old found is [own] and are_apart(own) and every hit in own { hit.units > threshold } {
    identical(result.map(one => one.hit), own)
  }

  spec given = found
  var candidates = labeled(found)

  // This is the order in which hits win ties. The sort is stable, so the profiles' order is next.
  candidates.sort_by(candidate => (candidate.hit.end, candidate.hit.run_end))
  chosen = best_choice(candidates, threshold)
  proof one_profile_keeps_its_hits(given, chosen, threshold)
  chosen
}

spec fn is_among(one: LabeledHit, candidates: [LabeledHit]) -> Bool {
  any candidate in candidates { identical(candidate, one) }
}

fn labeled(take found: List<List<Hit>>) -> List<LabeledHit> {
  claim every one in result { is_from(one, old found) }
  claim every profile, own in old found {
    every hit in own { is_among(LabeledHit { profile, hit }, result) }
  }

  var all = List<LabeledHit>()
  for profile, own in take found {
    for hit in take own { all.push(LabeledHit { profile, hit }) }
  }

  all
}

spec fn ends_rise(candidates: [LabeledHit]) -> Bool {
  every j in 0..candidates.size {
    every i in 0..j { candidates[i].hit.end <= candidates[j].hit.end }
  }
}

fn best_choice(take candidates: List<LabeledHit>, threshold: ThresholdScore) -> List<LabeledHit> {
  spec all = old candidates

  proved require ends_rise(candidates)
  claim never_overlap(result) and every one in result { is_among(one, all) }
  claim every rivals: List<LabeledHit> {
    if never_overlap(rivals) and every rival in rivals { is_among(rival, all) } {
      total_gain(rivals, threshold) <= total_gain(result, threshold)
    }
  }

  claim every one in all { one.hit.units <= threshold or is_touched(one.hit, result) }

  totals = best_totals(candidates, threshold)

  var left = candidates, chosen = List<LabeledHit>(), unclaimed = Int.max_value()
  spec var free = all.size
  while left.pop() is some(candidate) {
    invariant every one in chosen { unclaimed <= one.hit.start and is_among(one, all) }

    // The first `free` candidates are left and end in time, and they gain the rest of the total.
    invariant 0 <= free <= left.size
    invariant every i in 0..left.size { (i < free) == (all[i].hit.end <= unclaimed) }
    invariant total_gain(chosen, threshold) + totals[free] == totals[all.size]

    // Any other is touched, or else a hit that touches it is still to be chosen.
    invariant every i in free..all.size {
      all[i].hit.units <= threshold
        or is_touched(all[i].hit, chosen)
        or (all[i].hit.end <= unclaimed
          and clear_of(all, i) <= free
          and totals[clear_of(all, i)] < totals[free])
    }

    if candidate.hit.end <= unclaimed {
      spec free = left.size
      if totals[left.size] < totals[left.size + 1] {
        spec free = clear_of(all, left.size)
        unclaimed = candidate.hit.start
        chosen.push(candidate)
      }
    }
  }

  prove every rivals: List<LabeledHit> {
    if never_overlap(rivals) and every rival in rivals { is_among(rival, all) } {
      total_gain(rivals, threshold) <= totals[all.size]
    }
  } by {
    no_choice_beats_the_total(all, totals, threshold, rivals, all.size)
  }

  chosen.reverse()
  chosen
}

// How many candidates end by the start of the one at `i`.
spec fn clear_of(candidates: [LabeledHit], i: Int) -> Int {
  claim 0 <= result <= max(i, 0)

  if not (0 <= i < candidates.size) { return 0 }
  candidates[..i].find_where(earlier => earlier.hit.end > candidates[i].hit.start) else i
}

// Each total is the better of leaving out the last candidate and of choosing it.
spec fn are_totals(totals: [i128], candidates: [LabeledHit], threshold: Int) -> Bool {
  0 < totals.size <= candidates.size + 1
    and totals[0] == 0
    and (every j in 0..totals.size {
      every i in 0..j { totals[i] <= totals[j] }
    })
    and every i in 0..totals.size - 1 {
      totals[i + 1]
        == max(totals[i], totals[clear_of(candidates, i)] + candidates[i].hit.units - threshold)
    }
}

// Returns the most that a choice among the first n candidates can gain, for each n. Each profile's
// own total fits in an Int, but a mix of their hits may not.
fn best_totals(candidates: [LabeledHit], threshold: ThresholdScore) -> List<i128> {
  proved require ends_rise(candidates)
  claim result.size == candidates.size + 1 and are_totals(result, candidates, threshold)

  var totals: List<i128> = [0]
  for i, candidate in candidates {
    invariant totals.size == i + 1 and are_totals(totals, candidates, threshold)
    invariant totals[i] <= i * Int.max_value()

    clear = candidates[..i].partition_point(earlier => earlier.hit.end <= candidate.hit.start)
    totals.push(max(totals[i], totals[clear] + candidate.hit.units - threshold))
  }

  totals
}
