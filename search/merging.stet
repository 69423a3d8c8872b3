// Merges the hits of several profiles into one list, in which none overlap.

import ./hits { Hit }
import ./scores { ThresholdScore }

// A hit, and the number of the profile that found it, which is that profile's index in the list.
pub data LabeledHit { profile: Size, hit: Hit }

// Takes each profile's own hits, and returns those that exceed the threshold by the most in total
// without overlapping, from left to right.
pub fn merge(take found: List<List<Hit>>, threshold: ThresholdScore) -> List<LabeledHit> {
  var candidates = labeled(found)

  // This is the order in which hits win ties. The sort is stable, so the profiles' order is next.
  candidates.sort_by(candidate => (candidate.hit.end, candidate.hit.run_end))
  best_choice(candidates, threshold)
}

fn labeled(take found: List<List<Hit>>) -> List<LabeledHit> {
  var all = List<LabeledHit>()
  for profile, own in take found {
    for hit in take own { all.push(LabeledHit { profile, hit }) }
  }

  all
}

// The candidates are in the order of their ends.
fn best_choice(take candidates: List<LabeledHit>, threshold: ThresholdScore) -> List<LabeledHit> {
  totals = best_totals(candidates, threshold)

  var left = candidates, chosen = List<LabeledHit>(), unclaimed = Int.max_value()
  while left.pop() is some(candidate) {
    if candidate.hit.end <= unclaimed and totals[left.size] < totals[left.size + 1] {
      unclaimed = candidate.hit.start
      chosen.push(candidate)
    }
  }

  chosen.reverse()
  chosen
}

// Returns the most that a choice among the first n candidates can gain, for each n. Each profile's
// own total fits in an Int, but a mix of their hits may not.
fn best_totals(candidates: [LabeledHit], threshold: ThresholdScore) -> List<i128> {
  var totals: List<i128> = [0]
  for i, candidate in candidates {
    clear = candidates[..i].partition_point(earlier => earlier.hit.end <= candidate.hit.start)
    totals.push(max(totals[i], totals[clear] + candidate.hit.units - threshold))
  }

  totals
}
