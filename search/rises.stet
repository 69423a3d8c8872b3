// The most that hits can gain by each point of a sequence, kept as the places where that rises.

part proofs/rises

import ./rows { max_total }

// A hit of this profile that ends at `end` raises the total to `total`.
pub data Rise { end: Size, profile: Size, total: Int }

// The total after `at` symbols.
pub spec fn total_at(rises: [Rise], at: Int) -> Int {
  last = rises.last() else return 0
  if last.end <= at { last.total } else { total_at(rises[..rises.size - 1], at) }
}

// Each rise is later and higher than those before it.
pub spec fn are_rises(rises: [Rise]) -> Bool {
  (every rise in rises { rise.end > 0 and 0 < rise.total <= max_total })
    and every j in 0..rises.size {
      every i in 0..j {
        rises[i].end < rises[j].end and rises[i].total < rises[j].total
      }
    }
}

// Returns the total after each of the symbols `from..to`.
internal fn totals_after(rises: [Rise], from: Size, to: Size) -> List<Int> {
  proved require from <= to and are_rises(rises)
  claim result.size == to - from
  claim every i, total in result { total == total_at(rises, from + i + 1) }

  var totals = List<Int>(), passed = rises.partition_point(rise => rise.end <= from)
  for at in from..to {
    invariant totals.size == at - from and have_passed(rises, passed, at)

    if passed < rises.size and rises[passed].end == at + 1 { passed += 1 }
    totals.push(if passed == 0 { 0 } else { rises[passed - 1].total })
  }

  totals
}
