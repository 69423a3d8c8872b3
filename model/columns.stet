// Decides which columns of an alignment become positions of its profile.

import big { Integer }
import ./crowds { Percent }
import ./weights { Example, Family }

// The column's weighted share of gaps is below the limit.
pub spec fn has_few_gaps<S: Owned>(examples: [Example<S>], column: Int, gap_limit: Int) -> Bool {
  total = examples.sum(example => example.weight.value())
  gaps = examples.sum(example => if example.cells.get(column) is some(none) {
    example.weight.value()
  } else {
    0
  })

  100 * gaps < gap_limit * total
}

// These are all the columns that have few gaps once the rows are weighed, from left to right. Two
// weighings of the same rows can only differ in their denominator, so any one will do.
pub spec fn are_positions<S: Owned>(
  columns: [Size],
  rows: [List<S?>],
  gap_limit: Int,
  near_identical: Int,
) -> Bool {
  rows.size > 0 and any family: Family<S> {
    family.is_weighing_of(rows, near_identical)
      and columns == range_list(0, rows[0].size)
        .filter(column => has_few_gaps(family.examples, column, gap_limit))
  }
}

// Returns the columns whose weighted share of gaps is below the limit, from left to right.
pub fn choose<S: Owned>(examples: [Example<S>], width: Size, gap_limit: Percent) -> List<Size> {
  claim result == range_list(0, width).filter(column => has_few_gaps(examples, column, gap_limit))

  total = weights.weight_where(examples, _ => true)
  var chosen = List<Size>()
  for column in 0..width {
    invariant chosen
      == range_list(0, column).filter(each => has_few_gaps(examples, each, gap_limit))

    gaps = weights.weight_where(examples, cells => cells.get(column) is some(none))
    if is_below(gaps, total, gap_limit) { chosen.push(column) }
  }

  chosen
}

fn is_below(part: Integer, whole: Integer, limit: Percent) -> Bool {
  part.mul_int(100).compare(whole.mul_int(limit)) < 0
}
