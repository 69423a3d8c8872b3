// Decides which columns of an alignment become positions of its profile.

import big { Integer }
import ./crowds { Percent }
import ./fairness
import ./families { Example, Family }
import ./reach { is_partial, spans }

// The column's weighted share of gaps is below the limit, among the examples that reach it.
pub spec fn has_few_gaps<S: Owned>(examples: [Example<S>], column: Int, gap_limit: Int) -> Bool {
  total =
    examples.sum(example => if example.reach.has(column) { example.weight.value() } else { 0 })
  gaps = examples.sum(example => {
    if example.reach.has(column) and example.cells.get(column) is some(none) {
      example.weight.value()
    } else {
      0
    }
  })

  100 * gaps < gap_limit * total
}

// These are all the columns that have few gaps once the rows are weighed, from left to right. Two
// weighings of the same rows can only differ in their denominator, so any one will do.
pub spec fn are_positions<S: Owned>(
  columns: [Size],
  rows: [List<S?>],
  gap_limit: Int,
  near_identical: Int,
) -> Bool {
  rows.size > 0 and any family: Family<S> {
    family.is_weighing_of(rows, near_identical)
      and columns == range_list(0, rows[0].size)
        .filter(column => has_few_gaps(family.examples, column, gap_limit))
  }
}

// Returns the columns whose weighted share of gaps is below the limit, from left to right.
pub fn choose<S: Owned>(examples: [Example<S>], width: Size, gap_limit: Percent) -> List<Size> {
  claim result == range_list(0, width).filter(column => has_few_gaps(examples, column, gap_limit))

  var chosen = List<Size>()
  for column in 0..width {
    invariant chosen
      == range_list(0, column).filter(each => has_few_gaps(examples, each, gap_limit))

    total = families.weight_where(examples, example => example.reach.has(column))
    gaps = families.weight_where(examples, example => {
      example.reach.has(column) and example.cells.get(column) is some(none)
    })

    if is_below(gaps, total, gap_limit) { chosen.push(column) }
  }

  chosen
}

// Missing data never costs the profile a column, whatever the weights and the limit are.
pub proof fn missing_data_takes_no_column<S: Owned>(
  family: Family<S>,
  rows: [List<S?>],
  near_identical: Percent,
  gap_limit: Percent,
  column: Size,
) {
  require family.is_weighing_of(rows, near_identical) and rows.size > 0
  require every row in rows {
    column < row.size
      and (row[column] is not none or (is_partial(row, rows) and not spans(row, column)))
  }

  claim has_few_gaps(family.examples, column, gap_limit)

  reach.some_row_is_complete(rows)
  prove every i in 0..rows.size { family.examples[i].weight.value() > 0 } by {
    fairness.no_crowd_outweighs_a_lone_row(family, rows, near_identical, i)
  }
}

fn is_below(part: Integer, whole: Integer, limit: Percent) -> Bool {
  part.mul_int(100).compare(whole.mul_int(limit)) < 0
}
