// A family's examples, each with its weight and its reach. A profile is estimated from these.

import big { Integer }
import ./crowds { Percent, full_stake }
import ./fractions
import ./reach { Reach, is_reach_of }
import ./weights { is_weight_of }

// A cell is none where the example has a gap. Outside its reach, that's missing data.
pub data Example<S: Owned> { cells: List<S?>, weight: Integer, reach: Reach }

pub data Family<S: Owned> {
  examples: List<Example<S>>,
  unit: Integer,   // The weights' common denominator.
  total: Integer,  // The sum of the weights.
}

pub spec fn have_column<S: Owned>(examples: [Example<S>], column: Int) -> Bool {
  every example in examples { column < example.cells.size }
}

// Returns how many independent examples a weight is worth.
pub fn Family.worth(self, weight: Integer) -> F64 { fractions.ratio(weight, @unit) }

// Adds up the weights of the examples that pass a test.
pub fn weight_where<S: Owned>(examples: [Example<S>], passes: fn(Example<S>) -> Bool) -> Integer {
  claim result.value()
    == examples.sum(example => if passes(example) { example.weight.value() } else { 0 })

  var total = fractions.zero()
  for example in examples {
    if passes(example) { total = total.add(example.weight) }
  }

  total
}

// The family holds these rows, with their weights and their reaches.
pub spec fn Family.is_weighing_of(self, rows: [List<S?>], percent: Int) -> Bool {
  @total.value() == @examples.sum(example => example.weight.value())
    and @unit.value() > 0
    and @examples.size == rows.size <= full_stake
    and every i, example in @examples {
      identical(example.cells, rows[i])
        and is_reach_of(example.reach, rows[i], rows)
        and is_weight_of(example.weight.value(), @unit.value(), rows[i], rows, percent)
    }
}

// Makes a family of the rows.
// allow(slow-guard): it goes through the same lists anyway
pub fn weigh<S: Key + Copy + Owned>(rows: [List<S?>], near_identical: Percent) -> Family<S> {
  require rows.all(row => row.size == rows[0].size)
  claim result.is_weighing_of(rows, near_identical)

  (weighed, reaches) = (weights.of_rows(rows, near_identical), reach.of_rows(rows))
  examples = List.filled_by(rows.size, i => {
    Example { cells: rows[i], weight: weighed.by_row[i], reach: reaches[i] }
  })

  Family { total: weight_where(examples, _ => true), examples, unit: weighed.unit }
}
