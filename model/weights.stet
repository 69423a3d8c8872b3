// Decides how much influence each example has.

part proofs/weights

import big { Integer }
import ./crowds { Percent, Share, crowd, full_stake, is_near, largest_pot, pot, stake }
import ./fractions
import ./reach { Reach, is_reach_of }

// A cell is none where the example has a gap. Outside its reach, that's missing data.
pub data Example<S: Owned> { cells: List<S?>, weight: Integer, reach: Reach }

// Weights are exact fractions, whose common denominator is `unit`. Floats would put a column that's
// exactly at the gap limit on either side of it, depending on the order of the examples.
pub data Family<S: Owned> {
  examples: List<Example<S>>,
  unit: Integer,
  total: Integer,  // The sum of the weights.
}

pub spec fn have_column<S: Owned>(examples: [Example<S>], column: Int) -> Bool {
  every example in examples { column < example.cells.size }
}

// Returns how many independent examples a weight is worth.
pub fn Family.worth(self, weight: Integer) -> F64 { fractions.ratio(weight, @unit) }

// Adds up the weights of the examples that pass a test.
pub fn weight_where<S: Owned>(examples: [Example<S>], passes: fn(Example<S>) -> Bool) -> Integer {
  claim result.value()
    == examples.sum(example => if passes(example) { example.weight.value() } else { 0 })

  var total = fractions.zero()
  for example in examples {
    if passes(example) { total = total.add(example.weight) }
  }

  total
}

// The family holds these rows with their reaches, and each one weighs its stake's share of the
// largest pot it's in.
pub spec fn Family.is_weighing_of(self, rows: [List<S?>], percent: Int) -> Bool {
  @total.value() == @examples.sum(example => example.weight.value())
    and @unit.value() > 0
    and @examples.size == rows.size <= full_stake
    and every i, example in @examples {
      identical(example.cells, rows[i])
        and is_reach_of(example.reach, rows[i], rows)
        and example.weight.value() * largest_pot(rows[i], rows, percent)
          == @unit.value() * stake(rows[i], rows, percent)
    }
}

// Gives each row its stake's share of the largest pot that it's in. The stake alone wouldn't do,
// since an original's copies needn't be near each other. Nor would equal shares, since a row can be
// in a crowd with many copies that aren't near it.
// allow(slow-guard): it goes through the same lists anyway
pub fn weigh<S: Key + Copy + Owned>(rows: [List<S?>], near_identical: Percent) -> Family<S> {
  require rows.all(row => row.size == rows[0].size)
  claim result.is_weighing_of(rows, near_identical)

  if rows.size > full_stake {
    panic("a profile can have at most 232,792,560 different examples")
  }

  shares = crowds.shares(rows, near_identical)
  unit = least_common_multiple(shares.map(share => share.pot))
  reaches = reach.of_rows(rows)
  examples = List.filled_by(rows.size, i => {
    Example { cells: rows[i], weight: part_of(unit, shares[i]), reach: reaches[i] }
  })

  Family { total: weight_where(examples, _ => true), examples, unit }
}

// A row that has no near copy weighs one unit, and no row and its near copies together weigh more.
// Nor is any row left without a say.
pub proof fn no_crowd_outweighs_a_lone_row<S: Owned>(
  family: Family<S>,
  rows: [List<S?>],
  percent: Percent,
  i: Size,
) {
  require family.is_weighing_of(rows, percent) and i < rows.size

  spec weight = family.examples[i].weight.value()
  spec copies = family.examples.filter(example => is_near(rows[i], example.cells, percent))

  claim copies.sum(example => example.weight.value()) <= family.unit.value()
  claim if copies.size == 1 { weight == family.unit.value() }
  claim weight > 0

  crowds.is_near_itself(rows[i], percent)
  crowds.alone_has_a_full_pot(rows, i, percent)

  spec shared = pot(rows[i], rows, percent)
  prove shared >= 1

  // Each of the crowd is in a pot at least as large as this one, and so weighs at most its share.
  prove every j in 0..rows.size {
    if is_near(rows[i], rows[j], percent) {
      family.examples[j].weight.value() * shared
        <= family.unit.value() * stake(rows[j], rows, percent)
    }
  }

  weights_fit_the_pot(family.examples, rows[i], rows, percent, shared, family.unit.value())
}

// Near copies count as one against any other row, however many there are. If the rows around a row
// fall into k groups of near copies, and its own crowd has n rows, it weighs more than 1/2nk.
pub proof fn no_crowd_drowns_out_a_row<S: Key + Owned>(
  family: Family<S>,
  rows: [List<S?>],
  percent: Percent,
  i: Size,
  groups: [List<List<S?>>],
) {
  require family.is_weighing_of(rows, percent) and i < rows.size
  require every group in groups { are_all_near(group, percent) }

  // The groups only have to hold the rows that are in a crowd with this one.
  require every center in rows {
    every row in rows {
      if is_near(center, rows[i], percent) and is_near(center, row, percent) {
        groups.any(group => group.has(row))
      }
    }
  }

  claim family.examples[i].weight.value() * 2 * crowd(rows[i], rows, percent) * groups.size
    > family.unit.value()

  stake_is_about_a_share(rows, i, percent)
  prove every center in rows {
    if is_near(center, rows[i], percent) { pot(center, rows, percent) <= groups.size * full_stake }
  } by {
    pot_is_within_groups(center, groups, rows, percent)
  }

  weight_has_a_floor(
    family.examples[i].weight.value(),
    family.unit.value(),
    stake(rows[i], rows, percent),
    largest_pot(rows[i], rows, percent),
    crowd(rows[i], rows, percent),
    groups.size,
  )
}

spec fn are_all_near<S: Exact>(rows: [List<S?>], percent: Int) -> Bool {
  every a in rows {
    every b in rows { is_near(a, b, percent) }
  }
}

fn least_common_multiple(numbers: [Int]) -> Integer {
  proved require every number in numbers { number > 0 }
  claim result.value() > 0, every number in numbers { result.value() % number == 0 }

  var multiple = Integer.from_int(1)
  for number in numbers {
    remainder = divide(multiple, number).remainder.to_int() else never
    multiple = multiple.mul_int(number / number.gcd(remainder))
  }

  multiple
}

fn part_of(unit: Integer, share: Share) -> Integer {
  proved require share.pot > 0 and unit.value() % share.pot == 0
  claim result.value() * share.pot == unit.value() * share.stake

  divide(unit, share.pot).quotient.mul_int(share.stake)
}

fn divide(dividend: Integer, divisor: Int) -> big.Division {
  proved require divisor > 0

  dividend.div_rem_floor(Integer.from_int(divisor)) else never
}
