// Decides how much influence each example has. fairness.stet proves what that guarantees.

import big { Integer }
import ./crowds { Percent, Share, full_stake, largest_pot, stake }

// Weights are exact fractions, whose common denominator is `unit`. Floats would put a column that's
// exactly at the gap limit on either side of it, depending on the order of the examples.
pub data Weights { by_row: List<Integer>, unit: Integer }

// The row weighs its stake's share of the largest pot that it's in.
pub spec fn is_weight_of<S: Exact>(
  weight: Int,
  unit: Int,
  row: [S?],
  rows: [List<S?>],
  percent: Int,
) -> Bool {
  weight * largest_pot(row, rows, percent) == unit * stake(row, rows, percent)
}

// Gives each row its stake's share of the largest pot that it's in. The stake alone wouldn't do,
// since an original's copies needn't be near each other. Nor would equal shares, since a row can be
// in a crowd with many copies that aren't near it.
internal fn of_rows<S: Key + Copy + Owned>(rows: [List<S?>], near_identical: Percent) -> Weights {
  proved require every row in rows { row.size == rows[0].size }
  claim result.unit.value() > 0 and result.by_row.size == rows.size <= full_stake
  claim every i, weight in result.by_row {
    is_weight_of(weight.value(), result.unit.value(), rows[i], rows, near_identical)
  }

  if rows.size > full_stake {
    panic("a profile can have at most 232,792,560 different examples")
  }

  shares = crowds.shares(rows, near_identical)
  unit = least_common_multiple(shares.map(share => share.pot))
  Weights { by_row: shares.map(share => part_of(unit, share)), unit }
}

fn least_common_multiple(numbers: [Int]) -> Integer {
  proved require every number in numbers { number > 0 }
  claim result.value() > 0, every number in numbers { result.value() % number == 0 }

  var multiple = Integer.from_int(1)
  for number in numbers {
    remainder = divide(multiple, number).remainder.to_int() else never
    multiple = multiple.mul_int(number / number.gcd(remainder))
  }

  multiple
}

fn part_of(unit: Integer, share: Share) -> Integer {
  proved require share.pot > 0 and unit.value() % share.pot == 0
  claim result.value() * share.pot == unit.value() * share.stake

  divide(unit, share.pot).quotient.mul_int(share.stake)
}

fn divide(dividend: Integer, divisor: Int) -> big.Division {
  proved require divisor > 0

  dividend.div_rem_floor(Integer.from_int(divisor)) else never
}
