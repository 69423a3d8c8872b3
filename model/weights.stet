// Decides how much influence each example has.

import big { Integer }

pub type Percent = Int where 1 <= it <= 100

// A cell is none where the example has a gap.
pub data Example<S: Owned> { cells: List<S?>, weight: Integer }

// Weights are exact fractions, whose common denominator is `unit`. Floats would put a column that's
// exactly at the gap limit on either side of it, depending on the order of the examples.
pub data Family<S: Owned> { examples: List<Example<S>>, unit: Integer }

// Returns how many independent examples a weight is worth.
pub fn Family.worth(self, weight: Integer) -> F64 { ratio(weight, @unit) }

pub fn ratio(part: Integer, whole: Integer) -> F64 {
  part.divide_to_float(whole) else panic("weights are positive")
}

pub fn zero() -> Integer { Integer.from_int(0) }

// Adds up the weights of the examples whose cells pass a test.
pub fn weight_where<S: Owned>(examples: [Example<S>], passes: fn([S?]) -> Bool) -> Integer {
  var total = zero()
  for example in examples {
    if passes(example.cells) { total = total.add(example.weight) }
  }

  total
}

// Keeps the first of each set of equal rows.
pub fn without_repeats<S: Key + Copy + Owned>(rows: [List<S?>]) -> List<List<S?>> {
  var kept = List<List<S?>>()
  for row in rows {
    if not kept.has(row) { kept.push(row) }
  }

  kept
}

// Gives each row the weight 1/n, where n counts the rows that are near it, including itself.
pub fn weigh<S: Key + Copy + Owned>(rows: [List<S?>], near_identical: Percent) -> Family<S> {
  crowds = crowd_sizes(numbered(rows), near_identical)
  unit = least_common_multiple(crowds)
  examples = List.filled_by(rows.size, i => {
    Example { cells: rows[i], weight: divide(unit, crowds[i]).quotient }
  })

  Family { examples, unit }
}

// Stands for a gap among numbered symbols.
const gap: u32 = 0

// Numbers the symbols from 1, so that rows are quick to compare whatever their symbols are.
fn numbered<S: Key + Copy + Owned>(rows: [List<S?>]) -> List<List<u32>> {
  var numbers = Map<S, u32>()
  rows.map(row => row.map(cell => {
    symbol = cell else return gap
    next = u32(numbers.size + 1)
    numbers.get_or_insert(symbol, next)
  }))
}

fn crowd_sizes(rows: [List<u32>], near_identical: Percent) -> List<Int> {
  var sizes = List.filled(rows.size, 1)
  for i, row in rows {
    for j in 0..i {
      if are_near(row, rows[j], near_identical) {
        sizes[i] += 1
        sizes[j] += 1
      }
    }
  }

  sizes
}

// Shared gaps don't count as agreement, or one example's long insertion would make all the others
// look alike.
simd fn are_near(a: [u32], b: [u32], near_identical: Percent) -> Bool {
  require a.size == b.size

  var different = 0, occupied = 0
  for column in 0..a.size {
    different += Int(a[column] != b[column])
    occupied += Int((a[column] | b[column]) != gap)
  }

  100 * (occupied - different) >= near_identical * occupied
}

fn least_common_multiple(numbers: [Int]) -> Integer {
  var multiple = Integer.from_int(1)
  for number in numbers {
    remainder = divide(multiple, number).remainder.to_int() else panic("it's below an Int")
    multiple = multiple.mul_int(number / number.gcd(remainder))
  }

  multiple
}

fn divide(dividend: Integer, divisor: Int) -> big.Division {
  dividend.div_rem_floor(Integer.from_int(divisor)) else panic("a crowd is never empty")
}
