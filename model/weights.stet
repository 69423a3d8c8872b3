// Decides how much influence each example has.

import big { Integer }

pub type Percent = Int where 1 <= it <= 100

// A cell is none where the example has a gap.
pub data Example<S: Owned> { cells: List<S?>, weight: Integer }

// Weights are exact fractions, whose common denominator is `unit`. Floats would put a column that's
// exactly at the gap limit on either side of it, depending on the order of the examples.
pub data Family<S: Owned> { examples: List<Example<S>>, unit: Integer }

// Returns how many independent examples a weight is worth.
pub fn Family.worth(self, weight: Integer) -> F64 { ratio(weight, @unit) }

pub fn ratio(part: Integer, whole: Integer) -> F64 {
  part.divide_to_float(whole) else panic("weights are positive")
}

pub fn zero() -> Integer { Integer.from_int(0) }

// Adds up the weights of the examples whose cells pass a test.
pub fn weight_where<S: Owned>(examples: [Example<S>], passes: fn([S?]) -> Bool) -> Integer {
  claim result.value()
    == examples.sum(example => if passes(example.cells) { example.weight.value() } else { 0 })

  var total = zero()
  for example in examples {
    if passes(example.cells) { total = total.add(example.weight) }
  }

  total
}

pub spec fn first_occurrences<T: Exact>(items: [T]) -> [T] {
  claim every item in items { result.has(item) }, every item in result { items.has(item) }
  claim if items.size > 0 { result.size > 0 and identical(result[0], items[0]) }

  last = items.last() else return []
  earlier = items[..items.size - 1]
  if earlier.has(last) { first_occurrences(earlier) } else { first_occurrences(earlier) + [last] }
}

// Keeps the first of each set of equal rows.
pub fn without_repeats<S: Key + Copy + Owned>(rows: [List<S?>]) -> List<List<S?>> {
  claim result == first_occurrences(rows)

  var kept = List<List<S?>>()
  for row in rows {
    if not kept.has(row) { kept.push(row) }
  }

  kept
}

// The rows agree in at least this percentage of the columns where either has a symbol.
spec fn is_near<S: Exact>(a: [S?], b: [S?], percent: Int) -> Bool {
  columns = range_list(0, min(a.size, b.size))
  occupied = columns.count(c => a[c] is not none or b[c] is not none)
  agreeing = columns.count(c => a[c] is not none and identical(a[c], b[c]))
  100 * agreeing >= percent * occupied
}

spec fn crowd<S: Exact>(row: [S?], rows: [List<S?>], percent: Int) -> Int {
  rows.count(other => is_near(row, other, percent))
}

// The family holds these rows, and each one's weight is 1/n, where n rows are near it.
pub spec fn Family.is_weighing_of(self, rows: [List<S?>], percent: Int) -> Bool {
  @unit.value() > 0 and @examples.size == rows.size and every i, example in @examples {
    identical(example.cells, rows[i])
      and example.weight.value() * crowd(rows[i], rows, percent) == @unit.value()
  }
}

// Gives each row the weight 1/n, where n counts the rows that are near it, including itself.
pub fn weigh<S: Key + Copy + Owned>(rows: [List<S?>], near_identical: Percent) -> Family<S> {
  claim result.is_weighing_of(rows, near_identical)

  crowds = crowd_sizes(rows, near_identical)
  unit = least_common_multiple(crowds)
  examples = List.filled_by(rows.size, i => {
    Example { cells: rows[i], weight: divide(unit, crowds[i]).quotient }
  })

  Family { examples, unit }
}

// Stands for a gap among numbered symbols.
const gap: u32 = 0

// Numbers the symbols from 1, so that rows are quick to compare whatever their symbols are.
fn numbered<S: Key + Copy + Owned>(rows: [List<S?>]) -> List<List<u32>> {
  claim result.size == rows.size
  claim every i in 0..rows.size {
    every j in 0..rows.size { stand_for(result[i], result[j], rows[i], rows[j]) }
  }

  numbers = symbol_numbers(rows)
  rows.map(row => row.map(cell => {
    symbol = cell else return gap
    numbers.get(symbol) else panic("every symbol has a number")
  }))
}

// The numbers x and y have gaps, and agree, just where the rows a and b do.
spec fn stand_for<S: Exact>(x: [u32], y: [u32], a: [S?], b: [S?]) -> Bool {
  x.size == a.size and y.size == b.size and every c in 0..min(a.size, b.size) {
    (x[c] == gap) == (a[c] is none)
      and (y[c] == gap) == (b[c] is none)
      and (x[c] == y[c]) == identical(a[c], b[c])
  }
}

fn symbol_numbers<S: Key + Copy + Owned>(rows: [List<S?>]) -> Map<S, u32> {
  claim every row in rows {
    every cell in row {
      if cell is some(symbol) { result.has(symbol) }
    }
  }

  claim every a, x in result {
    x != gap and every b, y in result {
      if x == y { a == b }
    }
  }

  var numbers = Map<S, u32>()
  for row in rows {
    invariant every a, x in numbers {
      0 < x <= numbers.size and every b, y in numbers {
        if x == y { a == b }
      }
    }

    for column, cell in row {
      invariant every done in row[..column] {
        if done is some(symbol) { numbers.has(symbol) }
      }

      if cell is some(symbol) and not numbers.has(symbol) {
        numbers[symbol] = u32(numbers.size + 1)
      }
    }
  }

  numbers
}

fn crowd_sizes<S: Key + Copy + Owned>(rows: [List<S?>], percent: Percent) -> List<Int> {
  claim result.size == rows.size
  claim every k, size in result { size >= 1 and size == crowd(rows[k], rows, percent) }

  numbers = numbered(rows)
  var sizes = List<Int>()
  for i in 0..rows.size {
    invariant every k in 0..i { 1 <= sizes[k] == crowd(rows[k], rows[..i], percent) }

    var size = 1
    for j in 0..i {
      invariant sizes.size == i, size == 1 + crowd(rows[i], rows[..j], percent)

      // The rows before j have been compared with row i, and the others haven't yet.
      invariant every k in 0..j { 1 <= sizes[k] == crowd(rows[k], rows[..i + 1], percent) }
      invariant every k in j..i { 1 <= sizes[k] == crowd(rows[k], rows[..i], percent) }

      proof numbers_are_as_near(numbers[i], numbers[j], rows[i], rows[j], percent)
      if are_near(numbers[i], numbers[j], percent) {
        size += 1
        sizes[j] += 1
      }
    }

    proof is_near_itself(rows[i], percent)
    sizes.push(size)
  }

  sizes
}

proof fn is_near_itself<S: Exact>(row: [S?], percent: Percent) { claim is_near(row, row, percent) }

spec fn numbers_agree(x: [u32], y: [u32], percent: Int) -> Bool {
  columns = range_list(0, min(x.size, y.size))
  occupied = columns.count(c => x[c] != gap or y[c] != gap)
  agreeing = columns.count(c => x[c] != gap and x[c] == y[c])
  100 * agreeing >= percent * occupied
}

proof fn numbers_are_as_near<S: Exact>(x: [u32], y: [u32], a: [S?], b: [S?], percent: Int) {
  require stand_for(x, y, a, b)
  claim numbers_agree(x, y, percent) == is_near(a, b, percent)
  claim numbers_agree(x, y, percent) == is_near(b, a, percent)
}

// Shared gaps don't count as agreement, or one example's long insertion would make all the others
// look alike.
simd fn are_near(a: [u32], b: [u32], near_identical: Percent) -> Bool {
  require a.size == b.size
  claim result == numbers_agree(a, b, near_identical)

  var different = 0, occupied = 0
  for column in 0..a.size {
    invariant occupied == range_list(0, column).count(c => a[c] != gap or b[c] != gap)
    invariant occupied - different == range_list(0, column).count(c => a[c] != gap and a[c] == b[c])

    different += Int(a[column] != b[column])
    occupied += Int((a[column] | b[column]) != gap)
  }

  100 * (occupied - different) >= near_identical * occupied
}

fn least_common_multiple(numbers: [Int]) -> Integer {
  require every number in numbers { number > 0 }
  claim result.value() > 0, every number in numbers { result.value() % number == 0 }

  var multiple = Integer.from_int(1)
  for i, number in numbers {
    invariant multiple.value() > 0, every done in numbers[..i] { multiple.value() % done == 0 }

    remainder = divide(multiple, number).remainder.to_int() else panic("it's below an Int")
    multiple = multiple.mul_int(number / number.gcd(remainder))
  }

  multiple
}

fn divide(dividend: Integer, divisor: Int) -> big.Division {
  dividend.div_rem_floor(Integer.from_int(divisor)) else panic("a crowd is never empty")
}
