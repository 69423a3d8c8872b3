// Counts how many examples are near-identical to each one.

pub type Percent = Int where 1 <= it <= 100

// The rows agree in at least this percentage of the columns where either has a symbol.
// Shared gaps don't count as agreement, or one example's long insertion would make all the others
// look alike.
spec fn is_near<S: Exact>(a: [S?], b: [S?], percent: Int) -> Bool {
  columns = range_list(0, min(a.size, b.size))
  occupied = columns.count(c => a[c] is not none or b[c] is not none)
  agreeing = columns.count(c => a[c] is not none and identical(a[c], b[c]))
  100 * agreeing >= percent * occupied
}

pub spec fn crowd<S: Exact>(row: [S?], rows: [List<S?>], percent: Int) -> Int {
  rows.count(other => is_near(row, other, percent))
}

// Returns how many rows are near each row, including itself.
pub fn crowd_sizes<S: Key + Copy + Owned>(rows: [List<S?>], percent: Percent) -> List<Int> {
  claim result.size == rows.size
  claim every k, size in result { size >= 1 and size == crowd(rows[k], rows, percent) }

  numbers = numbered(rows)
  var sizes = List<Int>()
  for i in 0..rows.size {
    invariant every k in 0..i { 1 <= sizes[k] == crowd(rows[k], rows[..i], percent) }

    var size = 1
    for j in 0..i {
      invariant sizes.size == i, size == 1 + crowd(rows[i], rows[..j], percent)

      // The rows before j have been compared with row i, and the others haven't yet.
      invariant every k in 0..j { 1 <= sizes[k] == crowd(rows[k], rows[..i + 1], percent) }
      invariant every k in j..i { 1 <= sizes[k] == crowd(rows[k], rows[..i], percent) }

      proof numbers_are_as_near(numbers[i], numbers[j], rows[i], rows[j], percent)
      if are_near(numbers[i], numbers[j], percent) {
        size += 1
        sizes[j] += 1
      }
    }

    proof is_near_itself(rows[i], percent)
    sizes.push(size)
  }

  sizes
}

proof fn is_near_itself<S: Exact>(row: [S?], percent: Percent) { claim is_near(row, row, percent) }

// Stands for a gap among numbered symbols.
const gap: u32 = 0

// Numbers the symbols from 1, so that rows are quick to compare whatever their symbols are.
fn numbered<S: Key + Copy + Owned>(rows: [List<S?>]) -> List<List<u32>> {
  claim result.size == rows.size
  claim every i in 0..rows.size {
    every j in 0..rows.size { stand_for(result[i], result[j], rows[i], rows[j]) }
  }

  numbers = symbol_numbers(rows)
  rows.map(row => row.map(cell => {
    symbol = cell else return gap
    numbers.get(symbol) else panic("every symbol has a number")
  }))
}

// The numbers x and y have gaps, and agree, just where the rows a and b do.
spec fn stand_for<S: Exact>(x: [u32], y: [u32], a: [S?], b: [S?]) -> Bool {
  x.size == a.size and y.size == b.size and every c in 0..min(a.size, b.size) {
    (x[c] == gap) == (a[c] is none)
      and (y[c] == gap) == (b[c] is none)
      and (x[c] == y[c]) == identical(a[c], b[c])
  }
}

fn symbol_numbers<S: Key + Copy + Owned>(rows: [List<S?>]) -> Map<S, u32> {
  claim every row in rows {
    every cell in row {
      if cell is some(symbol) { result.has(symbol) }
    }
  }

  claim every a, x in result {
    x != gap and every b, y in result {
      if x == y { a == b }
    }
  }

  var numbers = Map<S, u32>()
  for row in rows {
    invariant every a, x in numbers {
      0 < x <= numbers.size and every b, y in numbers {
        if x == y { a == b }
      }
    }

    for column, cell in row {
      invariant every done in row[..column] {
        if done is some(symbol) { numbers.has(symbol) }
      }

      if cell is some(symbol) and not numbers.has(symbol) {
        numbers[symbol] = u32(numbers.size + 1)
      }
    }
  }

  numbers
}

// The same as `is_near`, for numbered symbols.
spec fn numbers_agree(x: [u32], y: [u32], percent: Int) -> Bool {
  columns = range_list(0, min(x.size, y.size))
  occupied = columns.count(c => x[c] != gap or y[c] != gap)
  agreeing = columns.count(c => x[c] != gap and x[c] == y[c])
  100 * agreeing >= percent * occupied
}

proof fn numbers_are_as_near<S: Exact>(x: [u32], y: [u32], a: [S?], b: [S?], percent: Int) {
  require stand_for(x, y, a, b)
  claim numbers_agree(x, y, percent) == is_near(a, b, percent)
  claim numbers_agree(x, y, percent) == is_near(b, a, percent)
}

simd fn are_near(a: [u32], b: [u32], near_identical: Percent) -> Bool {
  require a.size == b.size
  claim result == numbers_agree(a, b, near_identical)

  var different = 0, occupied = 0
  for column in 0..a.size {
    invariant occupied == range_list(0, column).count(c => a[c] != gap or b[c] != gap)
    invariant occupied - different == range_list(0, column).count(c => a[c] != gap and a[c] == b[c])

    different += Int(a[column] != b[column])
    occupied += Int((a[column] | b[column]) != gap)
  }

  100 * (occupied - different) >= near_identical * occupied
}
