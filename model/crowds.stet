// Finds the crowds that examples belong to. A crowd is an example and all those that are near it.
//
// An example whose own crowd has n members has a stake of 1/n. A crowd's pot is the sum of its
// members' stakes, so any that are all near each other add at most 1 to it between them.

part proofs/crowds

pub type Percent = Int where 1 <= it <= 100

// Stakes are whole numbers out of this, rounded down. Every number up to 22 divides it.
pub const full_stake = 232_792_560

// An example weighs this fraction.
pub data Share { stake: Int, pot: Int }

// The rows agree in at least this percentage of the columns where either has a symbol.
// Shared gaps don't count as agreement, or one example's long insertion would make all the others
// look alike.
pub spec fn is_near<S: Exact>(a: [S?], b: [S?], percent: Int) -> Bool {
  columns = range_list(0, min(a.size, b.size))
  occupied = columns.count(c => a[c] is not none or b[c] is not none)
  agreeing = columns.count(c => a[c] is not none and identical(a[c], b[c]))
  100 * agreeing >= percent * occupied
}

pub spec fn crowd<S: Exact>(row: [S?], rows: [List<S?>], percent: Int) -> Int {
  rows.count(other => is_near(row, other, percent))
}

pub spec fn stake<S: Exact>(row: [S?], rows: [List<S?>], percent: Int) -> Int {
  claim 0 <= result <= full_stake

  full_stake / max(crowd(row, rows, percent), 1)
}

pub spec fn pot<S: Exact>(center: [S?], rows: [List<S?>], percent: Int) -> Int {
  pot_from(rows, center, rows, percent)
}

// The same, for only the stakes of some of the rows.
pub spec fn pot_from<S: Exact>(
  members: [List<S?>],
  center: [S?],
  rows: [List<S?>],
  percent: Int,
) -> Int {
  members.sum(row => if is_near(center, row, percent) { stake(row, rows, percent) } else { 0 })
}

// The largest pot of any crowd that the row is in.
pub spec fn largest_pot<S: Exact>(row: [S?], rows: [List<S?>], percent: Int) -> Int {
  largest_around(rows, row, rows, percent)
}

// The same, for only the crowds around some of the rows.
spec fn largest_around<S: Exact>(
  centers: [List<S?>],
  row: [S?],
  rows: [List<S?>],
  percent: Int,
) -> Int {
  claim result >= 1
  claim every center in centers {
    if is_near(center, row, percent) { pot(center, rows, percent) <= result }
  }

  claim result == 1 or any center in centers {
    is_near(center, row, percent) and pot(center, rows, percent) == result
  }

  last = centers.last() else return 1
  earlier = largest_around(centers[..centers.size - 1], row, rows, percent)
  if is_near(last, row, percent) { max(earlier, pot(last, rows, percent)) } else { earlier }
}

spec fn are_even<S: Exact>(rows: [List<S?>]) -> Bool {
  every row in rows { row.size == rows[0].size }
}

// Returns each row's stake, and the largest pot that it's in.
internal fn shares<S: Key + Copy + Owned>(rows: [List<S?>], percent: Percent) -> List<Share> {
  proved require are_even(rows) and rows.size <= full_stake
  claim result.size == rows.size
  claim every k, share in result {
    share.stake == stake(rows[k], rows, percent)
      and 1 <= share.pot == largest_pot(rows[k], rows, percent)
  }

  numbers = numbered(rows)
  stakes = crowd_sizes(rows, numbers, percent).map(size => full_stake / size)
  pots = crowd_pots(rows, numbers, stakes, percent)
  List.filled_by(rows.size, i => {
    Share { stake: stakes[i], pot: largest_with(i, stakes[i], rows, numbers, pots, percent) }
  })
}

// Only compares the row with those whose pots are larger than any that it has found.
fn largest_with<S: Owned>(
  i: Size,
  own_stake: Int,
  rows: [List<S?>],
  numbers: [List<u32>],
  pots: [Int],
  percent: Percent,
) -> Int {
  proved require i < rows.size == pots.size and are_even(rows) and are_numbers_of(numbers, rows)
  proved require every k, total in pots { total >= 1 and total == pot(rows[k], rows, percent) }
  proved require own_stake == stake(rows[i], rows, percent)
  claim result == largest_pot(rows[i], rows, percent)

  if own_stake == full_stake {
    proof alone_has_a_full_pot(rows, i, percent)
    return full_stake
  }

  proof is_near_itself(rows[i], percent)
  var largest = pots[i]
  for j, total in pots {
    invariant largest == max(pots[i], largest_around(rows[..j], rows[i], rows, percent))

    proof numbers_are_as_near(numbers[i], numbers[j], rows[i], rows[j], percent)
    if total > largest and are_near(numbers[i], numbers[j], percent) { largest = total }
  }

  largest
}

// Returns the pot of the crowd around each row.
fn crowd_pots<S: Owned>(
  rows: [List<S?>],
  numbers: [List<u32>],
  stakes: [Int],
  percent: Percent,
) -> List<Int> {
  proved require are_even(rows) and are_numbers_of(numbers, rows)
  proved require stakes.size == rows.size <= full_stake
  proved require every k, own in stakes { 1 <= own == stake(rows[k], rows, percent) }
  claim result.size == rows.size
  claim every k, total in result { total >= 1 and total == pot(rows[k], rows, percent) }

  var pots = List<Int>()
  for i, own in stakes {
    invariant pots.size == i
    invariant every k in 0..i { 1 <= pots[k] == pot_from(rows[..i], rows[k], rows, percent) }
    invariant every k in 0..i { pots[k] <= i * full_stake }

    var total = own
    for j in 0..i {
      invariant pots.size == i, total == own + pot_from(rows[..j], rows[i], rows, percent)
      invariant 1 <= total <= (j + 1) * full_stake
      invariant every k in 0..i { 1 <= pots[k] <= (i + Int(k < j)) * full_stake }

      // The rows before j have been compared with row i, and the others haven't yet.
      invariant every k in 0..j { pots[k] == pot_from(rows[..i + 1], rows[k], rows, percent) }
      invariant every k in j..i { pots[k] == pot_from(rows[..i], rows[k], rows, percent) }

      proof numbers_are_as_near(numbers[i], numbers[j], rows[i], rows[j], percent)
      proof full_stakes_are_apart(rows, i, j, percent)

      // A row with a full stake is near no other, so it needn't be compared again.
      if own < full_stake and stakes[j] < full_stake and are_near(numbers[i], numbers[j], percent) {
        total += stakes[j]
        pots[j] += own
      }
    }

    pots.push(total)
  }

  pots
}

// Returns how many rows are near each row, including itself.
fn crowd_sizes<S: Owned>(rows: [List<S?>], numbers: [List<u32>], percent: Percent) -> List<Int> {
  proved require are_even(rows) and are_numbers_of(numbers, rows)
  claim result.size == rows.size
  claim every k, size in result { size >= 1 and size == crowd(rows[k], rows, percent) }

  var sizes = List<Int>()
  for i in 0..rows.size {
    invariant every k in 0..i { 1 <= sizes[k] == crowd(rows[k], rows[..i], percent) }

    var size = 1
    for j in 0..i {
      invariant sizes.size == i, size == 1 + crowd(rows[i], rows[..j], percent)

      // The rows before j have been compared with row i, and the others haven't yet.
      invariant every k in 0..j { 1 <= sizes[k] == crowd(rows[k], rows[..i + 1], percent) }
      invariant every k in j..i { 1 <= sizes[k] == crowd(rows[k], rows[..i], percent) }

      proof numbers_are_as_near(numbers[i], numbers[j], rows[i], rows[j], percent)
      if are_near(numbers[i], numbers[j], percent) {
        size += 1
        sizes[j] += 1
      }
    }

    proof is_near_itself(rows[i], percent)
    sizes.push(size)
  }

  sizes
}

// Stands for a gap among numbered symbols.
const gap: u32 = 0

// Numbers the symbols from 1, so that rows are quick to compare whatever their symbols are.
fn numbered<S: Key + Copy + Owned>(rows: [List<S?>]) -> List<List<u32>> {
  claim are_numbers_of(result, rows)

  numbers = symbol_numbers(rows)
  rows.map(row => row.map(cell => {
    symbol = cell else return gap
    numbers.get(symbol) else never
  }))
}

spec fn are_numbers_of<S: Exact>(numbers: [List<u32>], rows: [List<S?>]) -> Bool {
  numbers.size == rows.size and every i in 0..rows.size {
    every j in 0..rows.size { stand_for(numbers[i], numbers[j], rows[i], rows[j]) }
  }
}

// The numbers x and y have gaps, and agree, just where the rows a and b do.
spec fn stand_for<S: Exact>(x: [u32], y: [u32], a: [S?], b: [S?]) -> Bool {
  x.size == a.size and y.size == b.size and every c in 0..min(a.size, b.size) {
    (x[c] == gap) == (a[c] is none)
      and (y[c] == gap) == (b[c] is none)
      and (x[c] == y[c]) == identical(a[c], b[c])
  }
}

fn symbol_numbers<S: Key + Copy + Owned>(rows: [List<S?>]) -> Map<S, u32> {
  claim every row in rows {
    every cell in row {
      if cell is some(symbol) { result.has(symbol) }
    }
  }

  claim every a, x in result {
    x != gap and every b, y in result {
      if x == y { a == b }
    }
  }

  var numbers = Map<S, u32>()
  for row in rows {
    invariant every a, x in numbers {
      0 < x <= numbers.size and every b, y in numbers {
        if x == y { a == b }
      }
    }

    for cell in row {
      if cell is some(symbol) and not numbers.has(symbol) {
        numbers[symbol] = u32.of(numbers.size + 1) else panic("there are fewer than 2^32 symbols")
      }
    }
  }

  numbers
}

// The same as `is_near`, for numbered symbols.
spec fn numbers_agree(x: [u32], y: [u32], percent: Int) -> Bool {
  columns = range_list(0, min(x.size, y.size))
  occupied = columns.count(c => x[c] != gap or y[c] != gap)
  agreeing = columns.count(c => x[c] != gap and x[c] == y[c])
  100 * agreeing >= percent * occupied
}

// A block's counts are narrow, so that more of them fit in a vector.
const block_size = 128

simd fn are_near(a: [u32], b: [u32], near_identical: Percent) -> Bool {
  require a.size == b.size
  claim result == numbers_agree(a, b, near_identical)

  var different = 0, occupied = 0, done: Size = 0
  while done < a.size {
    invariant done <= a.size and 0 <= different <= occupied <= done
    invariant occupied == range_list(0, done).count(c => a[c] != gap or b[c] != gap)
    invariant occupied - different == range_list(0, done).count(c => a[c] != gap and a[c] == b[c])

    end = min(done + block_size, a.size)
    var newly_different: u32 = 0, newly_occupied: u32 = 0
    for column in done..end {
      invariant newly_different <= newly_occupied <= column - done
      invariant occupied + newly_occupied
        == range_list(0, column).count(c => a[c] != gap or b[c] != gap)
      invariant occupied + newly_occupied - different - newly_different
        == range_list(0, column).count(c => a[c] != gap and a[c] == b[c])

      newly_different += u32(a[column] != b[column])
      newly_occupied += u32((a[column] | b[column]) != gap)
    }

    (different, occupied, done) =
      (different + Int(newly_different), occupied + Int(newly_occupied), end)

    // Give up if they wouldn't be near even if all the other columns agreed.
    most = occupied + a.size - done
    if 100 * (most - different) < near_identical * most {
      proof stay_apart(a, b, done, near_identical)
      return false
    }
  }

  100 * (occupied - different) >= near_identical * occupied
}
