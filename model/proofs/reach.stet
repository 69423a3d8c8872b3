// Lemmas about which examples are partial.

part of reach

proof fn most_exceed_what_the_median_does(sizes: [Int], bar: Int) {
  spec middle = (sizes.size - 1) / 2

  require sizes.size > 0 and every j in 0..sizes.size {
    every i in 0..j { sizes[i] <= sizes[j] }
  }

  claim (sizes[middle] > bar) == (2 * sizes.count(size => size > bar) > sizes.size)

  spec split = if sizes[middle] > bar { middle } else { middle + 1 }
  prove sizes.count(size => size > bar)
    == sizes[..split].count(size => size > bar) + sizes[split..].count(size => size > bar)
}

// The row with the most symbols isn't partial, so every column is reached.
pub proof fn some_row_is_complete<S: Exact>(rows: [List<S?>]) {
  require rows.size > 0
  claim any row in rows { not is_partial(row, rows) }

  prove not is_partial(rows[fullest(rows)], rows)
}

// The index of a row with the most symbols.
spec fn fullest<S: Exact>(rows: [List<S?>]) -> Int {
  claim if rows.size > 0 {
    0 <= result < rows.size and every row in rows { symbols_in(row) <= symbols_in(rows[result]) }
  }

  if rows.size <= 1 { return 0 }
  (earlier, last) = (fullest(rows[..rows.size - 1]), rows.size - 1)
  if symbols_in(rows[last]) > symbols_in(rows[earlier]) { last } else { earlier }
}
