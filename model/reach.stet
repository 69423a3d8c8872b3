// Decides which columns each example says anything about.
//
// The input can't tell missing data from a real omission. So the gaps at an example's ends are only
// taken for missing data if it's far shorter than most of the others.

part proofs/reach

// The columns `start..end`.
pub data Reach { start: Size, end: Size }

pub fn Reach.has(self, column: Int) -> Bool { @start <= column < @end }

spec fn symbols_in<S: Exact>(row: [S?]) -> Int { row.count(cell => cell is not none) }

// More than half of the rows each have more than twice as many symbols as this one.
pub spec fn is_partial<S: Exact>(row: [S?], rows: [List<S?>]) -> Bool {
  2 * rows.count(other => symbols_in(other) > 2 * symbols_in(row)) > rows.size
}

// The column is that of the row's first symbol or its last, or lies between them.
pub spec fn spans<S: Exact>(row: [S?], column: Int) -> Bool {
  (any c in 0..row.size { c <= column and row[c] is not none })
    and any c in 0..row.size { c >= column and row[c] is not none }
}

// A partial row reaches the columns that it spans, and any other reaches all of its columns.
pub spec fn is_reach_of<S: Exact>(reach: Reach, row: [S?], rows: [List<S?>]) -> Bool {
  if not is_partial(row, rows) { return reach.start == 0 and reach.end == row.size }
  every column: Int { reach.has(column) == spans(row, column) }
}

// Returns each row's reach.
pub fn of_rows<S: Owned>(rows: [List<S?>]) -> List<Reach> {
  claim result.size == rows.size and every i, reach in result { is_reach_of(reach, rows[i], rows) }

  if rows.is_empty() { return [] }

  // More than half of the rows have at least this many symbols, and no larger number will do.
  sizes = rows.map(row => symbol_count(row)).sorted()
  median = sizes[(rows.size - 1) / 2]
  prove every row in rows { is_partial(row, rows) == (median > 2 * symbols_in(row)) } by {
    most_exceed_what_the_median_does(sizes, 2 * symbols_in(row))
    prove sizes.count(size => size > 2 * symbols_in(row))
      == rows.count(other => symbols_in(other) > 2 * symbols_in(row))
  }

  rows.map(row => {
    if median > 2 * symbol_count(row) { span(row) } else { Reach { start: 0, end: row.size } }
  })
}

fn symbol_count<S: Owned>(row: [S?]) -> Int {
  claim result == symbols_in(row)

  row.count(cell => cell is not none)
}

fn span<S: Owned>(row: [S?]) -> Reach {
  claim every column: Int { result.has(column) == spans(row, column) }

  first = row.find_where(cell => cell is not none) else return Reach { start: 0, end: 0 }
  last = row.find_last_where(cell => cell is not none) else never
  Reach { start: first, end: last + 1 }
}
