import ../kindred { example_from_text }

// Reads rows of letters, in which "-" is a gap.
pub fn rows_of(texts: [Str]) -> List<List<Char?>> { texts.map(text => example_from_text(text)) }

// With so few symbols and columns, generated rows often agree, tie or repeat.
pub type Note = low | middle | high
pub type SmallRows = List<[Note?; 5]> where 1 <= it.size <= 7

pub fn lists_of(rows: SmallRows) -> List<List<Note?>> { rows.map(row => copy row[..]) }

// These are worked out from README.md's words alone.
pub fn are_plainly_near<S: Equal>(a: [S?], b: [S?], near_identical: Int) -> Bool {
  var agreeing = 0, occupied = 0
  for column, cell in a {
    if cell is none and b[column] is none { continue }
    occupied += 1
    if cell == b[column] { agreeing += 1 }
  }

  100 * agreeing >= near_identical * occupied
}

fn plain_crowd(center: [Note?], rows: [List<Note?>], near_identical: Int) -> List<List<Note?>> {
  Set.of(rows.filter(other => are_plainly_near(center, other, near_identical))).keys()
}

// Every crowd of SmallRows divides 420.
fn plain_stake(row: [Note?], rows: [List<Note?>], near_identical: Int) -> Int {
  420 / plain_crowd(row, rows, near_identical).size
}

fn plain_pot(center: [Note?], rows: [List<Note?>], near_identical: Int) -> Int {
  plain_crowd(center, rows, near_identical).sum(row => plain_stake(row, rows, near_identical))
}

// Every pot divides this.
pub fn plain_unit(rows: [List<Note?>], near_identical: Int) -> i128 {
  var product: i128 = 1
  for center in rows { product *= plain_pot(center, rows, near_identical) }
  product
}

// A row's weight, out of `plain_unit`.
pub fn plain_weight(row: [Note?], rows: [List<Note?>], near_identical: Int) -> i128 {
  var largest = 1
  for center in plain_crowd(row, rows, near_identical) {
    largest = max(largest, plain_pot(center, rows, near_identical))
  }

  plain_unit(rows, near_identical) / largest * plain_stake(row, rows, near_identical)
}

// Whether a row reaches a column, among rows that are all different.
pub fn plainly_reaches<S>(row: [S?], rows: [List<S?>], column: Size) -> Bool {
  own = row.count(cell => cell is not none)
  far_longer = rows.count(other => other.count(cell => cell is not none) > 2 * own)
  if 2 * far_longer <= rows.size { return true }
  row[..column + 1].any(cell => cell is not none) and row[column..].any(cell => cell is not none)
}
