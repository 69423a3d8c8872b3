// Reads rows of letters, in which "-" is a gap.
pub fn rows_of(texts: [Str]) -> List<List<Char?>> { texts.map(text => row_of(text)) }

pub fn row_of(text: Str) -> List<Char?> {
  text.char_list().map(c => if c == '-' { none } else { some(c) })
}

// With so few symbols and columns, generated rows often agree, tie or repeat.
pub type Note = low | middle | high
pub type SmallRows = List<[Note?; 5]> where 1 <= it.size <= 7

pub fn lists_of(rows: SmallRows) -> List<List<Note?>> { rows.map(row => copy row[..]) }

// Every crowd of SmallRows divides this.
pub const plain_unit = 420

// These are worked out from README.md's words alone.
pub fn are_plainly_near<S: Equal>(a: [S?], b: [S?], near_identical: Int) -> Bool {
  var agreeing = 0, occupied = 0
  for column, cell in a {
    if cell is none and b[column] is none { continue }
    occupied += 1
    if cell == b[column] { agreeing += 1 }
  }

  100 * agreeing >= near_identical * occupied
}

// A row's weight, out of `plain_unit`.
pub fn plain_weight(row: [Note?], rows: [List<Note?>], near_identical: Int) -> Int {
  var largest = 1
  for center in rows {
    crowd = Set.of(rows.filter(other => are_plainly_near(center, other, near_identical)))
    if crowd.has(row) { largest = max(largest, crowd.size) }
  }

  plain_unit / largest
}
