import ../kindred { example_from_text }
import ./helpers { SmallRows, lists_of, plain_weight, plainly_reaches, rows_of }

fn chosen(rows: [List<Char?>], gap_limit: Percent) -> List<Size> {
  choose(families.weigh(rows, 80).examples, rows[0].size, gap_limit)
}

test "a column that's exactly at the limit isn't a position" {
  expect chosen(rows_of(["ABC", "A-D"]), 50) == [0, 2]
  expect chosen(rows_of(["ABC", "A-D"]), 51) == [0, 1, 2]
}

test "a column of nothing but gaps is never a position" {
  expect chosen(rows_of(["A-C", "A--"]), 100) == [0, 2]
}

test "three near copies are outvoted by two different examples" {
  rows = rows_of(["-AAAAA", "-AAAAB", "-AAAAC", "XDDDDD", "XEEEEE"])
  expect chosen(rows, 34).has(0)
  expect not chosen(rows, 33).has(0)
}

test "a crowd of any size ties exactly with one different example" {
  (crowd_cell, loner) = each(("-", "XBBBBBBBBB"), ("X", "-BBBBBBBBB"))
  crowd =
    List.filled_by(each(1..50), i => example_from_text("{crowd_cell}AAAAAAAA{Char(u8(65 + i))}"))
  rows = crowd + rows_of([loner])
  expect not chosen(rows, 50).has(0)
  expect chosen(rows, 51).has(0)
}

test "the choice of columns agrees with a plain version" (
  rows: SmallRows,
  near: Percent,
  limit: Percent,
) {
  distinct = Set.of(lists_of(rows)).keys()
  positions = choose(families.weigh(distinct, near).examples, 5, limit)
  for column in 0..5 {
    reaching = distinct.filter(row => plainly_reaches(row, distinct, column))
    total = reaching.sum(row => plain_weight(row, distinct, near))
    gaps = reaching.filter(row => row[column] is none).sum(row => plain_weight(row, distinct, near))
    expect positions.has(column) == (100 * gaps < limit * total)
  }
}
