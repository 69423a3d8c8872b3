import ./helpers { rows_of }

test "repeats are dropped, and the order is kept" {
  expect without_repeats(rows_of(["C-", "AB", "C-", "-C", "AB"])) == rows_of(["C-", "AB", "-C"])
}
