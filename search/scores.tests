import ./helpers { simple_scores }

test "a cut costs log2 of the number of positions" {
  expect in_bits(simple_scores("A").cut_price) == 0.0
  expect in_bits(simple_scores("ABCDEFGH").cut_price) == 3.0
}

test "a cut's price is rounded against the hit" {
  count = each(3, 5, 300, max_positions - 1)
  price = price_of_cut(count)
  expect in_bits(price - 1) < F64(count).log2() < in_bits(price)
}
