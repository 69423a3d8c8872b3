import ./helpers { simple_scores }
import ./scores { in_bits, threshold_score }

fn total_of(text: Str, bits: F64, word: Str = "ABC", cuts: Cuts = Cuts {}) -> F64 {
  threshold = threshold_score(bits)
  scores = simple_scores(word)
  var row = Row.first(scores, threshold), next = Row.first(scores, threshold)
  for symbol in text.chars {
    next.follow(row, symbol, cuts, scores, threshold, row.total)
    swap(edit row, edit next)
  }

  in_bits(row.total)
}

test "a hit gains its score less the threshold" {
  expect total_of("xABCx", 1.0) == 11.0
  expect total_of("ABxxC", 1.0) == 9.0
  expect total_of("AC", 1.0) == 5.0
  expect total_of("AxC", 1.0) == 4.0
}

test "positions can be omitted at either end" { expect total_of(each("AB", "BC"), 1.0) == 5.0 }

test "hits that touch both count" {
  expect total_of("ABCABC", 1.0) == 22.0
  expect total_of("ABCBC", 5.0) == 8.0
}

test "nothing is gained without a hit above the threshold" {
  expect total_of(each("", "xxx"), 0.0) == 0.0
  expect total_of("ABC", each(12.0, F64.infinity())) == 0.0
}

// With eight positions, a cut costs 3 bits.
fn total_with_cuts(text: Str, beginning: Bool, end: Bool) -> F64 {
  total_of(text, 1.0, "ABCDEFGH", Cuts { beginning, end })
}

test "a cut beginning stands in for the omissions before a run" {
  expect total_with_cuts("FGH", beginning: true, end: each(false, true)) == 8.0
  expect total_with_cuts("FGH", beginning: false, end: each(false, true)) == 1.0
}

test "a cut end stands in for the omissions after a run" {
  expect total_with_cuts("ABC", beginning: each(false, true), end: true) == 8.0
  expect total_with_cuts("ABC", beginning: each(false, true), end: false) == 1.0
}

test "each cut is paid for, and an uncut end isn't" {
  expect total_with_cuts("CDEF", beginning: true, end: true) == 9.0
  expect total_with_cuts("BCDEFG", beginning: true, end: true) == 19.0
  expect total_with_cuts("ABCDEFGH", beginning: true, end: true) == 31.0
}

test "a hit may begin right after a cut end" {
  expect total_with_cuts("ABCABC", beginning: false, end: true) == 16.0
}

test "a hit begins from a total that another profile has raised" {
  scores = simple_scores()
  var row = Row.first(scores, 0), next = Row.first(scores, 0)
  row.raise_total(threshold_score(20.0), scores, 0)
  for symbol in "ABC".chars {
    next.follow(row, symbol, Cuts {}, scores, 0, row.total)
    swap(edit row, edit next)
  }

  expect in_bits(row.total) == 32.0
}
