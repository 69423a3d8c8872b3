import ./helpers { whole_scores }
import ./scores { in_bits, threshold_score }

fn total_of(text: Str, bits: F64) -> F64 {
  threshold = threshold_score(bits)
  scores = whole_scores()
  var row = Row.first(scores, threshold), next = Row.first(scores, threshold)
  for symbol in text.chars {
    next.follow(row, symbol, scores, threshold)
    swap(edit row, edit next)
  }

  in_bits(row.total)
}

test "a hit gains its score less the threshold" {
  expect total_of("xABCx", 1.0) == 11.0
  expect total_of("ABxxC", 1.0) == 9.0
  expect total_of("AC", 1.0) == 5.0
  expect total_of("AxC", 1.0) == 4.0
}

test "positions can be omitted at either end" { expect total_of(each("AB", "BC"), 1.0) == 5.0 }

test "hits that touch both count" {
  expect total_of("ABCABC", 1.0) == 22.0
  expect total_of("ABCBC", 5.0) == 8.0
}

test "nothing is gained without a hit above the threshold" {
  expect total_of(each("", "xxx"), 0.0) == 0.0
  expect total_of("ABC", each(12.0, F64.infinity())) == 0.0
}
