import ./helpers { whole_scores }

test "each row is the one that reading straight through gives" {
  scores = whole_scores()
  sequence = "ABCxABxCBCAABCCAB".first_bytes(each(0..=17)).char_list()
  var plain: List<Row> = [Row.first(scores, 1.0)]
  for at, symbol in sequence {
    var row = Row.first(scores, 1.0)
    row.follow(plain[at], symbol, scores, 1.0)
    plain.push(row)
  }

  var trellis = scan(scores, sequence, 1.0).0
  for at, row in reverse plain { expect trellis.row(at) == row }
}

test "a scan notes where the total rises" {
  scores = whole_scores()
  sequence = "xABCxxBC".char_list()
  expect scan(scores, sequence, 1.0).1 == [3, 4, 8]
}
