import ./helpers { whole_scores }
import ./scores { one_bit }
import ./terms { SearchKind }

test "each row is the one that reading straight through gives" {
  scores = whole_scores()
  sequence = "ABCxABxCBCAABCCAB".first_bytes(each(0..=17)).char_list()
  asked = Terms { kind: each(SearchKind.all), threshold: one_bit }
  var plain: List<Row> = [Row.first(scores, asked.toll())]
  for at, symbol in sequence {
    var row = Row.first(scores, asked.toll())
    row.follow(plain[at], symbol, asked.cuts_at(at, sequence.size), scores, asked.toll())
    plain.push(row)
  }

  var trellis = scan(scores, sequence, asked).0
  for at, row in reverse plain {
    trellis.seek(at)
    expect trellis.row(at) == row
  }
}

test "a scan notes where the total rises" {
  scores = whole_scores()
  sequence = "xABCxxBC".char_list()
  expect scan(scores, sequence, Terms { kind: :whole, threshold: one_bit }).1 == [3, 4, 8]
}
