import ./helpers { whole_scores }
import ./scores { threshold_score }

const one_bit = threshold_score(1.0)

test "each row is the one that reading straight through gives" {
  scores = whole_scores()
  sequence = "ABCxABxCBCAABCCAB".first_bytes(each(0..=17)).char_list()
  var plain: List<Row> = [Row.first(scores, one_bit)]
  for at, symbol in sequence {
    var row = Row.first(scores, one_bit)
    row.follow(plain[at], symbol, Cuts {}, scores, one_bit)
    plain.push(row)
  }

  var trellis = scan(scores, sequence, one_bit).0
  for at, row in reverse plain {
    trellis.seek(at)
    expect trellis.row(at) == row
  }
}

test "a scan notes where the total rises" {
  scores = whole_scores()
  sequence = "xABCxxBC".char_list()
  expect scan(scores, sequence, one_bit).1 == [3, 4, 8]
}
