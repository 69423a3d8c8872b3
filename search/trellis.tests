import ./helpers { simple_scores }
import ./scanning { scan }
import ./scores { Scores, one_bit }
import ./terms { SearchKind, Terms }

// Every profile's row after each number of symbols, with all of them raised to the best total.
fn plain_rows(profiles: [read Scores<Char>], sequence: [Char], asked: Terms) -> List<List<Row>> {
  var all: List<List<Row>> = [profiles.map(scores => Row.first(scores, asked.toll()))]
  for at, symbol in sequence {
    var next = copy all[at]
    cuts = asked.cuts_at(at, sequence.size)
    for p, scores in profiles {
      next[p].follow(all[at][p], symbol, cuts, scores, asked.toll(), all[at][p].total)
    }

    best = next.map(row => row.total).max() else 0
    for p, scores in profiles { next[p].raise_total(best, scores, asked.toll()) }
    all.push(next)
  }

  all
}

test "each row is the one that reading straight through gives" {
  words = each(["ABC"][..], ["ABC", "xBC", "DEF", "CA"][..])
  owned = words.map(word => simple_scores(word))
  profiles: List<read Scores<Char>> = owned.map(scores => scores)

  // The longer sequences have several legs, with hits in some of them and across their ends.
  text = "ABCxABxCBCAABCCAB" + "y".repeat(109) + "ABCA" + "y".repeat(254) + "DEFxBC"
  sequence = text.first_bytes(each(0..=17) + each(0, 120, 373)).char_list()
  asked = Terms { kind: each(SearchKind.all), threshold: one_bit }
  plain = plain_rows(profiles, sequence, asked)

  (lanes, rises) = scan(profiles, sequence, asked)
  for p, lane in lanes {
    var trellis = Trellis.new(lane, rises)
    for at, row in reverse plain {
      trellis.release_if_past(if at % 7 == 0 { 0 } else { at })
      trellis.seek(at)
      expect trellis.row(at) == row[p]
    }
  }
}

test "a scan notes where the total rises" {
  scores = simple_scores()
  sequence = "xABCxxBC".char_list()
  rises = scan([scores], sequence, Terms { kind: :whole, threshold: one_bit }).1
  expect rises.map(rise => "{rise.end} {rise.total / one_bit}") == ["3 5", "4 11", "8 16"]
}
