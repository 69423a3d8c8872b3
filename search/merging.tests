import ../model/moves { Move }
import ./hits { from_moves }

fn hit_at(start: Size, end: Size, units: Int, run_start: Size = 0) -> Hit {
  from_moves(start, run_start, List.filled(end - start, Move.matched), units)
}

// Shows the stretch and the profile of each hit that's kept.
fn kept(take found: List<List<Hit>>, threshold: ThresholdScore = 0) -> List<Text> {
  merge(found, threshold).map(one => "{one.hit.start}..{one.hit.end} by {one.profile}")
}

test "hits may touch, but not share a symbol" {
  expect kept([[hit_at(4, 8, 9)], [], [hit_at(0, 4, 1)]]) == ["0..4 by 2", "4..8 by 0"]
  expect kept([[hit_at(3, 8, 9)], [], [hit_at(0, 4, 1)]]) == ["3..8 by 0"]
}

test "two hits displace a better one if they exceed the threshold by more in total" {
  found: List<List<Hit>> = [[hit_at(2, 6, 15)], [hit_at(0, 3, 10), hit_at(5, 8, 10)]]
  expect kept(found, 4) == ["0..3 by 1", "5..8 by 1"]
  expect kept(found, 6) == ["2..6 by 0"]
}

test "a tie goes to the first end, then to the first end of a run, then to the first profile" {
  expect kept([[hit_at(1, 5, 7)], [hit_at(0, 4, 7, run_start: 9)]]) == ["0..4 by 1"]
  expect kept([[hit_at(0, 4, 7, run_start: 1)], [hit_at(0, 4, 7)]]) == ["0..4 by 1"]
  expect kept(List.filled(100, [hit_at(0, 4, 7), hit_at(4, 8, 7)])) == ["0..4 by 0", "4..8 by 0"]
}

test "totals are exact, even if they're too large for an Int" {
  most = Int.max_value()
  found: List<List<Hit>> = [[hit_at(0, 2, most), hit_at(2, 4, most - 1)], [hit_at(2, 5, most)]]
  expect kept(found) == ["0..2 by 0", "2..5 by 1"]
}

// With such small numbers, hits often touch, nest or tie.
type Small = Int where 0 <= it <= 3
data Piece { gap: Small, extra_size: Small, run_start: Small, extra_gain: Small }
type Pieces = List<Piece> where it.size <= 3

fn hits_of(pieces: [Piece], threshold: Int) -> List<Hit> {
  var found = List<Hit>(), at = 0
  for piece in pieces {
    start = at + piece.gap
    at = start + 1 + piece.extra_size
    found.push(hit_at(start, at, threshold + 1 + piece.extra_gain, piece.run_start))
  }

  found
}

// Tries every choice. One only displaces another by doing better, and those that leave out the
// losers of ties come first.
fn plainly_merged(found: [List<Hit>], threshold: Int) -> List<LabeledHit> {
  var all = List<LabeledHit>()
  for profile, own in found { all.append(own.map(hit => LabeledHit { profile, hit })) }

  var choices: List<List<LabeledHit>> = [[]]
  for next in all.sorted_by(one => (one.hit.end, one.hit.run_end, one.profile)) {
    with_room = choices.filter(choice => choice.all(one => one.hit.end <= next.hit.start))
    choices.append(with_room.map(choice => choice + [next]))
  }

  gains = choices.map(choice => choice.sum(one => one.hit.units - threshold))
  choices[gains.find_where(gain => gain == gains.max()) else never]
}

test "the hits that are kept are the best of every choice" (pieces: [Pieces; 4], threshold: Small) {
  found = pieces.map(own => hits_of(own, threshold))
  expect merge(found, threshold) == plainly_merged(found, threshold)
}
