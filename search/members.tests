import ../model/moves { Move }
import ./hits { from_moves }
import ./scores { one_bit }

// With such small numbers, runs often touch, nest or share just half.
type Small = Int where 0 <= it <= 5
data Piece { gap: Small, run_start: Small, skip: Small, extra_size: Small }

fn hits_of(pieces: [Piece]) -> List<Hit> {
  var found = List<Hit>(), at = 0
  for piece in pieces {
    moves = List.filled(1 + piece.extra_size, Move.matched)
    units = at * one_bit + one_bit / 2
    found.push(from_moves(at + piece.gap, piece.run_start + piece.skip, moves, units))
    at += piece.gap + moves.size
  }

  found
}

fn run_of(hit: Hit) -> Set<Size> { Set.of(hit.steps.filter_map(step => step.position_index())) }

fn plainly_joins(earlier: Hit, later: Hit, distance: Int) -> Bool {
  (a, b) = (run_of(earlier), run_of(later))
  later.start - earlier.end <= distance
    and later.run_start > earlier.run_start
    and F64(a.intersection(b).size) < F64(min(a.size, b.size)) / 2.0
}

test "members are those that a plain reading of the rule gives" (
  pieces: List<Piece>,
  distance: Small,
) {
  found = hits_of(pieces)
  var groups = List<List<Hit>>()
  for i, hit in found {
    if i == 0 or not plainly_joins(found[i - 1], hit, distance) { groups.push([]) }
    groups[groups.size - 1].push(hit)
  }

  members = join(found, distance)
  expect members.map(member => member.hits) == groups
  for member in members {
    expect member.start == member.hits.map(hit => hit.start).min()
    expect member.end == member.hits.map(hit => hit.end).max()
    expect member.covered_positions == Set.of(member.hits.flat_map(hit => run_of(hit).keys())).size
    expect member.score == member.hits.sum(hit => hit.score)
  }
}

test "a member may have many pieces, and lacks the positions between their runs" {
  moves = List.filled(4, Move.matched)
  found = [
    from_moves(0, 2, moves, one_bit),
    from_moves(4, 5, moves, 2 * one_bit),
    from_moves(8, 20, moves, 4 * one_bit),
  ]
  members = join(found, 0)
  expect members.size == 1
  expect (members[0].start, members[0].end, members[0].covered_positions, members[0].score)
    == (0, 12, 11, 7.0)
}
