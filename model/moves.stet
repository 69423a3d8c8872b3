// Estimates the odds of matching a position, of inserting a symbol before it, and of omitting it.

import big { Integer }
import ./families { Example, Family, have_column }
import ./fractions { is_rounded }

pub type Move = matched | inserted | omitted

// The odds of each next move.
pub data MoveOdds { matched: F64, inserted: F64, omitted: F64 }

// The odds of the next move toward a position depend on the move before it.
pub data Moves { after_match: MoveOdds, after_insertion: MoveOdds, after_omission: MoveOdds }

pub fn MoveOdds.of(self, move: Move) -> F64 {
  match move {
    :matched => @matched
    :inserted => @inserted
    :omitted => @omitted
  }
}

pub fn Moves.after(self, move: Move) -> MoveOdds {
  match move {
    :matched => @after_match
    :inserted => @after_insertion
    :omitted => @after_omission
  }
}

// These count as one more example, so that a move that no example makes is still possible. Gaps are
// rare, but tend to go on once they've begun.
const usual_prior = Moves {
  after_match: MoveOdds { matched: 0.9, inserted: 0.05, omitted: 0.05 },
  after_insertion: MoveOdds { matched: 0.55, inserted: 0.4, omitted: 0.05 },
  after_omission: MoveOdds { matched: 0.55, inserted: 0.05, omitted: 0.4 },
}

// Whatever comes before the first position is outside the hit, and so isn't an insertion.
const opening_prior = MoveOdds { matched: 0.95, inserted: 0.0, omitted: 0.05 }

// The move that a cell in a position's column stands for.
spec fn move_of<S: Exact>(cell: S?) -> Move {
  if cell is not none { :matched } else { :omitted }
}

// How many times a row makes one move right after another, on its way from the position at column
// `from` to the one at column `to`. Each symbol between the two is an insertion.
spec fn times_made<S: Exact>(cells: [S?], from: Int, to: Int, last: Move, next: Move) -> Int {
  if not 0 <= from < to < cells.size { return 0 }
  (first, final) = (move_of(cells[from]), move_of(cells[to]))
  insertions = cells[from + 1..to].count(cell => cell is not none)
  times_so_far(first, insertions, last, next)
    + Int(last == (if insertions == 0 { first } else { :inserted }) and next == final)
}

spec fn times_so_far(first: Move, insertions: Int, last: Move, next: Move) -> Int {
  if next != :inserted or insertions == 0 { return 0 }
  if last == :inserted { insertions - 1 } else { Int(last == first) }
}

// An example only counts if it reaches both columns.
spec fn weight_making<S: Owned>(
  examples: [Example<S>],
  from: Int,
  to: Int,
  last: Move,
  next: Move,
) -> Int {
  examples.sum(example => if example.reach.has(from) and example.reach.has(to) {
    times_made(example.cells, from, to, last, next) * example.weight.value()
  } else {
    0
  })
}

spec fn weight_opening<S: Owned>(examples: [Example<S>], column: Int, move: Move) -> Int {
  examples.sum(example => {
    makes_move = example.cells.get(column) is some(cell) and move_of(cell) == move
    if example.reach.has(column) and makes_move { example.weight.value() } else { 0 }
  })
}

// The odds are in proportion to these weights, out of `unit`, once the prior is added to them.
spec fn are_shares(
  odds: MoveOdds,
  matched: Int,
  inserted: Int,
  omitted: Int,
  unit: Int,
  prior: MoveOdds,
) -> Bool {
  opaque
  any seen: MoveOdds {
    is_rounded(seen.matched, matched, unit)
      and is_rounded(seen.inserted, inserted, unit)
      and is_rounded(seen.omitted, omitted, unit)
      and is_mixture(odds, seen, prior)
  }
}

spec fn is_mixture(odds: MoveOdds, seen: MoveOdds, prior: MoveOdds) -> Bool {
  total = (seen.matched + prior.matched)
    + (seen.inserted + prior.inserted)
    + (seen.omitted + prior.omitted)
  every move: Move {
    identical(odds.of(move), (seen.of(move) + prior.of(move)) / total)
  }
}

// These are the odds of the family's moves to its first position.
pub spec fn is_opening<S: Owned>(moves: Moves, family: Family<S>, column: Int) -> Bool {
  opaque
  every last: Move {
    are_shares(
      moves.after(last),
      weight_opening(family.examples, column, :matched),
      0,
      weight_opening(family.examples, column, :omitted),
      family.unit.value(),
      opening_prior,
    )
  }
}

// These are the odds of the family's moves from one position's column to the next one's.
pub spec fn is_between<S: Owned>(moves: Moves, family: Family<S>, from: Int, to: Int) -> Bool {
  opaque
  every last: Move {
    are_shares(
      moves.after(last),
      weight_making(family.examples, from, to, last, :matched),
      weight_making(family.examples, from, to, last, :inserted),
      weight_making(family.examples, from, to, last, :omitted),
      family.unit.value(),
      usual_prior.after(last),
    )
  }
}

// Returns the moves to the first position. No move comes before these, so all three are the same.
internal fn opening<S: Owned>(family: Family<S>, column: Size) -> Moves {
  proved require have_column(family.examples, column)
  claim is_opening(result, family, column)

  var counts = Counts()
  for i, example in family.examples {
    invariant counts.of(:matched) == weight_opening(family.examples[..i], column, :matched)
    invariant counts.of(:omitted) == weight_opening(family.examples[..i], column, :omitted)
    invariant counts.of(:inserted) == 0

    if example.reach.has(column) { counts.add(move_at(example.cells[column]), example.weight) }
  }

  odds = counts.odds(family, opening_prior)
  Moves { after_match: odds, after_insertion: odds, after_omission: odds }
}

// Returns the moves from one position's column to the next one's.
internal fn between<S: Owned>(family: Family<S>, from: Size, to: Size) -> Moves {
  require from < to
  proved require have_column(family.examples, to)
  claim is_between(result, family, from, to)

  var counts = [Counts(), Counts(), Counts()]
  for i, example in family.examples {
    invariant every last: Move {
      every next: Move {
        counts[Int(last)].of(next) == weight_making(family.examples[..i], from, to, last, next)
      }
    }

    if example.reach.has(from) and example.reach.has(to) {
      count_moves(edit counts, example, from, to)
    }
  }

  Moves {
    after_match: counts[Int(Move.matched)].odds(family, usual_prior.after_match),
    after_insertion: counts[Int(Move.inserted)].odds(family, usual_prior.after_insertion),
    after_omission: counts[Int(Move.omitted)].odds(family, usual_prior.after_omission),
  }
}

// Adds one example's moves to the counts, which are indexed by the move before.
fn count_moves<S: Owned>(edit counts: [Counts; 3], example: Example<S>, from: Size, to: Size) {
  require from < to < example.cells.size
  claim every last: Move {
    every next: Move {
      counts[Int(last)].of(next)
        == (old counts)[Int(last)].of(next)
          + times_made(example.cells, from, to, last, next) * example.weight.value()
    }
  }

  first = move_at(example.cells[from])
  cells = example.cells[from + 1..to]
  var latest = first
  spec var insertions = 0
  for i, cell in cells {
    invariant insertions == cells[..i].count(each => each is not none)
    invariant latest == if insertions == 0 { first } else { :inserted }
    invariant every last: Move {
      every next: Move {
        counts[Int(last)].of(next)
          == (old counts)[Int(last)].of(next)
            + times_so_far(first, insertions, last, next) * example.weight.value()
      }
    }

    if cell is none { continue }
    counts[Int(latest)].add(:inserted, example.weight)
    latest = :inserted
    spec insertions += 1
  }

  counts[Int(latest)].add(move_at(example.cells[to]), example.weight)
}

fn move_at<S>(cell: S?) -> Move {
  if cell is none { :omitted } else { :matched }
}

// The weight of the examples that made each move.
type Counts { by_move: [Integer; 3] }

fn Counts.new() -> Counts {
  Counts { by_move: [fractions.zero(), fractions.zero(), fractions.zero()] }
}

spec fn Counts.of(self, move: Move) -> Int { @by_move[Int(move)].value() }

fn Counts.add(edit self, move: Move, weight: Integer) {
  @by_move[Int(move)] = @by_move[Int(move)].add(weight)
}

fn Counts.odds<S: Owned>(self, family: Family<S>, prior: MoveOdds) -> MoveOdds {
  claim are_shares(result, @of(:matched), @of(:inserted), @of(:omitted), family.unit.value(), prior)

  seen = MoveOdds {
    matched: family.worth(@by_move[Int(Move.matched)]),
    inserted: family.worth(@by_move[Int(Move.inserted)]),
    omitted: family.worth(@by_move[Int(Move.omitted)]),
  }

  matched = seen.matched + prior.matched
  inserted = seen.inserted + prior.inserted
  omitted = seen.omitted + prior.omitted
  total = matched + inserted + omitted
  MoveOdds { matched: matched / total, inserted: inserted / total, omitted: omitted / total }
}
