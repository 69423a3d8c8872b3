// Estimates the odds of matching a position, of inserting a symbol before it, and of omitting it.

import big { Integer }
import ./weights { Family }

pub type Move = matched | inserted | omitted

// The odds of each next move.
pub data MoveOdds { matched: F64, inserted: F64, omitted: F64 }

// The odds of the next move toward a position depend on the move before it.
pub data Moves { after_match: MoveOdds, after_insertion: MoveOdds, after_omission: MoveOdds }

pub fn MoveOdds.of(self, move: Move) -> F64 {
  match move {
    :matched => @matched
    :inserted => @inserted
    :omitted => @omitted
  }
}

pub fn Moves.after(self, move: Move) -> MoveOdds {
  match move {
    :matched => @after_match
    :inserted => @after_insertion
    :omitted => @after_omission
  }
}

// These count as one more example, so that a move that no example makes is still possible. Gaps are
// rare, but tend to go on once they've begun.
const usual_prior = Moves {
  after_match: MoveOdds { matched: 0.9, inserted: 0.05, omitted: 0.05 },
  after_insertion: MoveOdds { matched: 0.55, inserted: 0.4, omitted: 0.05 },
  after_omission: MoveOdds { matched: 0.55, inserted: 0.05, omitted: 0.4 },
}

// Whatever comes before the first position is outside the hit, and so isn't an insertion.
const opening_prior = MoveOdds { matched: 0.95, inserted: 0.0, omitted: 0.05 }

// Returns the moves to the first position. No move comes before these, so all three are the same.
pub fn opening<S: Owned>(family: Family<S>, column: Size) -> Moves {
  var counts = Counts()
  for example in family.examples { counts.add(move_at(example.cells, column), example.weight) }

  odds = counts.odds(family, opening_prior)
  Moves { after_match: odds, after_insertion: odds, after_omission: odds }
}

// Returns the moves from one position's column to the next one's.
pub fn between<S: Owned>(family: Family<S>, previous_column: Size, column: Size) -> Moves {
  require previous_column < column

  var counts = Move.all.map(_ => Counts())
  for example in family.examples {
    var last = move_at(example.cells, previous_column)
    for cell in example.cells[previous_column + 1..column] {
      if cell is none { continue }
      counts[Int(last)].add(:inserted, example.weight)
      last = :inserted
    }

    counts[Int(last)].add(move_at(example.cells, column), example.weight)
  }

  Moves {
    after_match: counts[Int(Move.matched)].odds(family, usual_prior.after_match),
    after_insertion: counts[Int(Move.inserted)].odds(family, usual_prior.after_insertion),
    after_omission: counts[Int(Move.omitted)].odds(family, usual_prior.after_omission),
  }
}

fn move_at<S>(cells: [S?], column: Size) -> Move {
  if cells[column] is none { :omitted } else { :matched }
}

// The weight of the examples that made each move.
type Counts { by_move: [Integer; 3] }

fn Counts.new() -> Counts {
  Counts { by_move: [weights.zero(), weights.zero(), weights.zero()] }
}

fn Counts.add(edit self, move: Move, weight: Integer) {
  @by_move[Int(move)] = @by_move[Int(move)].add(weight)
}

fn Counts.odds<S: Owned>(self, family: Family<S>, prior: MoveOdds) -> MoveOdds {
  matched = family.worth(@by_move[Int(Move.matched)]) + prior.matched
  inserted = family.worth(@by_move[Int(Move.inserted)]) + prior.inserted
  omitted = family.worth(@by_move[Int(Move.omitted)]) + prior.omitted
  total = matched + inserted + omitted
  MoveOdds { matched: matched / total, inserted: inserted / total, omitted: omitted / total }
}
