// Turns a profile's odds into scores in bits, which are laid out for the search's inner loops.

import ../model/moves { Move }
import ../model/positions { Position }

// The score of one kind of move at each position, by the move that came before it.
pub data MoveScores {
  after_match: List<F64>,
  after_insertion: List<F64>,
  after_omission: List<F64>,
}

// How much more a symbol scores at a position than one that no example has there.
pub data Bonus { position: Size, score: F64 }

pub data Scores<S: Key + Owned> {
  matching: MoveScores,   // These include the score of a symbol that has no bonus.
  inserting: MoveScores,  // An inserted symbol is as likely as in the background, and so adds 0.
  omitting: MoveScores,
  bonuses: Map<S, List<Bonus>>,
}

pub fn Scores.new<S: Key + Copy + Owned>(
  positions: [Position<S>],
  background: Map<S, F64>,
) -> Scores<S> {
  claim result.position_count() == positions.size

  var bonuses = Map<S, List<Bonus>>()
  for i, position in positions {
    for symbol, odds in position.symbols.seen {
      usual = background.get(symbol) else panic("the background has every example's symbols")
      score = bits(odds / (position.symbols.novelty * usual))
      bonuses.get_or_insert(symbol, []).push(Bonus { position: i, score })
    }
  }

  Scores {
    matching: move_scores(positions, :matched),
    inserting: move_scores(positions, :inserted),
    omitting: move_scores(positions, :omitted),
    bonuses,
  }
}

pub fn Scores.position_count(self) -> Size { @matching.after_match.size }

pub fn Scores.of(self, move: Move) -> read MoveScores {
  match move {
    :matched => @matching
    :inserted => @inserting
    :omitted => @omitting
  }
}

fn move_scores<S: Key + Owned>(positions: [Position<S>], move: Move) -> MoveScores {
  MoveScores {
    after_match: positions.map(position => move_score(position, :matched, move)),
    after_insertion: positions.map(position => move_score(position, :inserted, move)),
    after_omission: positions.map(position => move_score(position, :omitted, move)),
  }
}

fn move_score<S: Key + Owned>(position: Position<S>, last: Move, move: Move) -> F64 {
  odds = position.moves.after(last).of(move)
  bits(if move == :matched { odds * position.symbols.novelty } else { odds })
}

// Odds of 0 score minus infinity.
fn bits(odds: F64) -> F64 { round_down(odds.log2()) }

const steps_per_bit = 1_048_576.0

// Rounds to a multiple of 2^-20. Floats add those exactly, up to 2^33 bits, so a hit's score
// doesn't depend on what came before it in the sequence.
pub fn round_down(score: F64) -> F64 { (score * steps_per_bit).floor() / steps_per_bit }
