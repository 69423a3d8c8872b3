// Turns a profile's odds into scores, which are laid out for the search's inner loops.
//
// A score is a whole number of units, so that scores add up exactly, and a hit's score doesn't
// depend on what came before it in the sequence.

import ../model/moves { Move }
import ../model/positions { Position }

const units_per_bit = 1_048_576.0

// The logarithm of any positive F64 is within 2^11 bits of 0.
pub const log_limit = 1 << 31
pub type LogOdds = Int where -log_limit <= it <= log_limit

// These keep the search's sums within an Int. A profile of that length would take about 50 GB, and
// none of its hits could reach that threshold.
pub const max_positions = 1 << 27
pub const max_threshold = 1 << 60
pub type ThresholdScore = Int where 0 <= it <= max_threshold

// The score of one kind of move at each position, by the move that came before it.
pub data MoveScores {
  after_match: List<LogOdds>,
  after_insertion: List<LogOdds>,
  after_omission: List<LogOdds>,
}

// How much more a symbol scores at a position than one that no example has there.
pub data Bonus { position: Size, score: LogOdds }

pub data Scores<S: Key + Owned> {
  matching: MoveScores,   // These include the score of a symbol that has no bonus.
  inserting: MoveScores,  // An inserted symbol is as likely as in the background, and so adds 0.
  omitting: MoveScores,
  bonuses: Map<S, List<Bonus>>,
}

pub fn Scores.new<S: Key + Copy + Owned>(
  positions: [Position<S>],
  background: Map<S, F64>,
) -> Scores<S> {
  claim result.position_count() == positions.size

  if positions.size > max_positions { panic("a profile can have at most 2^27 positions") }

  var bonuses = Map<S, List<Bonus>>()
  for i, position in positions {
    for symbol, odds in position.symbols.seen {
      usual = background.get(symbol) else panic("the background has every example's symbols")
      score = log_odds(odds / (position.symbols.novelty * usual))
      bonuses.get_or_insert(symbol, []).push(Bonus { position: i, score })
    }
  }

  Scores {
    matching: move_scores(positions, :matched),
    inserting: move_scores(positions, :inserted),
    omitting: move_scores(positions, :omitted),
    bonuses,
  }
}

pub fn Scores.position_count(self) -> Size { @matching.after_match.size }

pub fn Scores.of(self, move: Move) -> read MoveScores {
  match move {
    :matched => @matching
    :inserted => @inserting
    :omitted => @omitting
  }
}

fn move_scores<S: Key + Owned>(positions: [Position<S>], move: Move) -> MoveScores {
  MoveScores {
    after_match: positions.map(position => move_score(position, :matched, move)),
    after_insertion: positions.map(position => move_score(position, :inserted, move)),
    after_omission: positions.map(position => move_score(position, :omitted, move)),
  }
}

fn move_score<S: Key + Owned>(position: Position<S>, last: Move, move: Move) -> LogOdds {
  odds = position.moves.after(last).of(move)
  if move == :matched { return log_odds(odds * position.symbols.novelty) }

  // A gap's odds are below 1, so it costs something, however its logarithm is rounded.
  min(log_odds(odds), -1)
}

// Rounds down. Odds of 0 get the lowest score.
fn log_odds(odds: F64) -> LogOdds {
  (odds.log2() * units_per_bit).floor().to_int_clamped(-log_limit, log_limit)
}

// Rounds down, which doesn't change which scores are above it.
pub fn threshold_score(bits: F64) -> ThresholdScore {
  (bits * units_per_bit).floor().to_int_clamped(0, max_threshold)
}

pub fn in_bits(score: Int) -> F64 { F64(score) / units_per_bit }
