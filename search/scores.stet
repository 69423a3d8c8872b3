// Turns a profile's odds into scores, which are laid out for the search's inner loops.
//
// A score is a whole number of units, so that scores add up exactly, and a hit's score doesn't
// depend on what came before it in the sequence.

import ../model/moves { Move }
import ../model/positions { Position }

pub const one_bit = 1 << 20
const units_per_bit = F64(one_bit)

// The logarithm of any positive F64 is within 2^11 bits of 0.
pub const log_limit = 1 << 31
pub type LogOdds = Int where -log_limit <= it <= log_limit

// What's taken off a hit's score, so that allowing cuts doesn't make chance hits commoner.
pub type Price = Int where 0 <= it <= log_limit

// These keep the search's sums within an Int. A profile of that length would take about 50 GB, and
// none of its hits could reach that threshold.
pub const max_positions = 1 << 27
pub const max_threshold = 1 << 60
pub type ThresholdScore = Int where 0 <= it <= max_threshold

// What a hit has to make up before it gains anything: the threshold, and the price of being a hit.
pub const max_toll = max_threshold + log_limit
pub type Toll = Int where 0 <= it <= max_toll

// The score of one kind of move at each position, by the move that came before it.
pub data MoveScores {
  after_match: List<LogOdds>,
  after_insertion: List<LogOdds>,
  after_omission: List<LogOdds>,
}

// How much more a symbol scores at a position than one that no example has there.
pub data Bonus { position: Size, score: LogOdds }

pub type Scores<S: Key + Owned> {
  pub readonly matching: MoveScores,   // These include the score of a symbol that has no bonus.
  pub readonly inserting: MoveScores,  // An inserted symbol is as likely as in the background.
  pub readonly omitting: MoveScores,
  pub readonly bonuses: Map<S, List<Bonus>>,
  // The match at a cut beginning has no move, so this is just the score of a symbol with no bonus.
  pub readonly matching_at_cut: List<LogOdds>,
  pub readonly cut_price: Price,
}
  claim 1 <= @matching.after_match.size <= max_positions
  claim @matching.has_size(@matching.after_match.size)
  claim @inserting.has_size(@matching.after_match.size) and @inserting.are_costs()
  claim @omitting.has_size(@matching.after_match.size) and @omitting.are_costs()
  claim every _, list in @bonuses { are_in_order(list, @matching.after_match.size) }
  claim @matching_at_cut.size == @matching.after_match.size

pub spec fn MoveScores.has_size(self, size: Int) -> Bool {
  @after_match.size == size and @after_insertion.size == size and @after_omission.size == size
}

spec fn MoveScores.are_costs(self) -> Bool {
  (every score in @after_match { score < 0 })
    and (every score in @after_insertion { score < 0 })
    and (every score in @after_omission { score < 0 })
}

pub spec fn MoveScores.at(self, position: Int, last: Move) -> Int {
  match last {
    :matched => @after_match.get(position) else 0
    :inserted => @after_insertion.get(position) else 0
    :omitted => @after_omission.get(position) else 0
  }
}

// Each bonus is for a later position than the one before it, and all are below `end`.
pub spec fn are_in_order(bonuses: [Bonus], end: Int) -> Bool {
  every j in 0..bonuses.size {
    bonuses[j].position < end and every i in 0..j { bonuses[i].position < bonuses[j].position }
  }
}

pub spec fn bonus_at(bonuses: [Bonus], position: Int) -> Int {
  claim -log_limit <= result <= log_limit
  claim if every bonus in bonuses { bonus.position != position } { result == 0 }

  last = bonuses.last() else return 0
  if last.position == position {
    last.score
  } else {
    bonus_at(bonuses[..bonuses.size - 1], position)
  }
}

pub spec fn Scores.bonus(self, symbol: S, position: Int) -> Int {
  bonus_in(@bonuses, symbol, position)
}

// What a symbol scores at a position, with no odds of a move.
pub spec fn Scores.symbol_alone(self, symbol: S, position: Int) -> Int {
  (@matching_at_cut.get(position) else 0) + @bonus(symbol, position)
}

spec fn bonus_in<S: Key + Owned>(bonuses: Map<S, List<Bonus>>, symbol: S, position: Int) -> Int {
  if bonuses.get(symbol) is some(list) { bonus_at(list, position) } else { 0 }
}

// Each score is the logarithm of its odds at these positions. A match is scored in two parts: what
// a symbol that no example has there would earn, and how much likelier this symbol is.
pub spec fn Scores.are_logs_of(self, positions: [Position<S>], background: Map<S, F64>) -> Bool {
  @position_count() == positions.size
    and @cut_price == price_of_cut(positions.size)
    and every i, position in positions {
      @matching_at_cut[i] == log_odds(position.symbols.novelty)
        and (every last: Move {
          @matching.at(i, last)
              == log_odds(position.moves.after(last).matched * position.symbols.novelty)
            and @inserting.at(i, last) == min(log_odds(position.moves.after(last).inserted), -1)
            and @omitting.at(i, last) == min(log_odds(position.moves.after(last).omitted), -1)
        })
        and every symbol: S { @bonus(symbol, i) == bonus_for(symbol, position, background) }
    }
}

spec fn bonus_for<S: Key + Owned>(
  symbol: S,
  position: Position<S>,
  background: Map<S, F64>,
) -> Int {
  odds = position.symbols.seen.get(symbol) else return 0
  usual = background.get(symbol) else return 0
  log_odds(odds / (position.symbols.novelty * usual))
}

spec fn is_known_to<S: Key + Owned>(background: Map<S, F64>, position: Position<S>) -> Bool {
  every symbol, _ in position.symbols.seen { background.has(symbol) }
}

// allow(slow-guard): it goes through the same lists anyway
pub fn Scores.new<S: Key + Copy + Owned>(
  positions: [Position<S>],
  background: Map<S, F64>,
) -> Scores<S> {
  require positions.size > 0
  require positions.all(
    position => position.symbols.seen.all((symbol, _) => background.has(symbol))
  )
  claim result.are_logs_of(positions, background)

  if positions.size > max_positions { panic("a profile can have at most 2^27 positions") }

  var bonuses = Map<S, List<Bonus>>()
  for i, position in positions {
    invariant every _, list in bonuses { are_in_order(list, i) }
    invariant every done in 0..i {
      every symbol: S {
        bonus_in(bonuses, symbol, done) == bonus_for(symbol, positions[done], background)
      }
    }

    add_bonuses(edit bonuses, i, position, background)
  }

  Scores {
    matching: move_scores(positions, :matched),
    inserting: move_scores(positions, :inserted),
    omitting: move_scores(positions, :omitted),
    bonuses,
    matching_at_cut: positions.map(position => log_odds(position.symbols.novelty)),
    cut_price: price_of_cut(positions.size),
  }
}

fn add_bonuses<S: Key + Copy + Owned>(
  edit bonuses: Map<S, List<Bonus>>,
  i: Size,
  position: Position<S>,
  background: Map<S, F64>,
) {
  proved require is_known_to(background, position)
  proved require every _, list in bonuses { are_in_order(list, i) }
  claim every _, list in bonuses { are_in_order(list, i + 1) }
  claim every symbol: S {
    bonus_in(bonuses, symbol, i) == bonus_for(symbol, position, background)
  }

  claim every symbol: S {
    every done in 0..i {
      bonus_in(bonuses, symbol, done) == bonus_in(old bonuses, symbol, done)
    }
  }

  for symbol, odds in position.symbols.seen {
    invariant every other, list in bonuses {
      are_in_order(list, if _rest.has(other) { i } else { i + 1 })
    }

    invariant every other: S {
      bonus_in(bonuses, other, i)
        == if _rest.has(other) { 0 } else { bonus_for(other, position, background) }
    }

    invariant every other: S {
      every done in 0..i {
        bonus_in(bonuses, other, done) == bonus_in(old bonuses, other, done)
      }
    }

    usual = background.get(symbol) else never
    score = log_odds(odds / (position.symbols.novelty * usual))
    bonuses.get_or_insert(symbol, []).push(Bonus { position: i, score })
  }
}

pub fn Scores.position_count(self) -> Size { @matching.after_match.size }

pub fn Scores.of(self, move: Move) -> read MoveScores {
  match move {
    :matched => @matching
    :inserted => @inserting
    :omitted => @omitting
  }
}

fn move_scores<S: Key + Owned>(positions: [Position<S>], move: Move) -> MoveScores {
  claim result.has_size(positions.size) and (move == :matched or result.are_costs())
  claim every i, position in positions {
    every last: Move { result.at(i, last) == move_score(position, last, move) }
  }

  MoveScores {
    after_match: positions.map(position => move_score(position, :matched, move)),
    after_insertion: positions.map(position => move_score(position, :inserted, move)),
    after_omission: positions.map(position => move_score(position, :omitted, move)),
  }
}

fn move_score<S: Key + Owned>(position: Position<S>, last: Move, move: Move) -> LogOdds {
  odds = position.moves.after(last).of(move)
  if move == :matched { return log_odds(odds * position.symbols.novelty) }

  // A gap's odds are below 1, so it costs something, however its logarithm is rounded.
  min(log_odds(odds), -1)
}

// Rounds down. Odds of 0 get the lowest score.
fn log_odds(odds: F64) -> LogOdds {
  (odds.log2() * units_per_bit).floor().to_int_clamped(-log_limit, log_limit)
}

// Rounds up, so that a hit's score is rounded down, as it is for a step.
fn price_of_cut(position_count: Size) -> Price {
  (F64(position_count).log2() * units_per_bit).ceil().to_int_clamped(0, log_limit)
}

// Rounds down, which doesn't change which scores are above it.
pub fn threshold_score(bits: F64) -> ThresholdScore {
  (bits * units_per_bit).floor().to_int_clamped(0, max_threshold)
}

pub fn in_bits(score: Int) -> F64 { F64(score) / units_per_bit }
