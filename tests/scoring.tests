// Works out scores plainly, from a profile's public odds.

import kindred { Hit, Move, Profile, SearchKind }

// The search rounds each step's score down, by less than 2^-19 bits.
pub const rounding_per_step = 1.0 / 524_288.0

pub fn symbol_score<S: Key + Copy + Owned>(profile: Profile<S>, position: Size, symbol: S) -> F64 {
  usual =
    profile.background.get(symbol) else return profile.positions[position].symbols.novelty.log2()
  odds = profile.symbol_odds(position, symbol) else panic("the symbol is known")
  (odds / usual).log2()
}

pub fn move_score<S: Key + Copy + Owned>(
  profile: Profile<S>,
  position: Size,
  last: Move,
  next: Move,
) -> F64 {
  profile.positions[position].moves.after(last).of(next).log2()
}

// The most that rounding can take from a hit. Each cut's price is rounded as a step is.
pub fn rounding_of(hit: Hit, position_count: Size) -> F64 {
  cuts = Int(hit.run_start > 0) + Int(hit.run_end < position_count)
  F64(hit.steps.size + cuts) * rounding_per_step
}

pub fn hit_price(kind: SearchKind) -> F64 {
  if kind == :whole { 0.0 } else { 2.0 }
}

// A cut that isn't allowed costs more than any hit can earn.
pub fn cut_price(kind: SearchKind, is_at_edge: Bool, position_count: Size) -> F64 {
  is_allowed = kind == :anywhere or (kind == :ends and is_at_edge)
  if is_allowed { F64(position_count).log2() } else { F64.infinity() }
}

// Walks a hit's steps, checks that they leave nothing out, and returns what they earn, less the
// hit's prices.
pub fn earned<S: Key + Copy + Owned>(
  profile: Profile<S>,
  sequence: [S],
  hit: Hit,
  kind: SearchKind,
) -> F64 {
  count = profile.positions.size
  var score = -hit_price(kind)
  var at = Int(hit.start)
  var position = Int(hit.run_start)
  var last = Move.matched
  if position > 0 {
    expect hit.steps[0] == :matched(position, at)
    score += symbol_score(profile, position, sequence[at]) - cut_price(kind, at == 0, count)
    (at, position) = (at + 1, position + 1)
  }

  for step in hit.steps[Int(hit.run_start > 0)..] {
    if step == :matched(position, at) {
      score += move_score(profile, position, last, :matched)
        + symbol_score(profile, position, sequence[at])
      (at, position, last) = (at + 1, position + 1, Move.matched)
    } else if step == :inserted(at) {
      score += move_score(profile, position, last, :inserted)
      (at, last) = (at + 1, Move.inserted)
    } else {
      expect step == :omitted(position)
      score += move_score(profile, position, last, :omitted)
      (position, last) = (position + 1, Move.omitted)
    }
  }

  expect at == hit.end and position == hit.run_end
  if position < count {
    expect last == :matched
    score -= cut_price(kind, at == sequence.size, count)
  }

  score
}
