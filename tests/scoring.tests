// Works out scores plainly, from a profile's public odds.

import kindred { Hit, Move, Profile }

// The search rounds each step's score down, by less than 2^-19 bits.
pub const rounding_per_step = 1.0 / 524_288.0

pub fn symbol_score<S: Key + Copy + Owned>(profile: Profile<S>, position: Size, symbol: S) -> F64 {
  usual =
    profile.background.get(symbol) else return profile.positions[position].symbols.novelty.log2()
  odds = profile.symbol_odds(position, symbol) else panic("the symbol is known")
  (odds / usual).log2()
}

pub fn move_score<S: Key + Copy + Owned>(
  profile: Profile<S>,
  position: Size,
  last: Move,
  next: Move,
) -> F64 {
  profile.positions[position].moves.after(last).of(next).log2()
}

// Walks a hit's steps, checks that they leave nothing out, and returns what they earn.
pub fn earned<S: Key + Copy + Owned>(profile: Profile<S>, sequence: [S], hit: Hit) -> F64 {
  var score = 0.0, at = Int(hit.start), position = 0, last = Move.matched
  for step in hit.steps {
    if step == :matched(position, at) {
      score += move_score(profile, position, last, :matched)
        + symbol_score(profile, position, sequence[at])
      (at, position, last) = (at + 1, position + 1, Move.matched)
    } else if step == :inserted(at) {
      score += move_score(profile, position, last, :inserted)
      (at, last) = (at + 1, Move.inserted)
    } else {
      expect step == :omitted(position)
      score += move_score(profile, position, last, :omitted)
      (position, last) = (position + 1, Move.omitted)
    }
  }

  expect at == hit.end and position == profile.positions.size
  score
}
