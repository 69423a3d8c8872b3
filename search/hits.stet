// A stretch of a sequence, and its alignment with a profile.

import ../model/moves { Move }
import ./scores { in_bits }
import ./stretches { Bounds, Stretch, are_apart }

// One step of an alignment. `position` is an index into the profile's positions, and `at` is an
// index into the sequence that was searched.
pub type Step =
  | matched(position: Size, at: Size)  // The symbol fills the position, likely there or not.
  | inserted(at: Size)                 // The symbol is an extra one, between two positions.
  | omitted(position: Size)            // No symbol fills the position.

// Returns the index of the symbol that this step assigns, or none for an omission.
pub fn Step.symbol_index(self) -> Size? {
  match self {
    :matched(_, at) | :inserted(at) => at
    :omitted(_) => none
  }
}

// Returns the index of the position that this step accounts for, or none for an insertion.
pub fn Step.position_index(self) -> Size? {
  match self {
    :matched(position, _) | :omitted(position) => position
    :inserted(_) => none
  }
}

// The stretch `sequence[start..end]`, aligned with the run `positions[run_start..run_end]`. Its
// score is in bits, so 10 means that the profile is 2^10 times as likely to produce it, by these
// steps, as the background is. Outside a whole search, the hit's prices have been taken off that.
pub type Hit {
  pub readonly start: Size,
  pub readonly end: Size,
  pub readonly run_start: Size,
  pub readonly run_end: Size,
  pub readonly score: F64,
  pub readonly steps: List<Step>,
} where start < end and run_start < run_end
  // Every symbol of the stretch is assigned once, in order, and no other symbol is.
  claim @steps.filter_map(step => step.symbol_index()) == range_list(@start, @end)

  // Each position of the run is matched or omitted once, in order, and no other position is.
  claim @steps.filter_map(step => step.position_index()) == range_list(@run_start, @run_end)

Hit is Equal

pub Hit is Stretch {
  spec fn bounds(self) -> Bounds { Bounds { start: @start, end: @end } }
}

// A hit, and the number of the profile that found it, which is that profile's index in the list.
pub data LabeledHit { profile: Size, hit: Hit }

pub LabeledHit is Stretch {
  spec fn bounds(self) -> Bounds { @hit.bounds() }
}

// Tests for `are_apart` as the program runs. No hit is empty, so it's enough to compare neighbors.
pub fn neighbors_are_apart(found: [Hit]) -> Bool {
  claim result == are_apart(found)

  for i in 1..found.size {
    if found[i - 1].end > found[i].start { return false }
  }

  true
}

pub spec fn moves_of(hit: Hit) -> [Move] { hit.steps.map(step => move_of(step)) }

spec fn move_of(step: Step) -> Move {
  match step {
    :matched(_, _) => :matched
    :inserted(_) => :inserted
    :omitted(_) => :omitted
  }
}

pub spec fn symbols_read(moves: [Move]) -> Int { moves.count(move => move != :omitted) }
pub spec fn positions_passed(moves: [Move]) -> Int { moves.count(move => move != :inserted) }

// Numbers the moves of an alignment, from the symbol at `start` and the position at `run_start`.
// `units` is its score as the search counts it.
internal fn from_moves(start: Size, run_start: Size, moves: [Move], units: Int) -> Hit {
  proved require symbols_read(moves) > 0 and positions_passed(moves) > 0
  claim moves_of(result) == moves and identical(result.score, in_bits(units))
  claim result.start == start and result.end == start + symbols_read(moves)
  claim result.run_start == run_start and result.run_end == run_start + positions_passed(moves)

  var steps = List<Step>(), at = start, position = run_start
  for i, move in moves {
    invariant at == start + symbols_read(moves[..i])
    invariant position == run_start + positions_passed(moves[..i])
    invariant steps.map(step => move_of(step)) == moves[..i]

    // The steps so far account for every symbol and position that has been passed.
    invariant steps.filter_map(step => step.symbol_index()) == range_list(start, at)
    invariant steps.filter_map(step => step.position_index()) == range_list(run_start, position)

    steps.push(match move {
      :matched => :matched(position, at)
      :inserted => :inserted(at)
      :omitted => :omitted(position)
    })

    if move != :omitted { at += 1 }
    if move != :inserted { position += 1 }
  }

  Hit { start, end: at, run_start, run_end: position, score: in_bits(units), steps }
}

// Shows the alignment on one line, with an insertion in brackets and "-" for an omission, as in
// "A C [T] G - A". Pass the sequence that was searched.
pub fn Hit.alignment_text<S: Shown>(self, sequence: [S], separator: Str = " ") -> Text {
  require @end <= sequence.size

  words = @steps.map(step => match step {
    :matched(_, at) => "{sequence[at]}"
    :inserted(at) => "[{sequence[at]}]"
    :omitted(_) => "-"
  })

  words.join(separator)
}
