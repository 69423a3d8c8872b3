// A stretch of a sequence, and its alignment with a profile.

import ../model/moves { Move }

// One step of an alignment. `position` is an index into the profile's positions, and `at` is an
// index into the sequence that was searched.
pub type Step =
  | matched(position: Size, at: Size)  // The symbol fills the position, likely there or not.
  | inserted(at: Size)                 // The symbol is an extra one, between two positions.
  | omitted(position: Size)            // No symbol fills the position.

// Returns the index of the symbol that this step assigns, or none for an omission.
pub fn Step.symbol_index(self) -> Size? {
  match self {
    :matched(_, at) | :inserted(at) => at
    :omitted(_) => none
  }
}

// Returns the index of the position that this step accounts for, or none for an insertion.
pub fn Step.position_index(self) -> Size? {
  match self {
    :matched(position, _) | :omitted(position) => position
    :inserted(_) => none
  }
}

// The stretch `sequence[start..end]`. Its score is in bits, so 10 means that the profile is 2^10
// times as likely to produce it, by these steps, as the background is.
pub type Hit {
  pub readonly start: Size,
  pub readonly end: Size,
  pub readonly score: F64,
  pub readonly steps: List<Step>,
} where start < end

Hit is Equal

// Numbers the moves of an alignment, from the symbol at `start` and the profile's first position.
pub fn from_moves(start: Size, moves: [Move], score: F64) -> Hit {
  var steps = List<Step>(), at = start, position = 0
  for move in moves {
    steps.push(match move {
      :matched => :matched(position, at)
      :inserted => :inserted(at)
      :omitted => :omitted(position)
    })

    if move != :omitted { at += 1 }
    if move != :inserted { position += 1 }
  }

  Hit { start, end: at, score, steps }
}

// Shows the alignment on one line, with an insertion in brackets and "-" for an omission, as in
// "A C [T] G - A". Pass the sequence that was searched.
pub fn Hit.alignment_text<S: Shown>(self, sequence: [S], separator: Str = " ") -> Text {
  require @end <= sequence.size

  words = @steps.map(step => match step {
    :matched(_, at) => "{sequence[at]}"
    :inserted(at) => "[{sequence[at]}]"
    :omitted(_) => "-"
  })

  words.join(separator)
}
