// Works out which choices led to a row's scores, since the row only keeps the scores themselves.
// This is where ties within a profile are settled. The traceback follows these choices, and the
// scan asks for a run's end to settle a tie between profiles.

part of rows

// Returns the end of the run and the last move of the hit that raised this row's total.
pub fn Row.finish<S: Key + Owned>(self, cuts: Cuts, scores: Scores<S>) -> (Size, Move) {
  spec count = @position_count()

  claim 0 < result.0 <= count
  claim if result.0 < count {
    cuts.end and result.1 == :matched and @at(result.0, :matched) - scores.cut_price == @total
  }

  // A tie goes to the run that ends first, and then to a match.
  claim if cuts.end {
    every p in 1..result.0 { @at(p, :matched) - scores.cut_price != @total }
  }

  claim if result.0 == count {
    result.1 == if @at(count, :omitted) > @at(count, :matched) { :omitted } else { :matched }
  }

  last = @matched.size - 1
  if cuts.end and @matched[1..last].find(@total + scores.cut_price) is some(i) {
    return (i + 1, :matched)
  }

  (last, if @matched[last] >= @omitted[last] { :matched } else { :omitted })
}

// Returns whether the best way to match this position is to cut a hit's beginning there.
internal fn Row.begins_with_cut<S: Key + Owned>(
  self,
  position: Size,
  cuts: Cuts,
  scores: Scores<S>,
) -> Bool {
  proved require @is_in_range() and position < @position_count() == scores.position_count()

  // A tie goes to going on.
  claim result == (@best_match(scores, position, cuts) > @best_way(scores.matching, position))

  if not cuts.beginning or position == 0 { return false }
  by_cut = @matched[0] - scores.cut_price + scores.matching_at_cut[position]
  by_cut > @matched[position] + scores.matching.after_match[position]
    and by_cut > @inserted[position] + scores.matching.after_insertion[position]
    and by_cut > @omitted[position] + scores.matching.after_omission[position]
}

// Returns the move that leads best to the one that `next` scores.
internal fn Row.move_before(self, next: MoveScores, position: Size) -> Move {
  proved require @is_in_range()
    and next.has_size(@position_count())
    and position < @position_count()
  claim @at(position, result) + next.at(position, result) == @best_way(next, position)

  // A tie goes to a match first, and then to an insertion.
  claim every other: Move {
    if Int(other) < Int(result) {
      @at(position, other) + next.at(position, other) < @best_way(next, position)
    }
  }

  by_match = @matched[position] + next.after_match[position]
  by_insertion = @inserted[position] + next.after_insertion[position]
  by_omission = @omitted[position] + next.after_omission[position]
  if by_match >= max(by_insertion, by_omission) { return :matched }
  if by_insertion >= by_omission { :inserted } else { :omitted }
}
