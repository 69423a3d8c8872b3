// Lemmas about the recurrence.

part of rows

// Raising a row's total can't lead to a still higher one, since a hit that begins there and only
// omits has a negative score.
proof fn omissions_stay_below_total<S: Key + Owned>(
  low: Row,
  high: Row,
  scores: Scores<S>,
  toll: Toll,
  position: Int,
) {
  require low.is_settled(scores, toll) and high.is_settled(scores, toll)
  require low.total <= high.total and 0 <= position <= scores.position_count()
  require low.matched[1..] == high.matched[1..] and low.inserted == high.inserted
  claim low.omitted[position]
    <= high.omitted[position]
    <= max(low.omitted[position], high.total - 1)
  decreases position

  if position > 0 {
    omissions_stay_below_total(low, high, scores, toll, position - 1)
  }
}

// Only one row with a given total can follow another, so a row `a` that's worked out again from the
// total of `b` is the same.
pub proof fn one_row_follows<S: Key + Owned>(
  a: Row,
  b: Row,
  previous: Row,
  symbol: S,
  cuts: Cuts,
  scores: Scores<S>,
  toll: Toll,
) {
  require a.follows(previous, symbol, cuts, scores, toll)
    and b.follows(previous, symbol, cuts, scores, toll)
  require a.total == max(b.total, a.best_end(scores, cuts))
  claim identical(a, b)

  spec last = scores.position_count()

  omissions_stay_below_total(b, a, scores, toll, last)
  prove every p in 0..last + 1 { a.omitted[p] == b.omitted[p] } by {
    omissions_stay_below_total(a, b, scores, toll, p)
    omissions_stay_below_total(b, a, scores, toll, p)
  }
}

// This row's total is at least the other's, and each of its scores is at least as far below it.
pub spec fn Row.trails(self, other: Row) -> Bool {
  lead = @total - other.total
  lead >= 0 and @matched.size == other.matched.size and every p in 0..@matched.size {
    @matched[p] <= other.matched[p] + lead
      and @inserted[p] <= other.inserted[p] + lead
      and @omitted[p] <= other.omitted[p] + lead
  }
}

// If a symbol doesn't raise a row's total, no hit raises that of a row that trails it either.
pub proof fn a_row_goes_on_trailing<S: Key + Owned>(
  row: Row,
  previous: Row,
  other: Row,
  other_previous: Row,
  symbol: S,
  cuts: Cuts,
  scores: Scores<S>,
  toll: Toll,
) {
  spec (last, lead) = (scores.position_count(), previous.total - other.total)

  require previous.trails(other_previous) and other.total == other_previous.total
  require previous.position_count() == last and row.follows(previous, symbol, cuts, scores, toll)
  require other.follows(other_previous, symbol, cuts, scores, toll)

  claim row.trails(other) and row.best_end(scores, cuts) <= max(previous.total, row.total - 1)

  prove every p in 1..last + 1 {
    row.matched[p] <= other.matched[p] + lead and row.inserted[p] <= other.inserted[p] + lead
  }

  prove every p in 0..last + 1 {
    row.omitted[p] <= other.omitted[p] + row.total - other.total
      and row.omitted[p] <= max(other.omitted[p] + lead, row.total - 1)
  } by {
    omissions_trail(row, other, lead, scores, toll, p)
  }
}

// An omission comes from a match or an insertion, or else from a hit that begins in this row.
proof fn omissions_trail<S: Key + Owned>(
  row: Row,
  other: Row,
  lead: Int,
  scores: Scores<S>,
  toll: Toll,
  position: Int,
) {
  require row.is_settled(scores, toll) and other.is_settled(scores, toll)
  require 0 <= lead <= row.total - other.total and 0 <= position <= scores.position_count()
  require every p in 1..row.matched.size {
    row.matched[p] <= other.matched[p] + lead and row.inserted[p] <= other.inserted[p] + lead
  }

  claim row.omitted[position] <= other.omitted[position] + row.total - other.total
  claim row.omitted[position] <= max(other.omitted[position] + lead, row.total - 1)
  decreases position

  if position > 0 {
    omissions_trail(row, other, lead, scores, toll, position - 1)
  }
}
