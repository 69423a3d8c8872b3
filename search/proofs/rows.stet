// Lemmas about the recurrence.

part of rows

// Raising a row's total can't lead to a still higher one, since a hit that begins there and only
// omits has a negative score.
proof fn omissions_stay_below_total<S: Key + Owned>(
  low: Row,
  high: Row,
  scores: Scores<S>,
  toll: Toll,
  position: Int,
) {
  require low.is_settled(scores, toll) and high.is_settled(scores, toll)
  require low.total <= high.total and 0 <= position <= scores.position_count()
  require low.matched[1..] == high.matched[1..] and low.inserted == high.inserted
  claim low.omitted[position]
    <= high.omitted[position]
    <= max(low.omitted[position], high.total - 1)
  decreases position

  if position > 0 {
    omissions_stay_below_total(low, high, scores, toll, position - 1)
  }
}

// Only one row with a given total can follow another, so a row `a` that's worked out again from the
// total of `b` is the same.
pub proof fn one_row_follows<S: Key + Owned>(
  a: Row,
  b: Row,
  previous: Row,
  symbol: S,
  cuts: Cuts,
  scores: Scores<S>,
  toll: Toll,
) {
  require a.follows(previous, symbol, cuts, scores, toll)
    and b.follows(previous, symbol, cuts, scores, toll)
  require a.total == max(b.total, a.best_end(scores, cuts))
  claim identical(a, b)

  spec last = scores.position_count()

  omissions_stay_below_total(b, a, scores, toll, last)
  prove every p in 0..last + 1 { a.omitted[p] == b.omitted[p] } by {
    omissions_stay_below_total(a, b, scores, toll, p)
    omissions_stay_below_total(b, a, scores, toll, p)
  }
}
