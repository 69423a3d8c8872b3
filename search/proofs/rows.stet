// Lemmas about the recurrence.

part of rows

// Raising a row's total can't lead to a still higher one, since a hit that begins there and only
// omits has a negative score.
proof fn omissions_stay_below_total<S: Key + Owned>(
  low: Row,
  high: Row,
  scores: Scores<S>,
  threshold: ThresholdScore,
  position: Int,
) {
  require low.is_settled(scores, threshold) and high.is_settled(scores, threshold)
  require low.total <= high.total and 0 <= position <= scores.position_count()
  require low.matched[1..] == high.matched[1..] and low.inserted == high.inserted
  claim low.omitted[position]
    <= high.omitted[position]
    <= max(low.omitted[position], high.total - 1)
  decreases position

  if position > 0 {
    omissions_stay_below_total(low, high, scores, threshold, position - 1)
  }
}

// Only one row can follow another, so a row that's worked out again is the same.
pub proof fn one_row_follows<S: Key + Owned>(
  a: Row,
  b: Row,
  previous: Row,
  symbol: S,
  scores: Scores<S>,
  threshold: ThresholdScore,
) {
  require a.follows(previous, symbol, scores, threshold)
    and b.follows(previous, symbol, scores, threshold)
  claim identical(a, b)

  spec last = scores.position_count()

  if a.total <= b.total {
    omissions_stay_below_total(a, b, scores, threshold, last)
  } else {
    omissions_stay_below_total(b, a, scores, threshold, last)
  }

  prove every p in 0..last + 1 { a.omitted[p] == b.omitted[p] } by {
    omissions_stay_below_total(a, b, scores, threshold, p)
    omissions_stay_below_total(b, a, scores, threshold, p)
  }
}
