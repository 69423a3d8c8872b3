// Lemmas about the recurrence.

part of rows

proof fn reading_stays_in_range<S: Key + Owned>(
  row: Row,
  previous: Row,
  symbol: S,
  scores: Scores<S>,
  threshold: ThresholdScore,
) {
  require previous.is_settled(scores, threshold) and row.position_count() == scores.position_count()
  require row.has_read(previous, symbol, scores)
  claim row.is_ready(previous.total)

  prove every p in 0..row.position_count() {
    is_in_range(row.matched[p + 1], previous.total, p + 1)
      and is_in_range(row.inserted[p], previous.total, p)
  }
}

// Raising a row's total can't lead to a still higher one, since a hit that begins there and only
// omits has a negative score.
proof fn omissions_stay_below_total<S: Key + Owned>(
  low: Row,
  high: Row,
  scores: Scores<S>,
  threshold: ThresholdScore,
  position: Int,
) {
  require low.is_settled(scores, threshold) and high.is_settled(scores, threshold)
  require low.total <= high.total and 0 <= position <= scores.position_count()
  require low.matched[1..] == high.matched[1..] and low.inserted == high.inserted
  claim low.omitted[position]
    <= high.omitted[position]
    <= max(low.omitted[position], high.total - 1)
  decreases position

  if position > 0 {
    omissions_stay_below_total(low, high, scores, threshold, position - 1)
  }
}

// Only one row can follow another, so a row that's worked out again is the same.
pub proof fn one_row_follows<S: Key + Owned>(
  a: Row,
  b: Row,
  previous: Row,
  symbol: S,
  scores: Scores<S>,
  threshold: ThresholdScore,
) {
  require a.follows(previous, symbol, scores, threshold)
    and b.follows(previous, symbol, scores, threshold)
  claim identical(a, b)

  spec last = scores.position_count()
  prove every p in 0..last {
    a.matched[p + 1] == b.matched[p + 1] and a.inserted[p] == b.inserted[p]
  }

  prove a.matched[1..] == b.matched[1..]
  prove a.inserted == b.inserted
  if a.total <= b.total {
    omissions_stay_below_total(a, b, scores, threshold, last)
  } else {
    omissions_stay_below_total(b, a, scores, threshold, last)
  }

  prove a.total == b.total
  prove every p in 0..last + 1 { a.omitted[p] == b.omitted[p] } by {
    omissions_stay_below_total(a, b, scores, threshold, p)
    omissions_stay_below_total(b, a, scores, threshold, p)
  }

  prove a.matched == b.matched
  prove a.omitted == b.omitted
}

pub proof fn nothing_ends_in_the_first_row<S: Key + Owned>(
  row: Row,
  scores: Scores<S>,
  threshold: ThresholdScore,
  position: Int,
) {
  require row.is_first(scores, threshold) and 0 <= position <= scores.position_count()
  claim every last: Move { row.at(position, last) <= 0 }
  decreases position

  if position > 0 {
    nothing_ends_in_the_first_row(row, scores, threshold, position - 1)
    prove every last: Move {
      row.at(position - 1, last) + scores.omitting.at(position - 1, last) <= 0
    }

    prove row.at(position - 1, :matched) <= 0
      and row.at(position - 1, :inserted) <= 0
      and row.at(position - 1, :omitted) <= 0
  }
}
