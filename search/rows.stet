// The Viterbi recurrence, which reads one symbol at a time.
//
// Two other jobs need a row's private lists, and each has a part of its own. origins.stet says
// where a row's scores came from, and packing.stet stores a row in one list.

part origins, packing, proofs/rows

import ../model/moves { Move }
import ./scores { Bonus, LogOdds, MoveScores, Price, Scores, Toll }
import ./scores { are_in_order, bonus_at, log_limit, max_positions, max_toll }

// This is far below the score of any alignment, and leaves room to add a step to it.
pub const impossible = -(1 << 62)
pub const max_total = 1 << 61

// The most that passing one position can add to a score, or take from it.
pub const max_step = 2 * log_limit

// Whether a hit may have a cut beginning at one symbol, and whether it may have a cut end there.
pub data Cuts { beginning: Bool = false, end: Bool = false }

// The best scores once part of a sequence has been read.
//
// `total` is the most that finished hits of any profile can gain, where each gains its score less
// the threshold. The lists add a hit of one profile that's under way. They're indexed by how many
// positions it has passed, and named for its last move. `matched[0]` stands for a hit that's about
// to begin.
pub type Row {
  pub readonly total: Int,
  matched: List<Int>,
  inserted: List<Int>,
  omitted: List<Int>,
}
  claim 2 <= @matched.size <= max_positions + 1, @matched.size == @inserted.size == @omitted.size
  claim @omitted[0] == impossible and @inserted[@inserted.size - 1] == impossible

pub spec fn Row.position_count(self) -> Int { @matched.size - 1 }

pub spec fn Row.at(self, position: Int, last: Move) -> Int {
  match last {
    :matched => @matched.get(position) else impossible
    :inserted => @inserted.get(position) else impossible
    :omitted => @omitted.get(position) else impossible
  }
}

// The best score for making the move that `next` scores.
pub spec fn Row.best_way(self, next: MoveScores, position: Int) -> Int {
  max(
    max(
      @at(position, :matched) + next.at(position, :matched),
      @at(position, :inserted) + next.at(position, :inserted),
    ),
    @at(position, :omitted) + next.at(position, :omitted),
  )
}

// The score for cutting a hit's beginning at this position, apart from the next symbol's bonus.
pub spec fn Row.way_by_cut<S: Key + Owned>(self, scores: Scores<S>, position: Int) -> Int {
  @at(0, :matched) - scores.cut_price + (scores.matching_at_cut.get(position) else 0)
}

// The best score for matching this position, apart from the next symbol's bonus.
pub spec fn Row.best_match<S: Key + Owned>(
  self,
  scores: Scores<S>,
  position: Int,
  cuts: Cuts,
) -> Int {
  going_on = @best_way(scores.matching, position)
  if cuts.beginning and position > 0 {
    max(going_on, @way_by_cut(scores, position))
  } else {
    going_on
  }
}

// The best total for cutting a hit's end in this row.
spec fn Row.best_cut_end<S: Key + Owned>(self, scores: Scores<S>, cuts: Cuts) -> Int {
  if not cuts.end { return impossible }
  (@matched[1..@position_count()].max() else impossible) - scores.cut_price
}

// The best total for ending a hit in this row.
pub spec fn Row.best_end<S: Key + Owned>(self, scores: Scores<S>, cuts: Cuts) -> Int {
  last = @position_count()
  max(@best_cut_end(scores, cuts), max(@at(last, :matched), @at(last, :omitted)))
}

// A hit can begin in this row, and omit positions without leaving it.
pub spec fn Row.is_settled<S: Key + Owned>(self, scores: Scores<S>, toll: Int) -> Bool {
  @position_count() == scores.position_count()
    and @matched[0] == @total - toll
    and @inserted[0] == impossible
    and @is_in_range()
    and every p in 0..@position_count() { @omitted[p + 1] == @best_way(scores.omitting, p) }
}

spec fn Row.is_in_range(self) -> Bool {
  0 <= @total <= max_total and every p in 0..@matched.size {
    is_in_range(@matched[p], @total, p)
      and is_in_range(@inserted[p], @total, p)
      and is_in_range(@omitted[p], @total, p)
      and (p == 0 or @omitted[p] >= -max_toll - p * log_limit)
  }
}

spec fn is_in_range(score: Int, total: Int, position: Int) -> Bool {
  impossible <= score <= total + position * max_step
}

pub spec fn Row.is_first<S: Key + Owned>(self, scores: Scores<S>, toll: Int) -> Bool {
  @is_settled(scores, toll)
    and @total == 0
    and every p in 1..@matched.size { @matched[p] == impossible and @inserted[p] == impossible }
}

// The total may be higher than this profile's hits make it, since another's may end here.
pub spec fn Row.follows<S: Key + Owned>(
  self,
  previous: Row,
  symbol: S,
  cuts: Cuts,
  scores: Scores<S>,
  toll: Int,
) -> Bool {
  @is_settled(scores, toll)
    and @has_read(previous, symbol, cuts, scores)
    and @total >= max(previous.total, @best_end(scores, cuts))
}

spec fn Row.has_read<S: Key + Owned>(
  self,
  previous: Row,
  symbol: S,
  cuts: Cuts,
  scores: Scores<S>,
) -> Bool {
  every p in 0..@position_count() {
    @matched[p + 1] == previous.best_match(scores, p, cuts) + scores.bonus(symbol, p)
      and @inserted[p] == if p == 0 { impossible } else { previous.best_way(scores.inserting, p) }
  }
}

// Returns the row before any symbol has been read.
pub fn Row.first<S: Key + Owned>(scores: Scores<S>, toll: Toll) -> Row {
  claim result.is_first(scores, toll)

  blank = List.filled(scores.position_count() + 1, impossible)
  var row = Row { total: 0, matched: blank, inserted: blank, omitted: blank }
  row.begin_hits(0, toll, scores)
  row
}

// Overwrites this row with the one that follows `previous` when the symbol is read. Its total is at
// least `floor`.
internal fn Row.follow<S: Key + Owned>(
  edit self,
  previous: Row,
  symbol: S,
  cuts: Cuts,
  scores: Scores<S>,
  toll: Toll,
  floor: Int,
) {
  proved require @position_count() == scores.position_count()
  proved require previous.is_settled(scores, toll) and previous.total <= floor <= max_total
  claim @follows(previous, symbol, cuts, scores, toll)
  claim @total == max(floor, @best_end(scores, cuts))

  @read_symbol(previous, symbol, cuts, scores, toll)

  // A cut end needs no omissions, so it's counted before them. Inside a fragment it raises the
  // total at most symbols, and they'd otherwise be worked out twice at each.
  last = scores.position_count()
  total = if cuts.end {
    total_with_cut_end(floor, @matched[1..last], scores.cut_price)
  } else {
    floor
  }

  @begin_hits(total, toll, scores)

  // If an uncut hit ends here, the next may begin right after it.
  finished = max(@matched[last], @omitted[last])
  if finished > max_total { total_is_too_high() }
  if finished > @total { @raise_total(finished, scores, toll) }
}

// Lets a hit begin in this row after one that ends in it, whichever profile that one is of.
internal fn Row.raise_total<S: Key + Owned>(edit self, total: Int, scores: Scores<S>, toll: Toll) {
  spec last = scores.position_count()

  proved require @is_settled(scores, toll) and @total <= total <= max_total
  claim @is_settled(scores, toll) and @total == total
  claim @matched[1..] == (old @matched)[1..] and @inserted == old @inserted
  claim (old @omitted)[last] <= @omitted[last] <= max((old @omitted)[last], total - 1)

  spec before = self
  @begin_hits(total, toll, scores)

  // The new total can't lead to a still higher one.
  proof omissions_stay_below_total(before, self, scores, toll, last)
}

pub fn total_is_too_high() -> never {
  panic("one search's hits can score at most 2^41 bits in all")
}

// Works out the matches and insertions, which read the symbol.
fn Row.read_symbol<S: Key + Owned>(
  edit self,
  previous: Row,
  symbol: S,
  cuts: Cuts,
  scores: Scores<S>,
  toll: Toll,
) {
  proved require @position_count() == scores.position_count()
  proved require previous.is_settled(scores, toll)
  claim @position_count() == scores.position_count() and @has_read(previous, symbol, cuts, scores)
  claim @is_ready(previous.total)

  last = scores.position_count()
  previous.extend_hits(scores.matching, edit @matched[1..])
  previous.extend_hits(scores.inserting, edit @inserted[..last])
  if cuts.beginning {
    cut_beginnings(
      previous.matched[0] - scores.cut_price,
      scores.matching_at_cut[1..],
      edit @matched[2..],
    )
  }

  @inserted[0] = impossible  // What comes before the first position is outside the hit.
  if scores.bonuses.get(symbol) is some(bonuses) { add_bonuses(edit @matched[1..], bonuses) }
}

// Only the total, `matched[0]` and the omissions are left to work out.
spec fn Row.is_ready(self, total: Int) -> Bool {
  @inserted[0] == impossible and every p in 1..@matched.size {
    is_in_range(@matched[p], total, p) and is_in_range(@inserted[p], total, p)
  }
}

// Writes the best score for making one kind of move at each position.
simd fn Row.extend_hits(self, move: MoveScores, edit best: [Int]) {
  proved require @is_in_range() and move.has_size(best.size) and best.size == @position_count()
  claim every p, score in best { score == @best_way(move, p) and is_far_from_overflow(score) }

  size = best.size
  (matched, inserted, omitted) = (@matched[..size], @inserted[..size], @omitted[..size])
  after_match = move.after_match[..size]
  after_insertion = move.after_insertion[..size]
  after_omission = move.after_omission[..size]
  for i in 0..size {
    after_symbol = max(plus(matched[i], after_match[i]), plus(inserted[i], after_insertion[i]))
    best[i] = max(after_symbol, plus(omitted[i], after_omission[i]))
  }
}

// Lets a hit begin with a match at each position, where that's better than going on.
simd fn cut_beginnings(opening: Int, matching: [LogOdds], edit best: [Int]) {
  proved require is_far_from_overflow(opening) and matching.size == best.size
  claim every p, score in best { score == max((old best)[p], opening + matching[p]) }

  for i, score in matching[..best.size] { best[i] = max(best[i], plus(opening, score)) }
}

// Raises the total, if cutting a hit's end at one of these matches beats it.
fn total_with_cut_end(total: Int, matched: [Int], price: Price) -> Int {
  proved require 0 <= total <= max_total
  claim result == max(total, (matched.max() else impossible) - price) and result <= max_total

  // Few scores pass the bar, so a branch is quicker than a `max`, which the row would have to wait
  // for. Testing the limit inside the loop keeps it a branch.
  var bar = total + price
  for score in matched {
    if score > bar {
      if score - price > max_total { total_is_too_high() }
      bar = score
    }
  }

  bar - price
}

fn add_bonuses(edit matched: [Int], bonuses: [Bonus]) {
  proved require are_in_order(bonuses, matched.size)
  proved require every score in matched { is_far_from_overflow(score) }
  claim every p, score in matched { score == (old matched)[p] + bonus_at(bonuses, p) }

  for bonus in bonuses {
    matched[bonus.position] = plus(matched[bonus.position], bonus.score)
  }
}

// Lets a hit begin in this row, and works out the omissions, which read no symbol.
fn Row.begin_hits<S: Key + Owned>(edit self, total: Int, toll: Toll, scores: Scores<S>) {
  proved require @position_count() == scores.position_count()
  proved require 0 <= total <= max_total and @is_ready(total)
  claim @is_settled(scores, toll) and @total == total
  claim @matched[1..] == (old @matched)[1..] and @inserted == old @inserted

  omitting = scores.omitting
  @total = total
  @matched[0] = total - toll

  var best = impossible
  for i, after_omission in omitting.after_omission {
    invariant @omitted.size == @matched.size and @omitted[0] == impossible and best == @omitted[i]

    after_match = plus(@matched[i], omitting.after_match[i])
    after_insertion = plus(@inserted[i], omitting.after_insertion[i])
    best = max(max(after_match, after_insertion), plus(best, after_omission))
    @omitted[i + 1] = best
  }
}

spec fn is_far_from_overflow(score: Int) -> Bool { impossible - max_step <= score <= -impossible }

// A test for overflow would slow the inner loops, so each caller proves that there's none.
inline fn plus(score: Int, step: LogOdds) -> Int {
  proved require is_far_from_overflow(score)
  claim result == score + step

  score +% step
}
