// Every row of a search, in far less memory than the rows themselves would take.
//
// Only one row in each block is kept, and the others are worked out again when they're needed.
// Blocks are as long as the square root of the sequence's size, which takes the least memory.

import ./rows { Row }
import ./scores { Scores }
import ./terms { Terms }

pub type Trellis<S: Key + Owned> {
  pub readonly scores: read Scores<S>,
  pub readonly sequence: [S],
  pub readonly terms: Terms,
  pub readonly all: ProofOnly<List<Row>>,  // The row after each number of symbols.
  block_size: Size,
  block_starts: List<Row>,
  loaded: List<Row>,  // The rows of one block.
  loaded_block: Size?,
}
  claim are_rows(@all, @scores, @sequence, @terms)
  claim @block_size > 0 and @loaded.size == @block_size
  claim are_block_starts(@block_starts, @all, @block_size)
  claim every row in @loaded { row.position_count() == @scores.position_count() }
  claim if @loaded_block is some(block) { are_from(@loaded, @all, block * @block_size) }

// These are the rows that reading straight through the sequence gives.
pub spec fn are_rows<S: Key + Owned>(
  all: [Row],
  scores: Scores<S>,
  sequence: [S],
  terms: Terms,
) -> Bool {
  all.size == sequence.size + 1 and are_first_rows(all, scores, sequence, terms)
}

spec fn are_first_rows<S: Key + Owned>(
  all: [Row],
  scores: Scores<S>,
  sequence: [S],
  terms: Terms,
) -> Bool {
  0 < all.size <= sequence.size + 1
    and all[0].is_first(scores, terms.toll())
    and (every row in all {
      row.is_settled(scores, terms.toll()) and row.position_count() == scores.position_count()
    })
    and every at in 0..all.size - 1 {
      all[at + 1].follows(
        all[at],
        sequence[at],
        terms.allowed_cuts(at, sequence.size),
        scores,
        terms.toll(),
      )
    }
}

spec fn are_block_starts(starts: [Row], all: [Row], block_size: Int) -> Bool {
  block_size > 0
    and (starts.size - 1) * block_size < all.size <= starts.size * block_size
    and every block, row in starts { identical(all.get(block * block_size), some(row)) }
}

// These are the rows from `start` on, for as long as there are any.
spec fn are_from(some_rows: [Row], all: [Row], start: Int) -> Bool {
  start >= 0 and every i, row in some_rows {
    if start + i < all.size { identical(row, all[start + i]) }
  }
}

// These are the indexes at which the total rises, in order.
pub spec fn are_rises(ends: [Size], all: [Row]) -> Bool {
  all.size > 0
    and (every end in ends { 0 < end < all.size and all[end - 1].total < all[end].total })
    and (every k, end in ends {
      all[end - 1].total == all[latest(ends[..k])].total and latest(ends[..k]) < end
    })
    and all[all.size - 1].total == all[latest(ends)].total
}

pub spec fn latest(ends: [Size]) -> Int { ends.last() else 0 }

// Reads the whole sequence. Also returns each index at which ending a hit raises the total, in
// order.
pub fn scan<S: Key + Owned>(
  scores: Scores<S>,
  sequence: [S],
  terms: Terms,
) -> (Trellis<S>, List<Size>) {
  claim identical(result.0.scores, scores) and identical(result.0.sequence, sequence)
  claim result.0.terms == terms and are_rises(result.1, result.0.all)

  toll = terms.toll()
  block_size = sequence.size.isqrt() + 1
  var row = Row.first(scores, toll), previous = Row.first(scores, toll)
  var block_starts: List<Row> = [row], ends = List<Size>()
  spec var all: List<Row> = [row]
  for at, symbol in sequence {
    invariant are_first_rows(all, scores, sequence, terms) and all.size == at + 1
    invariant identical(row, all[at])

    // What's kept stands for all the rows so far.
    invariant are_block_starts(block_starts, all, block_size) and are_rises(ends, all)

    swap(edit row, edit previous)
    row.follow(previous, symbol, terms.cuts_at(at, sequence.size), scores, toll)
    if row.total > previous.total { ends.push(at + 1) }
    if at + 1 == block_starts.size * block_size { block_starts.push(row) }
    spec all = all + [row]
  }

  loaded = List.filled(block_size, row)
  (
    Trellis {
      scores,
      sequence,
      terms,
      all: proof_only(all),
      block_size,
      block_starts,
      loaded,
      loaded_block: none,
    },
    ends,
  )
}

// Loads the row after `at` symbols. It's quick as long as the calls move through them in order.
pub fn Trellis.seek(edit self, at: Size) {
  require at <= @sequence.size
  claim @has_loaded(at) and @is_like(old self)

  block = at / @block_size
  if @loaded_block != block { @load(block) }
}

// Returns the row that `seek` has loaded.
internal fn Trellis.row(self, at: Size) -> read Row {
  proved require @has_loaded(at)
  claim identical(result, @all[at])

  @loaded[at % @block_size]
}

pub spec fn Trellis.has_loaded(self, at: Int) -> Bool {
  0 <= at <= @sequence.size and @loaded_block is some(block) and block == at / @block_size
}

// The two differ only in which block is loaded.
pub spec fn Trellis.is_like(self, other: Trellis<S>) -> Bool {
  identical(@scores, other.scores)
    and identical(@sequence, other.sequence)
    and @terms == other.terms
    and identical(@all, other.all)
}

fn Trellis.load(edit self, block: Size) {
  proved require block * @block_size <= @sequence.size
  claim @loaded_block == block and @block_size == old @block_size and @is_like(old self)

  start = block * @block_size
  @loaded[0] = @block_starts[block]
  for i, symbol in @sequence[start..].first_items(@block_size - 1) {
    invariant @loaded.size == @block_size and are_from(@loaded[..i + 1], @all, start)
    invariant every row in @loaded { row.position_count() == @scores.position_count() }

    cuts = @terms.cuts_at(start + i, @sequence.size)
    @loaded[i + 1].follow(@loaded[i], symbol, cuts, @scores, @terms.toll())
    proof rows.one_row_follows(
      @loaded[i + 1],
      @all[start + i + 1],
      @all[start + i],
      symbol,
      cuts,
      @scores,
      @terms.toll(),
    )
  }

  @loaded_block = block
}
