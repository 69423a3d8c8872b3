// Every row of one profile, in far less memory than the rows themselves would take.
//
// Its lane kept one row in each block, and the others are worked out again when they're needed.
// The rises give the totals, so that takes none of the other profiles' rows.

import ./lanes { Lane }
import ./rises { Rise, are_rises, total_at, total_never_falls, totals_after }
import ./rows { Row }

pub type Trellis<S: Key + Owned> {
  pub readonly lane: read Lane<S>,
  pub readonly rises: [Rise],
  loaded: List<Row>,  // The rows of one block.
  loaded_block: Size?,
}
  claim @lane.is_finished() and are_rises(@rises) and @lane.has_totals(@rises)
  claim every row in @loaded { row.position_count() == @lane.scores.position_count() }
  claim @loaded.size == if @loaded_block is none { 0 } else { @lane.block_size }
  claim if @loaded_block is some(block) { are_from(@loaded, @lane.all, block * @lane.block_size) }

// These are the rows from `start` on, for as long as there are any.
spec fn are_from(some_rows: [Row], all: [Row], start: Int) -> Bool {
  start >= 0 and every i, row in some_rows {
    if start + i < all.size { identical(row, all[start + i]) }
  }
}

internal fn Trellis.new<S: Key + Owned>(lane: Lane<S>, rises: [Rise]) -> Trellis<S> {
  proved require lane.is_finished() and are_rises(rises) and lane.has_totals(rises)
  claim identical(result.lane, lane)

  Trellis { lane, rises, loaded: [], loaded_block: none }
}

// Loads the row after `at` symbols. It's quick as long as the calls move through them in order.
pub fn Trellis.seek(edit self, at: Size) {
  require at <= @lane.sequence.size
  claim @has_loaded(at) and @is_like(old self)

  block = at / @lane.block_size
  if @loaded_block != block { @load(block) }
}

// Returns the row that `seek` has loaded.
internal fn Trellis.row(self, at: Size) -> read Row {
  proved require @has_loaded(at)
  claim identical(result, @lane.all[at])

  @loaded[at % @lane.block_size]
}

// Frees the loaded block, unless it's the one at `at` or the one after. Tracing moves to the left,
// so only the profiles with a hit close by hold a block, and they can reuse its memory.
pub fn Trellis.release_if_past(edit self, at: Size) {
  claim @is_like(old self)

  if @loaded_block is some(block) and block > at / @lane.block_size + 1 {
    (@loaded, @loaded_block) = ([], none)
  }
}

pub spec fn Trellis.has_loaded(self, at: Int) -> Bool {
  0 <= at <= @lane.sequence.size and @loaded_block is some(block) and block == at / @lane.block_size
}

// The two differ only in which block is loaded.
pub spec fn Trellis.is_like(self, other: Trellis<S>) -> Bool { identical(@lane, other.lane) }

fn Trellis.load(edit self, block: Size) {
  proved require block * @lane.block_size <= @lane.sequence.size
  claim @loaded_block == block and @is_like(old self)

  (scores, sequence, terms) = (@lane.scores, @lane.sequence, @lane.terms)
  start = block * @lane.block_size
  end = min(start + @lane.block_size - 1, sequence.size)
  @loaded.grow_to(@lane.block_size, @lane.row)
  @loaded[0] = @lane.start_of(block)
  for i, total in totals_after(@rises, start, end) {
    invariant @loaded.size == @lane.block_size and are_from(@loaded[..i + 1], @lane.all, start)
    invariant every row in @loaded { row.position_count() == scores.position_count() }

    (at, cuts) = (start + i, terms.cuts_at(start + i, sequence.size))
    proof total_never_falls(@rises, at, at + 1)
    @loaded[i + 1].follow(@loaded[i], sequence[at], cuts, scores, terms.toll(), total)
    proof rows.one_row_follows(
      @loaded[i + 1],
      @lane.all[at + 1],
      @lane.all[at],
      sequence[at],
      cuts,
      scores,
      terms.toll(),
    )
  }

  @loaded_block = block
}
