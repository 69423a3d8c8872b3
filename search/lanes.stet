// One profile's way through a sequence, a symbol at a time.
//
// Only the first row of each block is kept. Blocks are as long as the square root of the sequence's
// size, which takes the least memory when one of them is worked out again.

part proofs/lanes

import ./rises { Rise, total_at }
import ./rows { Row, max_total }
import ./scores { Scores }
import ./terms { Terms }

pub type Lane<S: Key + Owned> {
  pub readonly scores: read Scores<S>,
  pub readonly sequence: [S],
  pub readonly terms: Terms,
  pub readonly all: ProofOnly<List<Row>>,  // The row after each number of symbols so far.
  pub readonly row: Row,                   // The last of those.
  pub readonly block_size: Size,
  spare: Row,
  block_count: Size,        // A block only counts once it's begun, as its first total may yet rise.
  block_starts: List<Int>,  // Their first rows, packed.
}
  claim are_first_rows(@all, @scores, @sequence, @terms) and identical(@row, @all[@all.size - 1])
  claim @spare.position_count() == @scores.position_count()
  claim @block_size > 0
    and (@block_count - 1) * @block_size < @all.size - 1 <= @block_count * @block_size
  claim @block_starts == packed_starts(@all, @block_size, @block_count)

// These are the rows that reading straight through the sequence gives, as far as they go.
spec fn are_first_rows<S: Key + Owned>(
  all: [Row],
  scores: Scores<S>,
  sequence: [S],
  terms: Terms,
) -> Bool {
  0 < all.size <= sequence.size + 1
    and all[0].is_first(scores, terms.toll())
    and (every row in all {
      row.is_settled(scores, terms.toll()) and row.position_count() == scores.position_count()
    })
    and every at in 0..all.size - 1 {
      all[at + 1].follows(
        all[at],
        sequence[at],
        terms.allowed_cuts(at, sequence.size),
        scores,
        terms.toll(),
      )
    }
}

// The first rows of the first `count` blocks, packed one after another.
spec fn packed_starts(all: [Row], block_size: Int, count: Int) -> [Int] {
  decreases count

  if count <= 0 { return [] }
  row = all.get((count - 1) * block_size) else return []
  packed_starts(all, block_size, count - 1) + row.packed()
}

// How many symbols have been read.
pub spec fn Lane.at(self) -> Int { @all.size - 1 }

pub spec fn Lane.is_finished(self) -> Bool { @at() == @sequence.size }

// The best total for ending one of this profile's hits after `end` symbols.
pub spec fn Lane.best_end(self, end: Int) -> Int {
  row = @all.get(end) else return 0
  row.best_end(@scores, @terms.allowed_cuts(end - 1, @sequence.size))
}

pub spec fn Lane.has_totals(self, rises: [Rise]) -> Bool {
  every at, row in @all { row.total == total_at(rises, at) }
}

pub spec fn Lane.is_for(self, scores: Scores<S>, sequence: [S], terms: Terms) -> Bool {
  identical(@scores, scores) and identical(@sequence, sequence) and @terms == terms
}

// This lane has the same rows as the other, up to the one after `at` symbols.
pub spec fn Lane.goes_on_from(self, other: Lane<S>, at: Int) -> Bool {
  @is_for(other.scores, other.sequence, other.terms)
    and at <= @at()
    and at <= other.at()
    and every i in 0..at + 1 { identical(@all[i], other.all[i]) }
}

pub fn Lane.new<S: Key + Owned>(scores: Scores<S>, sequence: [S], terms: Terms) -> Lane<S> {
  claim result.is_for(scores, sequence, terms) and result.at() == 0 and result.row.total == 0

  row = Row.first(scores, terms.toll())
  block_size = sequence.size.isqrt() + 1
  var block_starts = List<Int>()
  block_starts.reserve(block_size * row.packed_size())
  Lane {
    scores,
    sequence,
    terms,
    all: proof_only([row]),
    row,
    block_size,
    spare: row,
    block_count: 0,
    block_starts,
  }
}

// Reads the next symbol, which is at `at`. The total is then at least `floor`.
internal fn Lane.read_symbol(edit self, at: Size, floor: Int) {
  proved require at == @at() < @sequence.size and @row.total <= floor <= max_total
  claim @at() == at + 1 and @goes_on_from(old self, at)
  claim @row.total == max(floor, @best_end(at + 1))

  if at == @block_count * @block_size {
    @row.pack(edit @block_starts)
    @block_count += 1
  }

  swap(edit @row, edit @spare)
  cuts = @terms.cuts_at(at, @sequence.size)
  @row.follow(@spare, @sequence[at], cuts, @scores, @terms.toll(), floor)
  @all = proof_only(@all + [@row])
}

// Returns the end of the run of the hit that raised the total with the symbol at `at`.
pub fn Lane.run_end(self, at: Size) -> Size {
  @row.finish(@terms.cuts_at(at, @sequence.size), @scores).0
}

// Raises the total after the last symbol, since another profile's hit ends there.
internal fn Lane.raise_total(edit self, total: Int) {
  proved require @at() > 0 and @row.total <= total <= max_total
  claim @at() == (old self).at() and @goes_on_from(old self, @at() - 1) and @row.total == total

  @row.raise_total(total, @scores, @terms.toll())
  @all = proof_only(@all[..@all.size - 1] + [@row])
}

// Forgets all but the first `at` symbols, given the row after those.
internal fn Lane.go_back(edit self, at: Size, row: Row) {
  proved require at <= @at() and identical(row, @all[at])
  claim @at() == at and @goes_on_from(old self, at)

  (count, size) = (at.ceil_div(@block_size), row.packed_size())
  proof starts_line_up(@all, @block_size, @block_count, count, size)
  @block_starts.truncate(count * size)
  (@row, @block_count) = (row, count)
  @all = proof_only(@all[..at + 1])
}

// Returns the first row of a block.
internal fn Lane.start_of(self, block: Size) -> Row {
  proved require block * @block_size <= @at()
  claim identical(result, @all[block * @block_size])

  if block == @block_count { return @row }
  size = @row.packed_size()
  proof starts_line_up(@all, @block_size, @block_count, block + 1, size)
  Row.unpack(@block_starts[block * size..(block + 1) * size], proof_only(@all[block * @block_size]))
}
