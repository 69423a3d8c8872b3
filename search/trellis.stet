// Every row of a search, in far less memory than the rows themselves would take.
//
// Only one row in each block is kept, and the others are worked out again when they're needed.
// Blocks are as long as the square root of the sequence's size, which takes the least memory.

import ./rows { Row }
import ./scores { Scores, ThresholdScore }

pub type Trellis<S: Key + Owned> {
  scores: read Scores<S>,
  sequence: [S],
  threshold: ThresholdScore,
  block_size: Size,
  block_starts: List<Row>,
  loaded: List<Row>,  // The rows of one block.
  loaded_block: Size?,
}

// Reads the whole sequence. Also returns each index at which ending a hit raises the total, in
// order.
pub fn scan<S: Key + Owned>(
  scores: Scores<S>,
  sequence: [S],
  threshold: ThresholdScore,
) -> (Trellis<S>, List<Size>) {
  block_size = sequence.size.isqrt() + 1
  var row = Row.first(scores, threshold), previous = Row.first(scores, threshold)
  var block_starts: List<Row> = [row], ends = List<Size>()
  for at, symbol in sequence {
    swap(edit row, edit previous)
    row.follow(previous, symbol, scores, threshold)
    if row.total > previous.total { ends.push(at + 1) }
    if (at + 1) % block_size == 0 { block_starts.push(row) }
  }

  loaded = List.filled(block_size, row)
  (
    Trellis { scores, sequence, threshold, block_size, block_starts, loaded, loaded_block: none },
    ends,
  )
}

// Returns the row after `at` symbols. It's quick as long as the calls move through them in order.
pub fn Trellis.row(edit self, at: Size) -> edit Row {
  require at <= @sequence.size

  block = at / @block_size
  if @loaded_block != block { @load(block) }
  @loaded[at % @block_size]
}

fn Trellis.load(edit self, block: Size) {
  @loaded[0] = @block_starts[block]
  for i, symbol in @sequence[block * @block_size..].first_items(@block_size - 1) {
    @loaded[i + 1].follow(@loaded[i], symbol, @scores, @threshold)
  }

  @loaded_block = block
}
