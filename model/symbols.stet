// Estimates the odds of each symbol, both at a position and in the background.

import big { Integer }
import ./weights { Family }

// Only the symbols that the examples have at this position are listed, so that a large alphabet
// costs no more memory than its examples do. Any other symbol is `novelty` times as likely here as
// it is in the background.
pub data SymbolOdds<S: Key + Owned> { seen: Map<S, F64>, novelty: F64 }

spec fn is_known<S: Key + Owned>(symbol: S, rows: [List<S?>], sample: [S]) -> Bool {
  sample.has(symbol) or any row in rows { row.has(some(symbol)) }
}

// The rows and the sample have no two different symbols between them.
pub spec fn are_all_alike<S: Key + Owned>(rows: [List<S?>], sample: [S]) -> Bool {
  every a: S {
    every b: S {
      if is_known(a, rows, sample) and is_known(b, rows, sample) { a == b }
    }
  }
}

// Returns the odds of each symbol outside the family. Every known symbol is counted once more than
// the sample has it, so that none is impossible, and an empty sample makes them all equally likely.
pub fn background<S: Key + Copy + Owned>(rows: [List<S?>], sample: [S]) -> Map<S, F64> {
  claim every symbol: S { result.has(symbol) == is_known(symbol, rows, sample) }

  var counts = Map<S, Int>()
  for i, row in rows {
    invariant every symbol: S { counts.has(symbol) == is_known(symbol, rows[..i], []) }

    for column, cell in row {
      invariant every symbol: S {
        counts.has(symbol) == (is_known(symbol, rows[..i], []) or row[..column].has(some(symbol)))
      }

      if cell is some(symbol) { counts[symbol] = 1 }
    }
  }

  for i, symbol in sample {
    invariant every other: S { counts.has(other) == is_known(other, rows, sample[..i]) }

    counts.get_or_insert(symbol, 1) += 1
  }

  total = F64(counts.size + sample.size)
  Map.of_pairs(counts.map((symbol, count) => (symbol, F64(count) / total)))
}

// Mixes a column's symbols with imaginary examples that are drawn from the background. The more
// the column varies, the more of those there are, and so the more it forgives a new symbol.
pub fn estimate<S: Key + Copy + Owned>(
  family: Family<S>,
  column: Size,
  background_odds: Map<S, F64>,
) -> SymbolOdds<S> {
  var counts = Map<S, Integer>(), total = weights.zero()
  for example in family.examples {
    symbol = example.cells[column] else continue
    edit count = counts.get_or_insert(symbol, weights.zero())
    count = count.add(example.weight)
    total = total.add(example.weight)
  }

  // These are weighed against the whole family, and not just the examples with a symbol here, or
  // gaps could make a column that agrees more forgiving than one that varies.
  imaginary = variety(counts.values(), total)
  novelty = imaginary / (family.worth(family.total) + imaginary)
  var seen = Map<S, F64>()
  for symbol, count in counts {
    usual = background_odds.get(symbol) else panic("the background has every example's symbols")
    seen[symbol] = (1.0 - novelty) * weights.ratio(count, total) + novelty * usual
  }

  SymbolOdds { seen, novelty }
}

// The inverse Simpson index: 1 if the examples all agree, and n if they split evenly n ways.
fn variety(counts: [Integer], total: Integer) -> F64 {
  var squares = weights.zero()
  for count in counts { squares = squares.add(count.mul(count)) }
  weights.ratio(total.mul(total), squares)
}
