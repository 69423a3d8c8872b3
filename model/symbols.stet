// Estimates the odds of each symbol, both at a position and in the background.

part proofs/symbols

import big { Integer }
import ./crowds { Percent }
import ./fairness
import ./families { Example, Family, have_column }
import ./fractions { is_rounded }

// Only the symbols that the examples have at this position are listed, so that a large alphabet
// costs no more memory than its examples do. Any other symbol is `novelty` times as likely here as
// it is in the background.
pub data SymbolOdds<S: Key + Owned> { seen: Map<S, F64>, novelty: F64 }

spec fn is_known<S: Key + Owned>(symbol: S, rows: [List<S?>], sample: [S]) -> Bool {
  sample.has(symbol) or any row in rows { row.has(some(symbol)) }
}

// The rows and the sample have no two different symbols between them.
pub spec fn are_all_alike<S: Key + Owned>(rows: [List<S?>], sample: [S]) -> Bool {
  every a: S {
    every b: S {
      if is_known(a, rows, sample) and is_known(b, rows, sample) { a == b }
    }
  }
}

// Every known symbol is counted once more than the sample has it, so that none is impossible, and
// an empty sample makes them all equally likely.
pub spec fn is_background<S: Key + Owned>(
  odds: Map<S, F64>,
  rows: [List<S?>],
  sample: [S],
) -> Bool {
  (every symbol: S { odds.has(symbol) == is_known(symbol, rows, sample) })
    and every symbol, usual in odds {
      identical(usual, F64(sample.count_of(symbol) + 1) / F64(odds.size + sample.size))
    }
}

// Returns the odds of each symbol outside the family.
pub fn background<S: Key + Copy + Owned>(rows: [List<S?>], sample: [S]) -> Map<S, F64> {
  claim is_background(result, rows, sample)

  var counts = Map<S, Int>()
  for i, row in rows {
    invariant every symbol: S { counts.has(symbol) == is_known(symbol, rows[..i], []) }
    invariant every _, count in counts { count == 1 }

    for column, cell in row {
      invariant every symbol: S {
        counts.has(symbol) == (is_known(symbol, rows[..i], []) or row[..column].has(some(symbol)))
      }

      invariant every _, count in counts { count == 1 }

      if cell is some(symbol) { counts[symbol] = 1 }
    }
  }

  for i, symbol in sample {
    invariant every other: S { counts.has(other) == is_known(other, rows, sample[..i]) }
    invariant every other: S {
      (counts.get(other) else 1) == sample[..i].count_of(other) + 1
    }

    counts.get_or_insert(symbol, 1) += 1
  }

  total = F64(counts.size + sample.size)
  Map.of_pairs(counts.map((symbol, count) => (symbol, F64(count) / total)))
}

// The weight of the examples that have this symbol in the column.
spec fn weight_of<S: Owned>(symbol: S, examples: [Example<S>], column: Int) -> Int {
  examples.sum(example => if has_symbol(example, column, symbol) {
    example.weight.value()
  } else {
    0
  })
}

spec fn has_symbol<S: Owned>(example: Example<S>, column: Int, symbol: S) -> Bool {
  example.cells.get(column) is some(some(found)) and identical(found, symbol)
}

pub spec data Fraction { part: Int, whole: Int }

// The share of imaginary examples in a column whose symbols have these weights. There are
// total^2 / squares of them, the inverse Simpson index, which is 1 if the examples all agree, and n
// if they split evenly n ways.
pub spec fn exact_novelty<S: Owned>(tallies: [Int], family: Family<S>) -> Fraction {
  imaginary = tallies.sum() * tallies.sum() * family.unit.value()
  real = tallies.sum(tally => tally * tally) * family.total.value()
  Fraction { part: imaginary, whole: real + imaginary }
}

// The weight of each symbol that these odds list.
pub spec fn tallies_of<S: Key + Copy + Owned>(
  odds: SymbolOdds<S>,
  family: Family<S>,
  column: Int,
) -> [Int] {
  odds.seen.keys().map(symbol => weight_of(symbol, family.examples, column))
}

// These odds list just the column's symbols. They mix each one's share of the column's weight with
// its odds in the background.
pub spec fn is_estimate<S: Key + Copy + Owned>(
  odds: SymbolOdds<S>,
  family: Family<S>,
  column: Int,
  usual: Map<S, F64>,
) -> Bool {
  opaque
  tallies = tallies_of(odds, family, column)
  novelty = exact_novelty(tallies, family)
  is_rounded(odds.novelty, novelty.part, novelty.whole)
    and (every symbol: S {
      odds.seen.has(symbol)
        == any example in family.examples { has_symbol(example, column, symbol) }
    })
    and every symbol, chance in odds.seen {
      usual.has(symbol)
        and is_mixture(
          chance,
          weight_of(symbol, family.examples, column),
          tallies.sum(),
          odds.novelty,
          usual[symbol],
        )
    }
}

spec fn is_mixture(odds: F64, tally: Int, total: Int, novelty: F64, usual: F64) -> Bool {
  opaque
  any share: F64 {
    is_rounded(share, tally, total) and identical(odds, (1.0 - novelty) * share + novelty * usual)
  }
}

pub spec fn knows_all<S: Key + Owned>(
  background_odds: Map<S, F64>,
  examples: [Example<S>],
) -> Bool {
  every example in examples {
    every cell in example.cells {
      if cell is some(symbol) { background_odds.has(symbol) }
    }
  }
}

// Mixes a column's symbols with imaginary examples that are drawn from the background. The more
// the column varies, the more of those there are, and so the more it forgives a new symbol.
internal fn estimate<S: Key + Copy + Owned>(
  family: Family<S>,
  column: Size,
  background_odds: Map<S, F64>,
) -> SymbolOdds<S> {
  proved require have_column(family.examples, column)
    and knows_all(background_odds, family.examples)
  claim is_estimate(result, family, column, background_odds)

  (symbols, counts) = count_symbols(family.examples, column)
  (total, novelty) = total_and_novelty(counts, family)
  var seen = Map<S, F64>()
  for i, symbol in symbols {
    invariant seen.keys() == symbols[..i]
    invariant every done, chance in seen {
      background_odds.has(done)
        and is_mixture(
          chance,
          weight_of(done, family.examples, column),
          total.value(),
          novelty,
          background_odds[done],
        )
    }

    usual = background_odds.get(symbol) else never
    prove not seen.has(symbol)
    seen[symbol] = mix(counts[i], total, novelty, usual)
  }

  odds = SymbolOdds { seen, novelty }
  prove tallies_of(odds, family, column) == counts.map(count => count.value())
  odds
}

fn mix(count: Integer, total: Integer, novelty: F64, usual: F64) -> F64 {
  claim is_mixture(result, count.value(), total.value(), novelty, usual)

  (1.0 - novelty) * fractions.ratio(count, total) + novelty * usual
}

// Returns the column's symbols, and the weight of each.
fn count_symbols<S: Key + Copy + Owned>(
  examples: [Example<S>],
  column: Size,
) -> (List<S>, List<Integer>) {
  proved require have_column(examples, column)
  claim every symbol: S {
    result.0.has(symbol) == any example in examples { has_symbol(example, column, symbol) }
  }

  claim every i, symbol in result.0 { not result.0[..i].has(symbol) }
  claim result.0.size == result.1.size
  claim every i, symbol in result.0 { result.1[i].value() == weight_of(symbol, examples, column) }

  var counts = Map<S, Integer>()
  for i, example in examples {
    invariant every symbol: S {
      counts.has(symbol) == any done in examples[..i] { has_symbol(done, column, symbol) }
    }

    invariant every symbol: S {
      weight_of(symbol, examples[..i], column)
        == if counts.get(symbol) is some(count) { count.value() } else { 0 }
    }

    symbol = example.cells[column] else continue
    edit count = counts.get_or_insert(symbol, fractions.zero())
    count = count.add(example.weight)
  }

  (counts.keys(), counts.values())
}

fn total_and_novelty<S: Owned>(counts: [Integer], family: Family<S>) -> (Integer, F64) {
  spec tallies = counts.map(count => count.value())
  spec exact = exact_novelty(tallies, family)

  claim result.0.value() == tallies.sum() and is_rounded(result.1, exact.part, exact.whole)

  var total = fractions.zero(), squares = fractions.zero()
  for i, count in counts {
    invariant squares.value() == tallies[..i].sum(tally => tally * tally)

    total = total.add(count)
    squares = squares.add(count.mul(count))
  }

  // They're weighed against the whole family, and not just the examples with a symbol here, or gaps
  // could make a column that agrees more forgiving than one that varies.
  imaginary = total.mul(total).mul(family.unit)
  (total, fractions.ratio(imaginary, squares.mul(family.total).add(imaginary)))
}
