// Why a column that varies forgives a new symbol more than one that agrees.

part of symbols

// Before rounding, a column with several symbols has more novelty than a column with just one,
// whatever gaps either has.
pub proof fn variety_is_forgiven<S: Key + Copy + Owned>(
  family: Family<S>,
  rows: [List<S?>],
  percent: Percent,
  usual: Map<S, F64>,
  varied: SymbolOdds<S>,
  varied_column: Size,
  agreed: SymbolOdds<S>,
  agreed_column: Size,
) {
  require family.is_weighing_of(rows, percent)
  require is_estimate(varied, family, varied_column, usual) and varied.seen.size > 1
  require is_estimate(agreed, family, agreed_column, usual) and agreed.seen.size == 1

  spec more = exact_novelty(tallies_of(varied, family, varied_column), family)
  spec less = exact_novelty(tallies_of(agreed, family, agreed_column), family)

  claim more.whole > 0 and less.whole > 0 and more.part * less.whole > less.part * more.whole

  // Every example has some weight, so each of a column's symbols does too.
  prove every i in 0..rows.size { family.examples[i].weight.value() > 0 } by {
    fairness.no_crowd_outweighs_a_lone_row(family, rows, percent, i)
  }

  tallies_are_positive(varied, family, varied_column, usual)
  tallies_are_positive(agreed, family, agreed_column, usual)
  prove family.total.value() > 0
  spec many = tallies_of(varied, family, varied_column)
  spec one = tallies_of(agreed, family, agreed_column)
  squares_fall_short(many)
  squares_fall_short(one)
  novelty_grows(
    many.sum() * many.sum(),
    many.sum(tally => tally * tally),
    one.sum() * one.sum(),
    family.unit.value(),
    family.total.value(),
  )
}

proof fn tallies_are_positive<S: Key + Copy + Owned>(
  odds: SymbolOdds<S>,
  family: Family<S>,
  column: Int,
  usual: Map<S, F64>,
) {
  require is_estimate(odds, family, column, usual)
  require every example in family.examples { example.weight.value() > 0 }
  claim every tally in tallies_of(odds, family, column) { tally > 0 }
}

proof fn squares_fall_short(tallies: [Int]) {
  require tallies.size > 0 and every tally in tallies { tally > 0 }

  spec total = tallies.sum()
  spec squares = tallies.sum(tally => tally * tally)

  claim total > 0 and squares > 0
  claim if tallies.size == 1 { squares == total * total } else { squares < total * total }

  if tallies.size > 1 { squares_fall_short(tallies[..tallies.size - 1]) }
}

proof fn novelty_grows(square: Int, squares: Int, lone_square: Int, unit: Int, total: Int) {
  require 0 < squares < square and lone_square > 0 and unit > 0 and total > 0
  claim square * unit * (lone_square * total + lone_square * unit)
    > lone_square * unit * (squares * total + square * unit)
}
