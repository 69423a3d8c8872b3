// Puts together the odds at each position of a profile.

import ./families { Family }
import ./moves { Moves }
import ./symbols { SymbolOdds }

pub data Position<S: Key + Owned> {
  column: Size,  // The column of the examples that this position stands for.
  symbols: SymbolOdds<S>,
  moves: Moves,
}

// Each position's odds are those that the family's weights give.
pub spec fn are_estimates<S: Key + Copy + Owned>(
  positions: [Position<S>],
  family: Family<S>,
  background: Map<S, F64>,
) -> Bool {
  every i, position in positions {
    symbols.is_estimate(position.symbols, family, position.column, background)
      and if i == 0 {
        moves.is_opening(position.moves, family, position.column)
      } else {
        moves.is_between(position.moves, family, positions[i - 1].column, position.column)
      }
  }
}

// Returns a position for each of the columns.
// allow(slow-guard): it goes through the same lists anyway
pub fn estimate<S: Key + Copy + Owned>(
  family: Family<S>,
  columns: [Size],
  background: Map<S, F64>,
) -> List<Position<S>> {
  require every i in 1..columns.size { columns[i - 1] < columns[i] }
  require family.examples.all(example => columns.all(column => column < example.cells.size))
  require family.examples.all(example => {
    example.cells.all(cell => if cell is some(symbol) { background.has(symbol) } else { true })
  })

  claim result.map(position => position.column) == columns
  claim are_estimates(result, family, background)

  var positions = List<Position<S>>()
  for i, column in columns {
    positions.push(Position {
      column,
      symbols: symbols.estimate(family, column, background),
      moves: if i == 0 {
        moves.opening(family, column)
      } else {
        moves.between(family, columns[i - 1], column)
      },
    })
  }

  positions
}
