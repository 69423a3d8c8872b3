// Puts together the odds at each position of a profile.

import ./moves { Moves }
import ./symbols { SymbolOdds }
import ./weights { Family }

pub data Position<S: Key + Owned> {
  column: Size,  // The column of the examples that this position stands for.
  symbols: SymbolOdds<S>,
  moves: Moves,
}

// Returns a position for each of the columns, which have to be in order.
pub fn estimate<S: Key + Copy + Owned>(
  family: Family<S>,
  columns: [Size],
  background: Map<S, F64>,
) -> List<Position<S>> {
  claim result.map(position => position.column) == columns

  var positions = List<Position<S>>()
  for i, column in columns {
    positions.push(Position {
      column,
      symbols: symbols.estimate(family, column, background),
      moves: if i == 0 {
        moves.opening(family, column)
      } else {
        moves.between(family, columns[i - 1], column)
      },
    })
  }

  positions
}
