import ../model/moves { MoveOdds, Moves }
import ../model/positions { Position }
import ../model/symbols { SymbolOdds }
import ./scores { Scores }

// Scores for a word that are easy to add up by hand. The right symbol earns 4 bits and a wrong one
// costs `wrong_cost`. Inserting a symbol costs 1, and omitting a position costs 2.
pub fn simple_scores(word: Str = "ABC", wrong_cost: Int = 3) -> Scores<Char> {
  letters = word.char_list()
  novelty = 1.0 / F64(1 << wrong_cost)
  positions = List.filled_by(letters.size, column => {
    odds = MoveOdds { matched: 1.0, inserted: if column == 0 { 0.0 } else { 0.5 }, omitted: 0.25 }
    Position {
      column,
      symbols: SymbolOdds { seen: Map.of_pairs([(letters[column], 0.5)]), novelty },
      moves: Moves { after_match: odds, after_insertion: odds, after_omission: odds },
    }
  })

  Scores.new(positions, Map.of(letters, letter => (letter, 1.0 / 32.0)))
}
