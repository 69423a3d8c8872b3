// Compares the search with one that lists every alignment, on scores that often tie.

import ../model/moves { Move }
import ./helpers { whole_scores }
import ./hits { Hit, from_moves }
import ./scores { one_bit }
import ./terms { SearchKind, Terms }
import ./traceback { best_hits }

type Letter = a | b | c
type Letters = List<Letter> where it.size <= 6
type Bits = Int where 0 <= it <= 3

// With four positions, a cut costs 2 bits, as an omission does.
data Puzzle { word: List<Char>, text: List<Char>, kind: SearchKind }

// The last moves of an alignment, from the right, and where the first of them begins.
data Ending { at: Int, position: Int, moves: List<Move>, score: Int }

fn Puzzle.may_cut(self, is_at_edge: Bool) -> Bool {
  @kind == :anywhere or (@kind == :ends and is_at_edge)
}

// Lists each way to complete an ending, in the order in which they win ties.
fn Puzzle.completions(self, ending: Ending, next_moves: [Move] = Move.all) -> List<Ending> {
  if ending.position == 0 { return [ending] }

  var found = List<Ending>()
  for move in next_moves {
    (at, position) = (ending.at - Int(move != :omitted), ending.position - Int(move != :inserted))
    if at < 0 or position == @word.size { continue }

    score = ending.score + match move {
      :matched => if @text[at] == @word[position] { 4 } else { -3 }
      :inserted => -1
      :omitted => -2
    }

    found.append(@completions(Ending { at, position, moves: ending.moves + [move], score }))
  }

  if ending.moves.last() == some(Move.matched) and @may_cut(ending.at == 0) {
    found.push(Ending { ..ending, score: ending.score - 2 })
  }

  found
}

// A choice only displaces an earlier one by doing better.
fn Puzzle.plain_hits(self, threshold: Int) -> List<Hit> {
  var best: List<(Int, List<Hit>)> = [(0, [])]
  for end in 1..=@text.size {
    best.push(best[end - 1])
    for run_end in 1..=@word.size {
      is_cut = run_end < @word.size
      if is_cut and not @may_cut(end == @text.size) { continue }

      price = 2 * Int(@kind != :whole) + 2 * Int(is_cut)
      empty = Ending { at: end, position: run_end, moves: [], score: -price }
      for way in @completions(empty, Move.all.filter(move => move == :matched or not is_cut)) {
        gain = best[way.at].0 + way.score - threshold
        if gain > best[end].0 {
          hit = from_moves(way.at, way.position, way.moves.reversed(), way.score * one_bit)
          best[end] = (gain, best[way.at].1 + [hit])
        }
      }
    }
  }

  best[@text.size].1
}

fn text_of(letters: [Letter]) -> List<Char> { letters.map(letter => ['A', 'B', 'C'][Int(letter)]) }

test "ties are settled by the rules, in every kind of search" (
  word: [Letter; 4],
  text: Letters,
  threshold: Bits,
) {
  puzzle = Puzzle { word: text_of(word), text: text_of(text), kind: each(SearchKind.all) }
  scores = whole_scores(puzzle.word.map(letter => "{letter}").join(""))
  asked = Terms { kind: puzzle.kind, threshold: threshold * one_bit }
  expect best_hits(scores, puzzle.text, asked) == puzzle.plain_hits(threshold)
}
