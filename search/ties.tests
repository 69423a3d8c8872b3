// Compares the search with one that lists every alignment, on scores that often tie.

import ../model/moves { Move }
import ./helpers { simple_scores }
import ./hits { LabeledHit, from_moves }
import ./scores { Scores, one_bit }
import ./terms { SearchKind, Terms }
import ./traceback { best_hits }

type Letter = a | b | c
type Letters = List<Letter> where it.size <= 6
type Bits = Int where 0 <= it <= 3

// With four positions, a cut costs 2 bits, as an omission does. With two, it costs 1.
data Puzzle { word: List<Char>, text: List<Char>, kind: SearchKind }

// The last moves of an alignment, from the right, and where the first of them begins.
data Ending { at: Int, position: Int, moves: List<Move>, score: Int }

fn Puzzle.cut_price(self) -> Int { @word.size / 2 }

fn Puzzle.may_cut(self, is_at_edge: Bool) -> Bool {
  @kind == :anywhere or (@kind == :ends and is_at_edge)
}

// Lists each way to complete an ending, in the order in which they win ties.
fn Puzzle.completions(self, ending: Ending, next_moves: [Move] = Move.all) -> List<Ending> {
  if ending.position == 0 { return [ending] }

  var found = List<Ending>()
  for move in next_moves {
    (at, position) = (ending.at - Int(move != :omitted), ending.position - Int(move != :inserted))
    if at < 0 or position == @word.size { continue }

    score = ending.score + match move {
      :matched => if @text[at] == @word[position] { 4 } else { -3 }
      :inserted => -1
      :omitted => -2
    }

    found.append(@completions(Ending { at, position, moves: ending.moves + [move], score }))
  }

  if ending.moves.last() == some(Move.matched) and @may_cut(ending.at == 0) {
    found.push(Ending { ..ending, score: ending.score - @cut_price() })
  }

  found
}

// Lists each alignment whose stretch and run end here.
fn Puzzle.alignments(self, end: Int, run_end: Int) -> List<Ending> {
  is_cut = run_end < @word.size
  if run_end > @word.size or (is_cut and not @may_cut(end == @text.size)) { return [] }

  price = 2 * Int(@kind != :whole) + @cut_price() * Int(is_cut)
  empty = Ending { at: end, position: run_end, moves: [], score: -price }
  @completions(empty, Move.all.filter(move => move == :matched or not is_cut))
}

// Each puzzle is one profile's, for the same text. A choice only displaces an earlier one by doing
// better.
fn plain_hits(puzzles: [Puzzle], threshold: Int) -> List<LabeledHit> {
  size = puzzles[0].text.size
  var best: List<(Int, List<LabeledHit>)> = [(0, [])]
  for end in 1..=size {
    best.push(best[end - 1])
    for run_end in 1..=4 {
      for profile, puzzle in puzzles {
        for way in puzzle.alignments(end, run_end) {
          gain = best[way.at].0 + way.score - threshold
          if gain > best[end].0 {
            hit = from_moves(way.at, way.position, way.moves.reversed(), way.score * one_bit)
            best[end] = (gain, best[way.at].1 + [LabeledHit { profile, hit }])
          }
        }
      }
    }
  }

  best[size].1
}

fn text_of(letters: [Letter]) -> List<Char> { letters.map(letter => ['A', 'B', 'C'][Int(letter)]) }

fn expect_plain_hits(words: [List<Char>], text: [Char], threshold: Int) {
  kind = each(SearchKind.all)
  owned = words.map(word => simple_scores(word.map(letter => "{letter}").join("")))
  profiles: List<read Scores<Char>> = owned.map(scores => scores)
  expect best_hits(profiles, text, Terms { kind, threshold: threshold * one_bit })
    == plain_hits(words.map(word => Puzzle { word, text, kind }), threshold)
}

test "ties are settled by the rules, in every kind of search" (
  word: [Letter; 4],
  text: Letters,
  threshold: Bits,
) {
  expect_plain_hits([text_of(word)], text_of(text), threshold)
}

test "ties between profiles are settled by the rules, in every kind of search" (
  words: [([Letter; 4], Bool); 3],
  text: Letters,
  threshold: Bits,
) {
  listed = words.map(((word, is_short)) => text_of(if is_short { word[..2] } else { word[..] }))
  expect_plain_hits(listed, text_of(text), threshold)
}
