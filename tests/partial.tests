// Builds profiles from examples that include pieces, as a user of the package sees it.

import kindred { Move, Percent, Profile }
import random { Rng }
import ./common { found_in, long, profile_of }
import ../model/helpers { Note, plain_unit, plain_weight, plainly_reaches, rows_of }

const three: List<Str> = [long, "AzCDEFGHIJKLMNOP", "ABCDEFGHIJKLMNzP"]
const piece = "-----FGHIJ------"

fn three_and(others: [Str]) -> Profile<Char> { profile_of(three + others) }

fn columns_of<S: Key + Copy + Owned>(profile: Profile<S>) -> List<Size> {
  profile.positions.map(position => position.column)
}

test "one piece doesn't shrink the profile" {
  profile = three_and([piece])
  expect profile.positions.size == 16 and profile.effective_examples == 2.0
  expect found_in("ABCDEzzzzzKLMNOP", profile: profile) == ["0..16 run 0..16 28.30"]
  expect found_in(long, profile: profile) == ["0..16 run 0..16 53.95"]
}

test "a profile with a partial example finds fragments" {
  text = "xxFGHIJ" + "x".repeat(10) + "LMNOP"
  expect found_in(text, :anywhere, profile: three_and([piece]))
    == ["2..7 run 5..10 7.53", "17..22 run 11..16 10.57"]
}

test "a piece's repeats don't count in deciding which examples are partial" {
  expect three_and([piece, piece, piece, piece, piece]) == three_and([piece])
}

test "two pieces don't shrink the profile" {
  profile = three_and([piece, "-------HIJKL----"])
  expect profile.positions.size == 16
  expect found_in("ABCDEzzzzzKLMNOP", profile: profile) == ["0..16 run 0..16 28.13"]
}

test "an example with no symbols reaches nowhere" {
  profile = three_and(["----------------"])
  expect profile.positions.size == 16
  expect found_in("ABCDEzzzzzKLMNOP", profile: profile) == ["0..16 run 0..16 28.20"]
}

test "a partial example has fewer than half as many symbols as the complete ones" {
  expect three_and(["ABCDEFG---------"]).positions.size == 16
  expect three_and(["ABCDEFGH--------"]).positions.size == 8
}

test "an example is only partial if more than half of the examples are far longer" {
  expect profile_of([long, piece]).positions.size == 5
}

test "pieces that are too long or too many still shrink a profile, unless the limit is raised" {
  pieces: List<Str> = each(["ABCDEFGH--------"], [piece, "-------HIJKL----", "---DEFGH--------"])
  rows = rows_of(three + pieces)
  expect Profile.new(rows).positions.size < 16
  expect Profile.new(rows, gap_limit: 80).positions.size == 16
}

test "a gap inside a piece is a gap" {
  expect columns_of(three_and(["-----FG-IJ------"]))
    == List.filled_by(15, i => Size(if i < 7 { i } else { i + 1 }))
}

test "a hundred close variants of a gene keep their columns beside 30 pieces" {
  var rng = random.new(1)
  gene = List.filled_by(300, _ => rng.below(4))
  variants = List.filled_by(100, _ => {
    gene.map(base => some(if rng.below(50) == 0 { rng.below(4) } else { base }))
  })

  pieces = List.filled_by(30, k => {
    List.filled_by(300, column => if 0 <= column - 9 * k < 30 { some(gene[column]) } else { none })
  })

  profile = Profile.new(variants + pieces)
  expect profile.positions.size == 300
  expect profile.search(gene).map(hit => "{hit.start}..{hit.end}") == ["0..300"]
}

// Has gaps outside `start..end`.
fn cut_to(row: [Note?], start: Int, end: Int) -> List<Note?> {
  List.filled_by(row.size, column => if start <= column < end { row[column] } else { none })
}

fn random_row(edit rng: Rng, width: Size, gap_percent: Int) -> List<Note?> {
  List.filled_by(width, _ => if rng.below(100) < gap_percent { none } else { rng.choice(Note.all) })
}

test "short pieces take no column from more complete examples, whatever the options" (
  seed: u64,
  limit: Percent,
  near: Percent,
) {
  var rng = random.new(seed)
  width = 1 + rng.below(20)
  complete = Set.of(List.filled_by(2 + rng.below(8), _ => random_row(edit rng, width, 0))).keys()
  pieces = List.filled_by(rng.below(complete.size), _ => {
    start = rng.below(width)
    cut_to(random_row(edit rng, width, 0), start, start + rng.below((width + 1) / 2))
  })

  var rows = complete + pieces
  rng.shuffle(edit rows)
  expect Profile.new(rows, limit, near, Note.all).positions.size == width
}

// The moves that a row makes from one position's column to the next one's, with the one before.
fn moves_made(row: [Note?], previous: Size?, column: Size) -> List<Move> {
  move = if row[column] is none { Move.omitted } else { :matched }
  from = previous else return [:matched, move]
  insertions = List.filled(row[from + 1..column].count(cell => cell is not none), Move.inserted)
  [if row[from] is none { Move.omitted } else { :matched }] + insertions + [move]
}

// The imaginary example's odds of each move, by the move before.
const prior = [[0.9, 0.05, 0.05], [0.55, 0.4, 0.05], [0.55, 0.05, 0.4]]
const opening_prior = [0.95, 0.0, 0.05]

test "an example counts toward a position's moves just if it reaches both ends of them" (
  seed: u64,
  limit: Percent,
  near: Percent,
) {
  var rng = random.new(seed)
  rows = Set.of(List.filled_by(1 + rng.below(7), _ => {
    (row, start) = (random_row(edit rng, 10, 25), rng.below(10))
    if rng.below(3) == 0 { cut_to(row, start, start + rng.below(7)) } else { row }
  })).keys()

  profile = Profile.new(rows, limit, near, Note.all) catch :no_positions { return }
  var previous: Size? = none
  for position in profile.positions {
    var counts = if previous is none { [opening_prior; 3] } else { prior }
    for row in rows {
      if not plainly_reaches(row, rows, position.column) { continue }
      if previous is some(from) and not plainly_reaches(row, rows, from) { continue }

      weight = F64(plain_weight(row, rows, near)) / F64(plain_unit(rows, near))
      moves = moves_made(row, previous, position.column)
      for i in 1..moves.size { counts[Int(moves[i - 1])][Int(moves[i])] += weight }
    }

    for last in Move.all {
      expected = counts[if previous is none { 0 } else { Int(last) }]
      for next in Move.all {
        odds = position.moves.after(last).of(next)
        expect odds.is_near(expected[Int(next)] / expected.sum(), 1e-12)
      }
    }

    previous = position.column
  }
}
