// Builds profiles from examples that include pieces, as a user of the package sees it.

import kindred { Profile }
import random
import ../model/helpers { rows_of }

const three: List<Text> = ["ABCDEFGHIJKLMNOP", "AzCDEFGHIJKLMNOP", "ABCDEFGHIJKLMNzP"]
const piece = "-----FGHIJ------"

fn three_and(others: [Str]) -> Profile<Char> {
  Profile.new(three.map(text => kindred.example_from_text(text)) + rows_of(others))
}

fn columns_of<S: Key + Copy + Owned>(profile: Profile<S>) -> List<Size> {
  profile.positions.map(position => position.column)
}

// Shows each hit's stretch and score.
fn found_in(profile: Profile<Char>, text: Str) -> List<Text> {
  profile.search(text.char_list(), 5.0)
    .map(hit => { "{hit.start}..{hit.end} {hit.score.to_fixed(2)}" })
}

test "one piece doesn't shrink the profile" {
  profile = three_and([piece])
  expect profile.positions.size == 16 and profile.effective_examples == 2.0
  expect found_in(profile, "ABCDEzzzzzKLMNOP") == ["0..16 28.30"]
  expect found_in(profile, "ABCDEFGHIJKLMNOP") == ["0..16 53.95"]
}

test "a piece's repeats don't count toward the half" {
  expect three_and([piece, piece, piece, piece, piece]) == three_and([piece])
}

test "two pieces don't shrink the profile" {
  profile = three_and([piece, "-------HIJKL----"])
  expect profile.positions.size == 16
  expect found_in(profile, "ABCDEzzzzzKLMNOP") == ["0..16 28.13"]
}

test "an example with no symbols reaches nowhere" {
  profile = three_and(["----------------"])
  expect profile.positions.size == 16
  expect found_in(profile, "ABCDEzzzzzKLMNOP") == ["0..16 28.20"]
}

test "a partial example has fewer than half as many symbols" {
  expect three_and(["ABCDEFG---------"]).positions.size == 16
  expect three_and(["ABCDEFGH--------"]).positions.size == 8
}

test "more than half of the examples have to be that much longer" {
  expect Profile.new(rows_of(["ABCDEFGHIJKLMNOP", piece])).positions.size == 5
}

test "a gap inside a piece is a gap" {
  expect columns_of(three_and(["-----FG-IJ------"]))
    == List.filled_by(15, i => Size(if i < 7 { i } else { i + 1 }))
}

test "a hundred close variants of a gene keep their columns beside 30 pieces" {
  var rng = random.new(1)
  gene = List.filled_by(300, _ => rng.below(4))
  variants = List.filled_by(100, _ => {
    gene.map(base => some(if rng.below(50) == 0 { rng.below(4) } else { base }))
  })

  pieces = List.filled_by(30, k => {
    List.filled_by(300, column => if 0 <= column - 9 * k < 30 { some(gene[column]) } else { none })
  })

  profile = Profile.new(variants + pieces)
  expect profile.positions.size == 300
  expect profile.search(gene).map(hit => "{hit.start}..{hit.end}") == ["0..300"]
}
