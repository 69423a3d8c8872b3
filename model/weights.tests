import ./families { weigh, weight_where }
import ./helpers { Note, SmallRows, are_plainly_near, lists_of, plain_unit, plain_weight, rows_of }
import ./repeats

fn worths(texts: [Str], near_identical: Percent = 80) -> List<F64> {
  family = weigh(rows_of(texts), near_identical)
  family.examples.map(example => family.worth(example.weight))
}

test "near copies share one example's influence" {
  expect worths(["AAAAA", "AAAAC", "GGGGG"]) == [0.5, 0.5, 1.0]
  expect worths(["AAAAA", "AAAAC", "GGGGG"], near_identical: 81) == [1.0, 1.0, 1.0]
}

test "an example between two others shares with both" {
  expect worths(["CAAAA", "AAAAA", "AAAAC"]) == [3.0 / 8.0, 2.0 / 8.0, 3.0 / 8.0]
}

test "a long chain of near copies is worth more than one example" {
  chain = ["AAAAA", "BAAAA", "BBAAA", "BBBAA", "BBBBA", "BBBBB"]
  expect worths(chain) == [3.0, 2.0, 2.0, 2.0, 2.0, 3.0].map(sevenths => sevenths / 7.0)
}

test "no example and its near copies outweigh a lone one" (rows: SmallRows, near: Percent) {
  family = weigh(repeats.without_repeats(lists_of(rows)), near)
  for example in family.examples {
    shared =
      weight_where(family.examples, other => are_plainly_near(example.cells, other.cells, near))
    expect shared.compare(family.unit) <= 0
  }
}

// Each theme has its own number of copies, which only differ in the last of 21 columns.
type Copies = Int where 1 <= it <= 40
type Themes = List<([Note; 5], Copies)> where 1 <= it.size <= 4
type PercentForCopies = Int where 1 <= it <= 95

fn copies_of(themes: Themes) -> List<List<Int?>> {
  var rows = List<List<Int?>>()
  for (notes, copies) in themes {
    cells = List.filled_by(20, column => some(Int(notes[column / 4])))
    for _ in 0..copies { rows.push(cells + [some(rows.size)]) }
  }

  rows
}

test "a theme's copies take no more from an example than one would" (
  themes: Themes,
  near: PercentForCopies,
) {
  rows = copies_of(themes)
  family = weigh(rows, near)
  for example in family.examples {
    own_crowd = rows.count(row => are_plainly_near(example.cells, row, near))
    expect family.worth(example.weight) * F64(own_crowd * themes.size) > 0.999_999
  }
}

test "long examples are near by all their columns, wherever they differ" {
  (width, is_at_start) = (each(125, 130, 255, 260, 1000), each(true, false))
  for changes in [width / 5, width / 5 + 1] {
    (changed, kept) = ("C".repeat(changes), "A".repeat(width - changes))
    (original, other) =
      ("A".repeat(width), if is_at_start { changed + kept } else { kept + changed })
    expect worths([original, other])[0] == if changes * 5 <= width { 0.5 } else { 1.0 }
  }
}

test "shared gaps don't make examples alike" {
  expect worths(["A---------", "C---------", "----------"]) == [1.0, 1.0, 1.0]
}

test "the common denominator may be too large for an Int" {
  expect least_common_multiple(List.filled_by(50, i => i + 1)).decimal() == "3099044504245996706400"
}

test "weights agree with a plain version" (rows: SmallRows, near_identical: Percent) {
  all = lists_of(rows)
  family = weigh(repeats.without_repeats(all), near_identical)
  unit = Integer.from_i128(plain_unit(all, near_identical))
  for example in family.examples {
    expected = Integer.from_i128(plain_weight(example.cells, all, near_identical))
    expect example.weight.mul(unit) == family.unit.mul(expected)
  }
}
