import ./helpers { Note, SmallRows, lists_of, rows_of }
import ./repeats

fn odds_at(texts: [Str], column: Size) -> SymbolOdds<Char> {
  rows = rows_of(texts)
  estimate(families.weigh(rows, 80), column, background(rows, []))
}

test "without a sample, the examples' symbols are equally likely" {
  expect background(rows_of(["AA-", "AAC"]), []) == Map.of_pairs([('A', 0.5), ('C', 0.5)])
}

test "a sample tilts the background, and adds its own symbols" {
  odds = background(rows_of(["AC"]), "AAAAG".char_list())
  expect odds == Map.of_pairs([('A', 5.0 / 8.0), ('C', 1.0 / 8.0), ('G', 2.0 / 8.0)])
}

test "a column's odds are as worked out by hand" {
  rows = ["AAA", "AAC", "ACG", "ACT"]

  agreed = odds_at(rows, 0)
  expect agreed.novelty == 1.0 / 5.0
  expect (agreed.seen.get('A') else 0.0).is_near(4.25 / 5.0, 1e-12)

  split = odds_at(rows, 1)
  expect split.novelty == 2.0 / 6.0
  expect (split.seen.get('C') else 0.0).is_near(2.5 / 6.0, 1e-12)

  expect odds_at(rows, 2).novelty == 4.0 / 8.0
}

test "a crowd of near copies has no more say than one different example" {
  odds = odds_at(["AAAAA", "AAAAC", "AAAAG", "AAAAT", "CCCCC"], 0)
  expect odds == odds_at(["AAAGT", "CCCCC"], 0)
  expect odds.seen.get('A') == odds.seen.get('C')
}

test "the odds of all known symbols add up to 1" (small: SmallRows, sample: List<Note>) {
  rows = repeats.without_repeats(lists_of(small))
  usual = background(rows, sample)
  for column in 0..5 {
    if rows.all(row => row[column] is none) { continue }  // This can't be a position.
    odds = estimate(families.weigh(rows, 80), column, usual)
    chances = usual.map((note, chance) => odds.seen.get(note) else (odds.novelty * chance))
    expect chances.all(chance => chance > 0.0) and chances.sum().is_near(1.0, 1e-12)
  }
}
