import ./helpers { SmallRows, lists_of, rows_of }

fn is_shared_as(odds: MoveOdds, parts: [F64; 3]) -> Bool {
  Move.all.all(move => odds.of(move).is_near(parts[Int(move)] / parts.sum(), 1e-12))
}

test "each example's moves are counted beside the prior" {
  moves = between(families.weigh(rows_of(["A---B", "Cx-yD", "E----", "--z-F"]), 80), 0, 4)
  expect is_shared_as(moves.after_match, [1.9, 1.05, 1.05])
  expect is_shared_as(moves.after_insertion, [2.55, 1.4, 0.05])
  expect is_shared_as(moves.after_omission, [0.55, 1.05, 0.4])
}

test "near copies share the count of a move" {
  family = families.weigh(rows_of(["A-AAAA", "A-AAAB", "CCCCCC"]), 80)
  expect is_shared_as(between(family, 0, 1).after_match, [1.9, 0.05, 1.05])
}

test "nothing is inserted before the first position" {
  moves = opening(families.weigh(rows_of(["xAB", "-CD", "--E"]), 80), 1)
  expect is_shared_as(moves.after(each(Move.all)), [2.95, 0.0, 1.05])
}

test "every move is possible, and their odds add up to 1" (rows: SmallRows, last: Move) {
  odds = between(families.weigh(lists_of(rows), 80), 0, 4).after(last)
  expect Move.all.all(move => odds.of(move) > 0.0)
  expect (odds.matched + odds.inserted + odds.omitted).is_near(1.0, 1e-12)
}
