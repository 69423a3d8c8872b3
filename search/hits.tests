const sample_moves: List<Move> = [:omitted, :matched, :inserted, :inserted, :omitted, :matched]

test "moves are numbered by symbol and by position" {
  hit = from_moves(2, sample_moves, 1.5)
  expect (hit.start, hit.end, hit.score) == (2, 6, 1.5)
  expect hit.steps
    == [:omitted(0), :matched(1, 2), :inserted(3), :inserted(4), :omitted(2), :matched(3, 5)]
  expect hit.steps.filter_map(step => step.symbol_index()) == [2, 3, 4, 5]
  expect hit.steps.filter_map(step => step.position_index()) == [0, 1, 2, 3]
}

test "an alignment is shown on one line" {
  hit = from_moves(2, sample_moves, 1.5)
  expect hit.alignment_text([60, 62, 64, 65, 67, 69, 71]) == "- 64 [65] [67] - 69"
  expect hit.alignment_text("abcdef".char_list(), separator: "") == "-c[d][e]-f"
}
