import ./scores { one_bit }

const sample_units = 3 * one_bit / 2
const sample_moves: List<Move> = [:omitted, :matched, :inserted, :inserted, :omitted, :matched]

test "moves are numbered by symbol and by position" {
  hit = from_moves(2, 0, sample_moves, sample_units)
  expect (hit.start, hit.end, hit.score) == (2, 6, 1.5)
  expect hit.steps
    == [:omitted(0), :matched(1, 2), :inserted(3), :inserted(4), :omitted(2), :matched(3, 5)]
  expect hit.steps.filter_map(step => step.symbol_index()) == [2, 3, 4, 5]
  expect hit.steps.filter_map(step => step.position_index()) == [0, 1, 2, 3]
}

test "a run can start at any position, and only its own positions have steps" {
  hit = from_moves(1, 5, [:matched, :omitted, :inserted, :matched], sample_units)
  expect (hit.start, hit.end, hit.run_start, hit.run_end) == (1, 4, 5, 8)
  expect hit.steps == [:matched(5, 1), :omitted(6), :inserted(2), :matched(7, 3)]
  expect hit.alignment_text("abcdef".char_list(), separator: "") == "b-[c]d"
}

test "an alignment is shown on one line" {
  hit = from_moves(2, 0, sample_moves, sample_units)
  expect hit.alignment_text([60, 62, 64, 65, 67, 69, 71]) == "- 64 [65] [67] - 69"
  expect hit.alignment_text("abcdef".char_list(), separator: "") == "-c[d][e]-f"
}
