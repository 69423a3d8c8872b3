import sim
import ./model/helpers { Note, SmallRows, lists_of, rows_of }

test "text becomes an example, a character to a column" {
  expect example_from_text("é-♪") == [some('é'), none, some('♪')]
  expect example_from_text("-.", gap: '.') == [some('-'), none]
}

test "a profile has a position for each column with few gaps" {
  profile = Profile.new(rows_of(["AC-GT", "AT-G-", "GCAGA"]))
  expect profile.positions.map(position => position.column) == [0, 1, 3, 4]
  expect profile.effective_examples == 3.0
  expect profile.symbol_odds(2, 'G') == 3.25 / 4.0
  expect profile.symbol_odds(2, 'T') == 0.25 / 4.0
  expect profile.symbol_odds(2, 'N') is none
  expect profile.positions[2].moves.after_match.inserted.is_near(1.05 / 4.0, 1e-12)
  expect profile.positions[3].moves.after_match.omitted.is_near(1.05 / 4.0, 1e-12)
}

test "the options change which columns are positions" {
  rows = rows_of(["-AAAAA", "-AAAAC", "GGGGGG"])
  expect Profile.new(rows).positions.size == 5
  expect Profile.new(rows, gap_limit: 60).positions.size == 6
  expect Profile.new(rows, gap_limit: 60, near_identical: 100).positions.size == 5
}

test "examples that can't make a profile are refused" {
  expect Profile.new(rows_of([])) fails :no_examples
  expect Profile.new(rows_of(["AC", "AC", "ACG"])) fails :uneven(2, 3, 2)
  expect Profile.new(rows_of([""])) fails :no_positions
  expect Profile.new(rows_of(["--"])) fails :no_positions
  expect Profile.new(rows_of(["A-", "-C"])) fails :no_positions
  expect Profile.new(rows_of(["AAA"])) fails :one_symbol
}

fn refusal_of(examples: [Str]) -> Text? {
  _ = Profile.new(rows_of(examples)) catch problem { return "{problem}" }
  none
}

test "each refusal says what's wrong with the examples" {
  expect refusal_of([]) == "a profile needs at least one example"
  expect refusal_of(["AC", "AC", "ACG"])
    == "the example at index 2 has 3 columns, but the first has 2"
  expect refusal_of(["AAA"]) == "only one symbol is known, so give a background that has others"

  // These have only one symbol too.
  expect refusal_of(["A-", "-A"]) == "no column's share of gaps is below gap_limit"
}

test "a family of one symbol can be told from a background that has others" {
  expect Profile.new(rows_of(["AAA"]), background: "AC".char_list()).symbol_odds(0, 'A') == 0.75
}

fn profile_or_none(rows: [List<Note?>], gap_limit: Percent, near: Percent) -> Profile<Note>? {
  Profile.new(rows, gap_limit, near) catch _ { return none }
}

test "a repeated example doesn't change the profile, wherever it's put" (
  small: SmallRows,
  limit: Percent,
  near: Percent,
) {
  rows = lists_of(small)
  var repeated = copy rows
  repeated.insert(Sim.below(rows.size + 1), rows[Sim.below(rows.size)])
  expect profile_or_none(repeated, limit, near) == profile_or_none(rows, limit, near)
}

test "the examples' order doesn't change the profile" (
  small: SmallRows,
  limit: Percent,
  near: Percent,
) {
  rows = lists_of(small)
  var swapped = copy rows
  swapped.swap(0, Sim.below(rows.size))
  expect profile_or_none(swapped, limit, near) == profile_or_none(rows, limit, near)
}

// The odds of a symbol that only the background has.
fn odds_of_z(profile: Profile<Char>, position: Size) -> F64 {
  profile.symbol_odds(position, 'Z') else panic("the background has Z")
}

test "gaps don't make a column that agrees more forgiving than one that varies" {
  full = ["AABBB", "AACCC", "AADDD", "AAEEE", "AAFFF", "CAKKK"]
  rows = rows_of(full) + rows_of(["A-GGG", "A-HHH", "A-III", "A-JJJ"])
  profile = Profile.new(rows, background: ['Z'])
  expect odds_of_z(profile, 0) > odds_of_z(profile, 1)
}

// Most rows follow a theme, so that some columns agree and others only just vary.
type Change = unchanged | gap | letter(Note)
type Changes = List<[Change; 6]> where 1 <= it.size <= 12

fn variations(all_changes: Changes) -> List<List<Char?>> {
  all_changes.map(changes => List.filled_by(6, column => match changes[column] {
    :gap => none
    :letter(note) if column >= 2 or note == :high => some(['B', 'C', 'D'][Int(note)])
    else => some('A')
  }))
}

test "a new symbol is likelier wherever the examples vary than wherever they agree" (
  changes: Changes,
  limit: Percent,
  near: Percent,
) {
  rows = variations(changes)
  profile = Profile.new(rows, limit, near, background: ['Z']) catch :no_positions { return }
  kinds =
    profile.positions.map(position => { Set.of(rows.filter_map(row => row[position.column])).size })

  for varied in 0..kinds.size {
    for agreed in 0..kinds.size {
      if kinds[varied] > 1 and kinds[agreed] == 1 {
        expect odds_of_z(profile, varied) > odds_of_z(profile, agreed)
      }
    }
  }
}
