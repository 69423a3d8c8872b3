// Builds profiles from crowds of near copies, as a user of the package sees it.

import kindred { Profile }
import ./common { score_of }
import ../model/helpers { rows_of }

// These only differ in their last column.
fn hundred_copies() -> List<List<Char?>> {
  List.filled_by(100, i => kindred.example_from_text("ABCDEFGHI") + [Char.of(u32(256 + i))])
}

test "many near copies don't drown out one different example" {
  profile = Profile.new(hundred_copies() + rows_of(["JKLMNOPQRS"]))
  expect score_of(profile, "JKLMNOPQRS") == score_of(profile, "ABCDEFGHIS")
}

test "copies that are near their original but not each other don't drown out a different example" {
  original = kindred.example_from_text("ABCDEFGHIJ")
  var rows = rows_of(["KLMNOPQRST"]) + [original]
  for first in 1..10 {
    for second in first + 1..10 {
      var changed = copy original
      changed[first] = Char.of(u32(256 + rows.size))
      changed[second] = Char.of(u32(512 + rows.size))
      rows.push(changed)
    }
  }

  profile = Profile.new(rows)
  expect rows.size == 38 and profile.effective_examples == 2.0
  expect profile.symbol_odds(0, 'A') == profile.symbol_odds(0, 'K')
}

test "near copies don't drown out a different example when one more lies between them and it" {
  (between, different) = ("JBCDEFGHIM", "JKLDEFGHIM")
  profile = Profile.new(hundred_copies() + rows_of([between, different]))

  // Only the different example has K, and it shares its influence with just one other.
  expect (profile.symbol_odds(1, 'K') else 0.0) > (profile.symbol_odds(1, 'B') else 1.0) / 3.0
}
