// Laws that compare two calls. This file is only here for its proofs.

import ./kindred { Percent, Profile }
import ./model/repeats { first_occurrences }

fn profile_or_none(
  examples: [List<Int?>],
  gap_limit: Percent,
  near_identical: Percent,
  background: [Int],
) -> Profile<Int>? {
  Profile.new(examples, gap_limit, near_identical, background) catch _ { return none }
}

// Repeating an example, anywhere after the original, gives the very same profile. Nor does it
// change whether the examples are refused.
pub proof fn a_repeat_changes_nothing(
  examples: [List<Int?>],
  repeated: [List<Int?>],
  original: Size,
  at: Size,
  gap_limit: Percent,
  near_identical: Percent,
  background: [Int],
) {
  require original < at <= examples.size
  require repeated == examples[..at] + [examples[original]] + examples[at..]

  claim if profile_or_none(repeated, gap_limit, near_identical, background) returns with_repeat {
    if profile_or_none(examples, gap_limit, near_identical, background) returns without {
      identical(with_repeat, without)
    }
  }

  repeat_is_dropped(examples[..at], examples[original], examples[at..])
}

proof fn repeat_is_dropped<T: Exact>(earlier: [T], repeat: T, later: [T]) {
  require earlier.has(repeat)
  claim identical(first_occurrences(earlier + [repeat] + later), first_occurrences(earlier + later))

  if later.size > 0 { repeat_is_dropped(earlier, repeat, later[..later.size - 1]) }
}
