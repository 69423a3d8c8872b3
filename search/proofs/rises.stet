// Lemmas about the total.

part of rises

// Just the first `count` rises come by `at`.
pub spec fn have_passed(rises: [Rise], count: Int, at: Int) -> Bool {
  0 <= count <= rises.size and every i, rise in rises { (i < count) == (rise.end <= at) }
}

pub proof fn total_is_the_last_passed(rises: [Rise], count: Int, at: Int) {
  require have_passed(rises, count, at)
  claim total_at(rises, at) == if count == 0 { 0 } else { rises[count - 1].total }
  decreases rises.size

  if count < rises.size { total_is_the_last_passed(rises[..rises.size - 1], count, at) }
}

pub proof fn total_never_falls(rises: [Rise], from: Int, to: Int) {
  require are_rises(rises) and from <= to
  claim 0 <= total_at(rises, from) <= total_at(rises, to) <= max_total
  claim if rises.last() is some(last) { total_at(rises, to) <= last.total }
  decreases rises.size

  if rises.size > 0 { total_never_falls(rises[..rises.size - 1], from, to) }
}
