// Drops the examples that repeat an earlier one exactly, so that they can't change the profile.

pub spec fn first_occurrences<T: Exact>(items: [T]) -> [T] {
  claim every item in items { result.has(item) }, every item in result { items.has(item) }
  claim if items.size > 0 { result.size > 0 and identical(result[0], items[0]) }

  last = items.last() else return []
  earlier = items[..items.size - 1]
  if earlier.has(last) { first_occurrences(earlier) } else { first_occurrences(earlier) + [last] }
}

// Keeps the first of each set of equal rows.
pub fn without_repeats<S: Key + Copy + Owned>(rows: [List<S?>]) -> List<List<S?>> {
  claim result == first_occurrences(rows)

  var kept = Set<List<S?>>()
  for i, row in rows {
    invariant kept.keys() == first_occurrences(rows[..i])

    kept.add(row)
  }

  kept.into_list()
}
