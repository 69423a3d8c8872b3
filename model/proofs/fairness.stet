// Lemmas about stakes, pots and the weights that they give.

part of fairness

// Rounding a stake down takes less than half of it.
proof fn stake_is_about_a_share<S: Exact>(rows: [List<S?>], i: Int, percent: Percent) {
  require 0 <= i < rows.size <= full_stake

  spec size = crowd(rows[i], rows, percent)

  claim size >= 1 and stake(rows[i], rows, percent) >= 1
  claim 2 * stake(rows[i], rows, percent) * size > full_stake
}

proof fn weights_fit_the_pot<S: Owned>(
  examples: [Example<S>],
  center: [S?],
  rows: [List<S?>],
  percent: Int,
  shared: Int,
  unit: Int,
) {
  require examples.size <= rows.size and every j in 0..examples.size {
    identical(examples[j].cells, rows[j])
      and if is_near(center, rows[j], percent) {
        examples[j].weight.value() * shared <= unit * stake(rows[j], rows, percent)
      }
  }

  claim examples
        .filter(example => is_near(center, example.cells, percent))
        .sum(example => example.weight.value())
      * shared
    <= unit * crowds.pot_from(rows[..examples.size], center, rows, percent)

  if examples.size > 0 {
    weights_fit_the_pot(examples[..examples.size - 1], center, rows, percent, shared, unit)
  }
}

// The stakes of the members that are in any of the groups.
spec fn staked_by<S: Key + Owned>(
  groups: [List<List<S?>>],
  members: [List<S?>],
  rows: [List<S?>],
  percent: Int,
) -> Int {
  members.sum(row => if groups.any(group => group.has(row)) {
    stake(row, rows, percent)
  } else {
    0
  })
}

proof fn pot_is_within_groups<S: Key + Owned>(
  center: [S?],
  groups: [List<List<S?>>],
  rows: [List<S?>],
  percent: Percent,
) {
  require every group in groups { are_all_near(group, percent) }
  require every row in rows {
    if is_near(center, row, percent) { groups.any(group => group.has(row)) }
  }

  claim pot(center, rows, percent) <= groups.size * full_stake

  groups_stake_one_each(groups, rows, percent)
}

proof fn groups_stake_one_each<S: Key + Owned>(
  groups: [List<List<S?>>],
  rows: [List<S?>],
  percent: Percent,
) {
  require every group in groups { are_all_near(group, percent) }
  claim staked_by(groups, rows, rows, percent) <= groups.size * full_stake

  if groups.last() is some(group) {
    spec earlier = groups[..groups.size - 1]
    groups_stake_one_each(earlier, rows, percent)
    group_stakes_one(group, rows, percent)
    last_group_adds_its_stakes(groups, rows, rows, percent)
  }
}

spec fn staked_in<S: Key + Owned>(
  group: [List<S?>],
  members: [List<S?>],
  rows: [List<S?>],
  percent: Int,
) -> Int {
  members.sum(row => if group.has(row) { stake(row, rows, percent) } else { 0 })
}

proof fn last_group_adds_its_stakes<S: Key + Owned>(
  groups: [List<List<S?>>],
  members: [List<S?>],
  rows: [List<S?>],
  percent: Int,
) {
  require groups.size > 0
  claim staked_by(groups, members, rows, percent)
    <= staked_by(groups[..groups.size - 1], members, rows, percent)
      + staked_in(groups[groups.size - 1], members, rows, percent)

  if members.size > 0 {
    last_group_adds_its_stakes(groups, members[..members.size - 1], rows, percent)
  }
}

proof fn group_stakes_one<S: Key + Owned>(group: [List<S?>], rows: [List<S?>], percent: Percent) {
  require are_all_near(group, percent)
  claim staked_in(group, rows, rows, percent) <= full_stake

  spec size = rows.count(row => group.has(row))

  // Each of the group has all the others in its crowd, and so stakes at most an equal share.
  prove every row in rows {
    if group.has(row) { stake(row, rows, percent) * size <= full_stake }
  } by {
    prove size <= crowd(row, rows, percent)
  }

  stakes_add_up(group, rows, rows, percent, size)
}

proof fn stakes_add_up<S: Key + Owned>(
  group: [List<S?>],
  members: [List<S?>],
  rows: [List<S?>],
  percent: Int,
  parts: Int,
) {
  require every row in members {
    if group.has(row) { stake(row, rows, percent) * parts <= full_stake }
  }

  claim staked_in(group, members, rows, percent) * parts
    <= full_stake * members.count(row => group.has(row))
  claim staked_in(group, members, rows, percent)
    <= full_stake * members.count(row => group.has(row))

  if members.size > 0 {
    stakes_add_up(group, members[..members.size - 1], rows, percent, parts)
  }
}

proof fn weight_has_a_floor(
  weight: Int,
  unit: Int,
  own: Int,
  largest: Int,
  size: Int,
  groups: Int,
) {
  require unit > 0 and own >= 1 and size >= 1 and weight * largest == unit * own
  require 1 <= largest <= groups * full_stake and 2 * own * size > full_stake
  claim weight * 2 * size * groups > unit
}
