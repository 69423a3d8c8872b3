// Two laws that keep near copies from taking over a family. This file is only here for its proofs.

part proofs/fairness

import ./crowds { Percent, crowd, full_stake, is_near, largest_pot, pot, stake }
import ./families { Example, Family }

// A row that has no near copy weighs one unit, and no row and its near copies together weigh more.
// Nor is any row left without a say.
pub proof fn no_crowd_outweighs_a_lone_row<S: Owned>(
  family: Family<S>,
  rows: [List<S?>],
  percent: Percent,
  i: Size,
) {
  require family.is_weighing_of(rows, percent) and i < rows.size

  spec weight = family.examples[i].weight.value()
  spec copies = family.examples.filter(example => is_near(rows[i], example.cells, percent))

  claim copies.sum(example => example.weight.value()) <= family.unit.value()
  claim if copies.size == 1 { weight == family.unit.value() }
  claim weight > 0

  crowds.is_near_itself(rows[i], percent)
  crowds.alone_has_a_full_pot(rows, i, percent)

  spec shared = pot(rows[i], rows, percent)
  prove shared >= 1

  // Each of the crowd is in a pot at least as large as this one, and so weighs at most its share.
  prove every j in 0..rows.size {
    if is_near(rows[i], rows[j], percent) {
      family.examples[j].weight.value() * shared
        <= family.unit.value() * stake(rows[j], rows, percent)
    }
  }

  weights_fit_the_pot(family.examples, rows[i], rows, percent, shared, family.unit.value())
}

// Near copies count as one against any other row, however many there are. If the rows around a row
// fall into k groups of near copies, and its own crowd has n rows, it weighs more than 1/2nk.
pub proof fn no_crowd_drowns_out_a_row<S: Key + Owned>(
  family: Family<S>,
  rows: [List<S?>],
  percent: Percent,
  i: Size,
  groups: [List<List<S?>>],
) {
  require family.is_weighing_of(rows, percent) and i < rows.size
  require every group in groups { are_all_near(group, percent) }

  // The groups only have to hold the rows that are in a crowd with this one.
  require every center in rows {
    every row in rows {
      if is_near(center, rows[i], percent) and is_near(center, row, percent) {
        groups.any(group => group.has(row))
      }
    }
  }

  claim family.examples[i].weight.value() * 2 * crowd(rows[i], rows, percent) * groups.size
    > family.unit.value()

  stake_is_about_a_share(rows, i, percent)
  prove every center in rows {
    if is_near(center, rows[i], percent) { pot(center, rows, percent) <= groups.size * full_stake }
  } by {
    pot_is_within_groups(center, groups, rows, percent)
  }

  weight_has_a_floor(
    family.examples[i].weight.value(),
    family.unit.value(),
    stake(rows[i], rows, percent),
    largest_pot(rows[i], rows, percent),
    crowd(rows[i], rows, percent),
    groups.size,
  )
}

spec fn are_all_near<S: Exact>(rows: [List<S?>], percent: Int) -> Bool {
  every a in rows {
    every b in rows { is_near(a, b, percent) }
  }
}
