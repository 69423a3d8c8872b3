// Lemmas about nearness, and about examples that are near no other.

part of crowds

pub proof fn is_near_itself<S: Exact>(row: [S?], percent: Percent) {
  claim is_near(row, row, percent)
}

proof fn nearness_is_mutual<S: Exact>(a: [S?], b: [S?], percent: Int) {
  claim is_near(a, b, percent) == is_near(b, a, percent)
}

proof fn full_stakes_are_apart<S: Exact>(rows: [List<S?>], i: Int, j: Int, percent: Percent) {
  require 0 <= i < rows.size and 0 <= j < rows.size and i != j
  claim if stake(rows[i], rows, percent) == full_stake
      or stake(rows[j], rows, percent) == full_stake {
    not is_near(rows[i], rows[j], percent) and not is_near(rows[j], rows[i], percent)
  }

  nearness_is_mutual(rows[i], rows[j], percent)
  is_near_itself(rows[i], percent)
  if is_near(rows[i], rows[j], percent) {
    prove crowd(rows[i], rows, percent) >= 2 and crowd(rows[j], rows, percent) >= 2
  }
}

pub proof fn alone_has_a_full_pot<S: Exact>(rows: [List<S?>], i: Int, percent: Percent) {
  require 0 <= i < rows.size
  claim if stake(rows[i], rows, percent) == full_stake {
    largest_pot(rows[i], rows, percent) == full_stake
  }

  if stake(rows[i], rows, percent) == full_stake {
    prove every j in 0..rows.size {
      if j != i {
        not is_near(rows[j], rows[i], percent) and not is_near(rows[i], rows[j], percent)
      }
    } by {
      full_stakes_are_apart(rows, i, j, percent)
    }

    prove pot(rows[i], rows, percent) == full_stake
  }
}

proof fn numbers_are_as_near<S: Exact>(x: [u32], y: [u32], a: [S?], b: [S?], percent: Int) {
  require stand_for(x, y, a, b)
  claim numbers_agree(x, y, percent) == is_near(a, b, percent)
  claim numbers_agree(x, y, percent) == is_near(b, a, percent)
}

proof fn stay_apart(a: [u32], b: [u32], done: Int, percent: Percent) {
  spec occupied = range_list(0, done).count(c => a[c] != gap or b[c] != gap)
  spec agreeing = range_list(0, done).count(c => a[c] != gap and a[c] == b[c])

  require 0 <= done <= a.size == b.size
  require 100 * (agreeing + a.size - done) < percent * (occupied + a.size - done)

  claim not numbers_agree(a, b, percent)

  decreases a.size - done

  if done < a.size { stay_apart(a, b, done + 1, percent) }
}
