// Compares the search with a plain table, on families that are too large to try every alignment.

import kindred { LabeledHit, Move, Percent, Profile, SearchKind }
import random { Rng }
import ./scoring {
  cut_price, earned, hit_price, move_score, rounding_of, rounding_per_step, symbol_score,
}

// The best score of each stretch that begins at `start`, by its size.
fn best_scores(profile: Profile<Int>, sequence: [Int], start: Size, kind: SearchKind) -> List<F64> {
  (symbols, count) = (sequence[start..], profile.positions.size)
  impossible = [-F64.infinity(); 3]
  var best = List.filled(symbols.size + 1, List.filled(count + 1, impossible))
  best[0][0][Int(Move.matched)] = -hit_price(kind)
  for first in 1..count {
    best[1][first + 1][Int(Move.matched)] = symbol_score(profile, first, symbols[0])
      - hit_price(kind)
      - cut_price(kind, start == 0, count)
  }

  for at in 0..=symbols.size {
    for position in 0..count {
      for last in Move.all {
        for move in Move.all {
          (next_at, next) = (at + Int(move != :omitted), position + Int(move != :inserted))
          if next_at > symbols.size { continue }

          var score = best[at][position][Int(last)] + move_score(profile, position, last, move)
          if move == :matched { score += symbol_score(profile, position, symbols[at]) }
          best[next_at][next][Int(move)] = max(best[next_at][next][Int(move)], score)
        }
      }
    }
  }

  List.filled_by(best.size, size => {
    row = best[size]
    var score = max(row[count][Int(Move.matched)], row[count][Int(Move.omitted)])
    end_price = cut_price(kind, size == symbols.size, count)
    for cell in row[1..count] { score = max(score, cell[Int(Move.matched)] - end_price) }
    score
  })
}

// The most that any stretches that don't overlap can exceed the threshold by, in total.
fn best_gain(profiles: [Profile<Int>], sequence: [Int], threshold: F64, kind: SearchKind) -> F64 {
  var gains = List.filled(sequence.size + 1, 0.0)
  for start in 0..sequence.size {
    gains[start + 1] = max(gains[start + 1], gains[start])
    for profile in profiles {
      for size, score in best_scores(profile, sequence, start, kind) {
        if size > 0 {
          gains[start + size] = max(gains[start + size], gains[start] + score - threshold)
        }
      }
    }
  }

  gains[sequence.size]
}

// Some columns always agree, some vary, and some are mostly gaps.
fn random_family(edit rng: Rng, alphabet: Int) -> List<List<Int?>> {
  columns = List.filled_by(1 + rng.below(20), _ => {
    (rng.below(alphabet), [0, 0, 20, 60][rng.below(4)], [0, 0, 20, 70][rng.below(4)])
  })

  List.filled_by(1 + rng.below(12), _ => columns.map(((usual, changes, gaps)) => {
    if rng.below(100) < gaps { return none }
    some(if rng.below(100) < changes { rng.below(alphabet) } else { usual })
  }))
}

// Runs examples together, and damages them. Half of them are cut short first. One of the new
// symbols is unknown to the profile.
fn random_sequence(edit rng: Rng, family: [List<Int?>], alphabet: Int) -> List<Int> {
  var sequence = List<Int>()
  for _ in 0..5 {
    example = family[rng.below(family.size)]
    (a, b) = (rng.below(example.size + 1), rng.below(example.size + 1))
    for cell in if rng.below(2) == 0 { example[..] } else { example[min(a, b)..max(a, b)] } {
      while rng.below(8) == 0 { sequence.push(rng.below(alphabet + 1)) }
      if rng.below(8) > 0 and cell is some(symbol) { sequence.push(symbol) }
    }
  }

  sequence
}

// Each profile has its own options and background. Returns none if it would have no positions.
fn random_profile(edit rng: Rng, family: [List<Int?>], alphabet: Int) -> Profile<Int>? {
  sample = List.filled_by(2 + rng.below(30), i => if i < 2 { i } else { rng.below(alphabet) })
  (gap_limit, near_identical) = (Percent(1 + rng.below(100)), Percent(1 + rng.below(100)))
  Profile.new(family, gap_limit, near_identical, sample) catch :no_positions { return none }
}

// A search of a sequence that's made from the profiles' own examples.
data Trial { profiles: List<Profile<Int>>, sequence: List<Int>, threshold: F64, kind: SearchKind }

fn random_trial(edit rng: Rng, family_count: Size, kind: SearchKind) -> Trial {
  alphabet = 2 + rng.below(20)
  families = List.filled_by(family_count, _ => random_family(edit rng, alphabet))
  profiles = families.filter_map(family => random_profile(edit rng, family, alphabet))
  sequence = random_sequence(edit rng, families.flat_map(family => family), alphabet)
  Trial { profiles, sequence, threshold: 6.0 * rng.float() * F64(rng.below(2)), kind }
}

// The hits are apart and score what they earn, and no other choice gains more.
fn expect_best(found: [LabeledHit], trial: Trial) {
  Trial { profiles, sequence, threshold, kind } = trial
  for i, one in found {
    (profile, hit) = (profiles[one.profile], one.hit)
    expect hit.score > threshold and (i == 0 or found[i - 1].hit.end <= hit.start)
    loss = earned(profile, sequence, hit, kind) - hit.score
    expect -1e-9 <= loss <= rounding_of(hit, profile.positions.size)
  }

  gain = found.sum(one => one.hit.score - threshold)
  most_steps = sequence.size * ((profiles.map(profile => profile.positions.size).max() else 0) + 1)
  expect (gain - best_gain(profiles, sequence, threshold, kind)).abs()
    <= F64(most_steps) * rounding_per_step
}

test "one profile's hits score what they earn, and none do better, whatever the options" (
  seed: u64,
) {
  var rng = random.new(seed)
  trial = random_trial(edit rng, 1, each(SearchKind.all))
  [profile] = trial.profiles else return
  hits = profile.search(trial.sequence, trial.threshold, trial.kind)
  expect_best(hits.map(hit => LabeledHit { profile: 0, hit }), trial)
}

test "several profiles' hits score what they earn, and no choice among them does better" (
  seed: u64,
) {
  var rng = random.new(seed)
  family_count = 2 + rng.below(3)
  trial = random_trial(edit rng, family_count, each(SearchKind.all))
  found = kindred.search_all(trial.profiles, trial.sequence, trial.threshold, trial.kind)
  expect_best(found, trial)
}
