// Builds and searches at sizes that are too large for ordinary tests, and prints how long it took.

import kindred { Hit, Profile, SearchKind }
import random { Rng }

type WrongHits { trial: Text }

WrongHits is Shown {
  fn text(self) -> LogLine { "the hits were wrong for {@trial}" }
}

type SlowRepeats {}

SlowRepeats is Shown {
  fn text(self) -> LogLine { "repeats took far longer than the examples that they repeat" }
}

type SlowTogether { trial: Text }

SlowTogether is Shown {
  fn text(self) -> LogLine { "{@trial} took far longer together than in turn" }
}

fn random_symbols(edit rng: Rng, size: Size, alphabet: Int) -> List<Int> {
  List.filled_by(size, _ => rng.below(alphabet))
}

// Each variant has its own rate of change, so that crowds of many sizes come up.
fn variant_of(edit rng: Rng, ancestor: [Int], alphabet: Int) -> List<Int?> {
  changes = rng.below(25)
  ancestor.map(symbol => {
    if rng.below(100) >= changes { return some(symbol) }
    if rng.below(10) == 0 { none } else { some(rng.below(alphabet)) }
  })
}

// Hides a family's ancestor in the middle of random symbols, and has its profile find it.
fn run_trial(trial: Str, examples: Size, columns: Size, alphabet: Int, flank: Size) {
  var rng = random.new(1)
  ancestor = random_symbols(edit rng, columns, alphabet)
  variants = List.filled_by(examples, _ => variant_of(edit rng, ancestor, alphabet))
  sequence =
    random_symbols(edit rng, flank, alphabet) + ancestor + random_symbols(edit rng, flank, alphabet)

  started = Clock.monotonic()
  profile = Profile.new(variants)
  Console.print("{trial}: built in {Clock.monotonic() - started}")

  for kind in SearchKind.all {
    [hit] = timed_search(trial, profile, sequence, kind) else fail WrongHits { trial }
    if hit.start != flank or hit.end != flank + columns { fail WrongHits { trial } }
  }
}

fn timed_search(trial: Str, profile: Profile<Int>, sequence: [Int], kind: SearchKind) -> List<Hit> {
  started = Clock.monotonic()
  hits = profile.search(sequence, kind: kind)
  Console.print("{trial}: searched {kind} in {Clock.monotonic() - started}")
  hits
}

// Hits that fill the whole sequence are the most work to trace.
fn run_dense_trial(copies: Size, columns: Size) {
  var rng = random.new(1)
  ancestor = random_symbols(edit rng, columns, 4)
  profile = Profile.new(List.filled_by(10, _ => variant_of(edit rng, ancestor, 4)))
  sequence = List.filled_by(copies * columns, at => ancestor[at % columns])

  for kind in SearchKind.all {
    hits = timed_search("many hits", profile, sequence, kind)
    if hits.size != copies or hits.any(hit => hit.end - hit.start != columns) {
      fail WrongHits { trial: "many hits" }
    }
  }
}

// Each member is there as two pieces, which are 30% of it each, with unrelated symbols around them.
fn run_fragments_trial(members: Size, columns: Size) {
  var rng = random.new(1)
  ancestor = random_symbols(edit rng, columns, 4)
  profile = Profile.new(List.filled_by(10, _ => variant_of(edit rng, ancestor, 4)))
  (trial, piece, gap) = ("many fragments", columns * 3 / 10, 400)
  var sequence = List<Int>()
  for _ in 0..members {
    for half in [0, columns / 2] {
      from = half + rng.below(columns / 2 - piece)
      sequence.extend(ancestor[from..from + piece])
      sequence.append(random_symbols(edit rng, gap, 4))
    }
  }

  _ = timed_search(trial, profile, sequence, :whole)
  joined = kindred.join_hits(timed_search(trial, profile, sequence, :anywhere), gap + 20)
  if joined.size != members { fail WrongHits { trial } }
  for i, member in joined {
    if member.hits.size != 2 { fail WrongHits { trial } }

    // A hit's edges aren't exact, since the symbols beside a piece may align with it by chance.
    for k, hit in member.hits {
      start = (2 * i + k) * (piece + gap)
      if hit.start > start + piece / 4 or hit.end < start + piece - piece / 4 {
        fail WrongHits { trial }
      }
    }
  }
}

// Members of every family fill the sequence. Each profile is listed twice, so every hit has a
// rival.
fn run_several_trial(trial: Str, families: Size, columns: Size, members: Size) {
  var rng = random.new(1)
  ancestors = List.filled_by(families, k => List.filled_by(columns, column => k * columns + column))
  sample = List.filled_by(1000, symbol => symbol)
  profiles = (ancestors + ancestors).map(ancestor => {
    Profile.new([ancestor.map(symbol => some(symbol))], background: sample)
  })

  planted = List.filled_by(members, _ => rng.below(families))
  sequence = planted.flat_map(family => ancestors[family])
  search_together(trial, profiles, sequence, 5.0, planted, hits_alone: 2 * members)
}

// The profiles are too many for the processor's cache. Each member lacks its last symbol, so it
// would take in its neighbor's first if it could.
fn run_library_trial(trial: Str, families: Size, columns: Size, members: Size) {
  var rng = random.new(1)

  // No family begins with the symbol that they end with, or a member's edges could be in doubt.
  ancestors = List.filled_by(families, _ => random_symbols(edit rng, columns - 1, 20) + [20])
  sample = List.filled_by(21, symbol => symbol)
  profiles = ancestors.map(ancestor => {
    Profile.new([ancestor.map(symbol => some(symbol))], background: sample)
  })

  planted = List.filled_by(members, _ => rng.below(families))
  sequence = planted.flat_map(family => copy ancestors[family][..columns - 1])
  search_together(trial, profiles, sequence, 25.0, planted, hits_alone: members)
}

// The sequence has a member of each planted family, end to end, and they're all the same size.
fn search_together(
  trial: Str,
  profiles: [Profile<Int>],
  sequence: [Int],
  threshold: kindred.Threshold,
  planted: [Int],
  hits_alone: Int,
) {
  for kind in SearchKind.all {
    started = Clock.monotonic()
    alone = profiles.map(profile => profile.search(sequence, threshold, kind))
    searched = Clock.monotonic()
    found = kindred.search_all(profiles, sequence, threshold, kind)
    (in_turn, together) = (searched - started, Clock.monotonic() - searched)
    Console.print("{trial}: searched {kind} in {together}, and in turn in {in_turn}")

    if alone.sum(own => own.size) != hits_alone or found.size != planted.size {
      fail WrongHits { trial }
    }

    for i, one in found {
      start = i * sequence.size / planted.size
      if one.profile != planted[i] or one.hit.start != start { fail WrongHits { trial } }
    }

    if together > in_turn * 3 + 1s { fail SlowTogether { trial } }
  }
}

// Repeats change nothing, so they should take little time, even if the examples begin alike.
fn run_repeats_trial(examples: Size, times: Size, columns: Size) {
  distinct = List.filled_by(examples, i => List.filled(columns - 1, some(0)) + [some(i)])
  repeated = List.filled_by(examples * times, i => distinct[i % examples])

  started = Clock.monotonic()
  _ = Profile.new(distinct)
  built = Clock.monotonic()
  _ = Profile.new(repeated)
  (once, often) = (built - started, Clock.monotonic() - built)
  Console.print("many repeats: built in {often}, and without them in {once}")

  if often > once * 10 + 1s { fail SlowRepeats {} }
}

fn main() {
  run_trial("a long sequence", examples: 20, columns: 300, alphabet: 4, flank: 500_000)
  run_trial("many examples", examples: 5000, columns: 300, alphabet: 20, flank: 1000)
  run_trial("a long profile", examples: 10, columns: 10_000, alphabet: 4, flank: 5000)
  run_trial("a large alphabet", examples: 200, columns: 2000, alphabet: 1_000_000, flank: 5000)
  run_dense_trial(copies: 20_000, columns: 50)
  run_fragments_trial(members: 1000, columns: 300)
  run_several_trial("a dozen profiles", families: 6, columns: 50, members: 10_000)
  run_several_trial("tiny profiles", families: 2, columns: 2, members: 500_000)
  run_library_trial("10,000 profiles", families: 10_000, columns: 20, members: 50)
  run_repeats_trial(examples: 2000, times: 50, columns: 100)
}
