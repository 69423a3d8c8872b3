// Builds and searches at sizes that are too large for ordinary tests, and prints how long it took.

import kindred { Profile }
import random { Rng }

type WrongHits { trial: Text }

WrongHits is Shown {
  fn text(self) -> LogLine { "the hits were wrong for {@trial}" }
}

type SlowRepeats {}

SlowRepeats is Shown {
  fn text(self) -> LogLine { "repeats took far longer than the examples that they repeat" }
}

fn random_symbols(edit rng: Rng, size: Size, alphabet: Int) -> List<Int> {
  List.filled_by(size, _ => rng.below(alphabet))
}

// Each variant has its own rate of change, so that crowds of many sizes come up.
fn variant_of(edit rng: Rng, ancestor: [Int], alphabet: Int) -> List<Int?> {
  changes = rng.below(25)
  ancestor.map(symbol => {
    if rng.below(100) >= changes { return some(symbol) }
    if rng.below(10) == 0 { none } else { some(rng.below(alphabet)) }
  })
}

// Hides a family's ancestor in the middle of random symbols, and has its profile find it.
fn run_trial(trial: Str, examples: Size, columns: Size, alphabet: Int, flank: Size) {
  var rng = random.new(1)
  ancestor = random_symbols(edit rng, columns, alphabet)
  variants = List.filled_by(examples, _ => variant_of(edit rng, ancestor, alphabet))
  sequence =
    random_symbols(edit rng, flank, alphabet) + ancestor + random_symbols(edit rng, flank, alphabet)

  started = Clock.monotonic()
  profile = Profile.new(variants)
  built = Clock.monotonic()
  hits = profile.search(sequence)
  Console.print("{trial}: built in {built - started}, searched in {Clock.monotonic() - built}")

  [hit] = hits else fail WrongHits { trial }
  if hit.start != flank or hit.end != flank + columns { fail WrongHits { trial } }
}

// Hits that fill the whole sequence are the most work to trace.
fn run_dense_trial(copies: Size, columns: Size) {
  var rng = random.new(1)
  ancestor = random_symbols(edit rng, columns, 4)
  profile = Profile.new(List.filled_by(10, _ => variant_of(edit rng, ancestor, 4)))
  sequence = List.filled_by(copies * columns, at => ancestor[at % columns])

  started = Clock.monotonic()
  hits = profile.search(sequence)
  Console.print("many hits: searched in {Clock.monotonic() - started}")

  if hits.size != copies or hits.any(hit => hit.end - hit.start != columns) {
    fail WrongHits { trial: "many hits" }
  }
}

// Repeats change nothing, so they should take little time, even if the examples begin alike.
fn run_repeats_trial(examples: Size, times: Size, columns: Size) {
  distinct = List.filled_by(examples, i => List.filled(columns - 1, some(0)) + [some(i)])
  repeated = List.filled_by(examples * times, i => distinct[i % examples])

  started = Clock.monotonic()
  _ = Profile.new(distinct)
  built = Clock.monotonic()
  _ = Profile.new(repeated)
  (once, often) = (built - started, Clock.monotonic() - built)
  Console.print("many repeats: built in {often}, and without them in {once}")

  if often > once * 10 + 1s { fail SlowRepeats {} }
}

fn main() {
  run_trial("a long sequence", examples: 20, columns: 300, alphabet: 4, flank: 500_000)
  run_trial("many examples", examples: 5000, columns: 300, alphabet: 20, flank: 1000)
  run_trial("a long profile", examples: 10, columns: 10_000, alphabet: 4, flank: 5000)
  run_trial("a large alphabet", examples: 200, columns: 2000, alphabet: 1_000_000, flank: 5000)
  run_dense_trial(copies: 20_000, columns: 50)
  run_repeats_trial(examples: 2000, times: 50, columns: 100)
}
