// Builds a profile hidden Markov model from aligned examples of a family of sequences, and finds
// new members of that family in longer sequences.

pub module

import ./model/columns
import ./model/crowds
import ./model/families
import ./model/fractions { is_rounded }
import ./model/moves
import ./model/positions
import ./model/repeats
import ./model/symbols
import ./search/alignments
import ./search/hits
import ./search/members
import ./search/rows as recurrence
import ./search/scores { Scores, threshold_score }
import ./search/stretches { are_apart }
import ./search/terms { Terms }
import ./search/traceback

pub type Percent = crowds.Percent
pub type Position<S: Key + Owned> = positions.Position<S>
pub type SymbolOdds<S: Key + Owned> = symbols.SymbolOdds<S>
pub type Move = moves.Move
pub type MoveOdds = moves.MoveOdds
pub type Moves = moves.Moves
pub type Hit = hits.Hit
pub type LabeledHit = hits.LabeledHit
pub type Step = hits.Step
pub type SearchKind = terms.SearchKind
pub type Member = members.Member
pub type Distance = members.Distance

// A score in bits. Below 0, a stretch would be a hit though the background explains it better.
pub type Threshold = F64 where it >= 0.0

// A model of a family of sequences, whose symbols have the type S.
pub type Profile<S: Key + Copy + Owned> {
  pub readonly positions: List<Position<S>>,
  // The odds of each known symbol outside the family.
  pub readonly background: Map<S, F64>,
  // How many independent examples the profile is worth, once near copies have shared their weight.
  pub readonly effective_examples: F64,
  scores: Scores<S>,
}
  claim @scores.are_logs_of(@positions, @background)

Profile is Equal

// Why some examples can't make a profile.
pub type Problem =
  | no_examples
  | uneven(example: Size, columns: Size, expected: Size)
  | no_positions
  | one_symbol

Problem is Shown {
  fn text(self) -> LogLine {
    match self {
      :no_examples => "a profile needs at least one example"
      :uneven(example, width, expected) => {
        "the example at index {example} has {width} columns, but the first has {expected}"
      }
      :no_positions => "no column's share of gaps is below gap_limit"
      :one_symbol => "only one symbol is known, so give a background that has others"
    }
  }
}

// Reads an example that's written with a character in each column, such as "AC-GT".
pub fn example_from_text(text: Str, gap: Char = '-') -> List<Char?> {
  text.char_list().map(c => if c == gap { none } else { some(c) })
}

// Builds a profile from examples that are aligned in columns, with none for each gap.
//
// - A column becomes a position if its weighted share of gaps is below `gap_limit`.
// - An example is partial if more than half of the different examples each have more than twice as
//   many symbols. The gaps before its first symbol and after its last are then missing data.
// - Two examples share their influence if they agree in at least `near_identical` percent of the
//   columns where either has a symbol.
// - `background` is a sample of the material that will be searched. Without one, the examples'
//   symbols are taken to be equally common.
pub fn Profile.new(
  examples: [List<S?>],
  gap_limit: Percent = 50,
  near_identical: Percent = 80,
  background: [S] = [],
) -> Profile<S> fails Problem {
  spec rows = repeats.first_occurrences(examples)

  claim (fails :no_examples) == examples.is_empty()
  claim (fails :uneven(_, _, _)) == any example in examples { example.size != examples[0].size }
  claim if fails :one_symbol { symbols.are_all_alike(examples, background) }
  claim if fails :no_positions { columns.are_positions([], rows, gap_limit, near_identical) }
  claim if succeeds {
    columns.are_positions(
      result.positions.map(position => position.column),
      rows,
      gap_limit,
      near_identical,
    )
  }

  claim if succeeds { is_learned_from(result, rows, near_identical, background) }
  claim terminates

  width = common_width(examples)
  from_distinct(repeats.without_repeats(examples), width, gap_limit, near_identical, background)
}

// All of the profile's odds come from these rows, with their weights, and from the sample.
spec fn is_learned_from<S: Key + Copy + Owned>(
  profile: Profile<S>,
  rows: [List<S?>],
  near_identical: Int,
  sample: [S],
) -> Bool {
  symbols.is_background(profile.background, rows, sample) and any family: families.Family<S> {
    family.is_weighing_of(rows, near_identical)
      and is_rounded(profile.effective_examples, family.total.value(), family.unit.value())
      and positions.are_estimates(profile.positions, family, profile.background)
  }
}

// Returns the odds that a position is matched by this symbol, given that it's matched at all.
// Returns none for a symbol that's in neither the examples nor the background.
pub fn Profile.symbol_odds(self, position: Size, symbol: S) -> F64? {
  require position < @positions.size

  odds = @positions[position].symbols
  usual = try @background.get(symbol)
  odds.seen.get(symbol) else (odds.novelty * usual)
}

// Finds the stretches of a sequence that belong to the family, from left to right. Each scores
// above the threshold. Where stretches compete for symbols, the hits are those whose scores exceed
// the threshold by the most in total.
//
// The threshold defaults to `chance_threshold(sequence.size, 1.0)`. The kind says where a hit may
// cover just part of the profile: nowhere, at the sequence's `:ends`, or `:anywhere`.
pub fn Profile.search(
  self,
  sequence: [S],
  threshold: Threshold? = none,
  kind: SearchKind = :whole,
) -> List<Hit> {
  spec asked = Terms {
    kind,
    threshold: threshold_score(threshold else chance_threshold(sequence.size, 1.0)),
  }

  claim are_apart(result)
  claim every one in labeled(result) { alignments.is_sound(one, [@scores], sequence, asked) }
  claim alignments.are_best(labeled(result), [@scores], sequence, asked)

  // A hit is only lost to one that overlaps it.
  claim alignments.miss_nothing(labeled(result), [@scores], sequence, asked)

  // This is what lets `search_all` claim that a list of one profile gives the same hits.
  claim identical(result, traceback.best_hits([@scores], sequence, asked).map(one => one.hit))
  claim terminates
  claim never panics except [recurrence.total_is_too_high]

  bits = threshold else chance_threshold(sequence.size, 1.0)
  terms = Terms { kind, threshold: threshold_score(bits) }
  var found = List<Hit>()
  for one in take traceback.best_hits([@scores], sequence, terms) { found.push(one.hit) }
  found
}

// One profile's hits, as they'd be labeled if it were the only one in a list.
spec fn labeled(found: [Hit]) -> [LabeledHit] { found.map(hit => LabeledHit { profile: 0, hit }) }

// Searches with all the profiles at once, and returns one list of hits, from left to right. Each is
// scored by one profile, and is labeled with that one's index. Where stretches compete for symbols,
// whichever profiles they're of, the hits are those that exceed the threshold by the most in total.
//
// The threshold and the kind apply to every profile. The threshold defaults to
// `chance_threshold(sequence.size * profiles.size, 1.0)`.
pub fn search_all<S: Key + Copy + Owned>(
  profiles: [Profile<S>],
  sequence: [S],
  threshold: Threshold? = none,
  kind: SearchKind = :whole,
) -> List<LabeledHit> {
  spec asked = Terms {
    kind,
    threshold: threshold_score(threshold else threshold_for(sequence.size, profiles.size, 1.0)),
  }

  claim are_apart(result)
  claim every one in result {
    alignments.is_sound(one, scores_of(profiles), sequence, asked)
  }

  claim alignments.are_best(result, scores_of(profiles), sequence, asked)

  // A hit is only lost to one that overlaps it.
  claim alignments.miss_nothing(result, scores_of(profiles), sequence, asked)

  claim if profiles.size == 1 {
    if profiles[0].search(sequence, threshold, kind) returns own {
      identical(result.map(one => one.hit), own)
    }
  }

  claim terminates
  claim never panics except [recurrence.total_is_too_high]

  bits = threshold else threshold_for(sequence.size, profiles.size, 1.0)
  terms = Terms { kind, threshold: threshold_score(bits) }
  traceback.best_hits(scores_of(profiles), sequence, terms)
}

fn scores_of<S: Key + Copy + Owned>(profiles: [Profile<S>]) -> List<read Scores<S>> {
  claim result.size == profiles.size
  claim every p, scores in result { identical(scores, profiles[p].scores) }

  profiles.map(profile => profile.scores)
}

// Groups one search's hits into members of the family, from left to right. A hit joins the member
// of the hit just before it if at most `distance` symbols lie between them, its run starts later,
// and the two runs share fewer than half of the shorter one's positions.
//
// The hits have to be in order, and mustn't overlap. Only those of an `:anywhere` search can join.
pub fn join_hits(found: [Hit], distance: Distance) -> List<Member> {
  require hits.neighbors_are_apart(found)
  claim identical(result.flat_map(member => member.hits), found)
  claim are_apart(result) and members.follow_the_rule(result, distance)
  claim terminates
  claim never panics

  members.join(found, distance)
}

// Returns a threshold at which `size` symbols, drawn independently from the background, give at
// most `chance_hits` hits on average.
pub fn chance_threshold(size: Size, chance_hits: F64) -> Threshold {
  require chance_hits > 0.0

  threshold_for(size, 1, chance_hits)
}

// Each profile has one try at each symbol, where a hit of s bits begins with odds of at most 2^-s.
fn threshold_for(size: Size, profile_count: Size, chance_hits: F64) -> Threshold {
  // The logarithms are taken first, since the quotient can be too large for a float.
  bits = F64(i128(size) * profile_count).log2() - chance_hits.log2()
  if bits > 0.0 { bits } else { 0.0 }
}

fn common_width<S: Owned>(examples: [List<S?>]) -> Size fails Problem {
  first = examples.first() else fail :no_examples
  for i, example in examples {
    if example.size != first.size { fail :uneven(i, example.size, first.size) }
  }

  first.size
}

fn from_distinct<S: Key + Copy + Owned>(
  rows: [List<S?>],
  width: Size,
  gap_limit: Percent,
  near_identical: Percent,
  sample: [S],
) -> Profile<S> fails Problem {
  proved require rows.size > 0 and every row in rows { row.size == width }
  claim succeeds or fails :no_positions or fails :one_symbol
  claim if fails :one_symbol { symbols.are_all_alike(rows, sample) }
  claim if fails :no_positions { columns.are_positions([], rows, gap_limit, near_identical) }
  claim if succeeds {
    columns.are_positions(
      result.positions.map(position => position.column),
      rows,
      gap_limit,
      near_identical,
    )
  }

  claim if succeeds { is_learned_from(result, rows, near_identical, sample) }

  family = families.weigh(rows, near_identical)
  chosen = columns.choose(family.examples, width, gap_limit)
  if chosen.is_empty() { fail :no_positions }

  // With one symbol the family looks just like the background, so no search would find anything.
  background = symbols.background(rows, sample)
  if background.size < 2 { fail :one_symbol }

  estimated = positions.estimate(family, chosen, background)
  Profile {
    scores: Scores.new(estimated, background),
    positions: estimated,
    background,
    effective_examples: family.worth(family.total),
  }
}
