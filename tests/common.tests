// What the tests in this folder share: two families, and ways to search and to show what's found.

import kindred { Hit, LabeledHit, Profile, SearchKind, Threshold }
import random { Rng }
import ../model/helpers { rows_of }

pub const long = "ABCDEFGHIJKLMNOP"
pub const short = "QRSTUVWZ"

pub fn profile_of(examples: [Str], background: Str = "") -> Profile<Char> {
  Profile.new(rows_of(examples), background: background.char_list())
}

// Makes a profile of each example.
pub fn profiles_of(examples: [Str], background: Str = "") -> List<Profile<Char>> {
  examples.map(example => profile_of([example], background))
}

pub fn random_dna(edit rng: Rng, size: Size) -> List<Char> {
  List.filled_by(size, _ => ['A', 'C', 'G', 'T'][rng.below(4)])
}

pub fn hits_in(
  text: Str,
  kind: SearchKind = :whole,
  threshold: Threshold = 5.0,
  profile: Profile<Char> = profile_of([long]),
) -> List<Hit> {
  profile.search(text.char_list(), threshold, kind)
}

// Searches a text, and shows each hit's stretch, run and score.
pub fn found_in(
  text: Str,
  kind: SearchKind = :whole,
  threshold: Threshold = 5.0,
  profile: Profile<Char> = profile_of([long]),
) -> List<Text> {
  hits_in(text, kind, threshold, profile).map(hit => {
    "{hit.start}..{hit.end} run {hit.run_start}..{hit.run_end} {hit.score.to_fixed(2)}"
  })
}

// Returns the score of the one hit in a text, which has to be all of it.
pub fn score_of(profile: Profile<Char>, text: Str) -> F64 {
  hits = hits_in(text, :whole, 0.0, profile)
  expect stretches_of(hits) == [(0, text.size)]
  hits[0].score
}

pub fn stretches_of(hits: [Hit]) -> List<(Int, Int)> {
  hits.map(hit => (Int(hit.start), Int(hit.end)))
}

pub fn runs_of(hits: [Hit]) -> List<Text> { hits.map(hit => "{hit.run_start}..{hit.run_end}") }

// Shows each hit's stretch, profile and score.
pub fn shown(found: [LabeledHit]) -> List<Text> {
  found.map(one => "{one.hit.start}..{one.hit.end} by {one.profile} {one.hit.score.to_fixed(2)}")
}
