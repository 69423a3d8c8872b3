// Searches with several profiles at once, as a user of the package sees it.

import kindred { Hit, LabeledHit, Profile, SearchKind, search_all }
import random { Rng }
import ./common { long, profile_of, profiles_of, random_dna, runs_of, short, shown }

const digits = "0123456789"
const two_families = "xx{short}xx{long}xx{short}"

// Searches a text with a profile of each example.
fn search_text(
  text: Str,
  examples: [Str] = [long, short],
  threshold: kindred.Threshold? = 5.0,
  kind: SearchKind = :whole,
) -> List<LabeledHit> {
  search_all(profiles_of(examples), text.char_list(), threshold, kind)
}

fn hits_of(found: [LabeledHit]) -> List<Hit> { found.map(one => one.hit) }

test "two families' hits come in one list, from left to right" {
  expect shown(search_text(two_families))
    == ["2..10 by 1 16.80", "12..28 by 0 48.25", "30..38 by 1 16.80"]
  expect shown(search_text(two_families, threshold: 20.0)) == ["12..28 by 0 48.25"]
}

test "a hit is labeled with its profile's index in the list" {
  expect shown(search_text(two_families, [short, long]))
    == ["2..10 by 0 16.80", "12..28 by 1 48.25", "30..38 by 0 16.80"]
  expect shown(search_text(two_families, [digits, long, short]))
    == ["2..10 by 2 16.80", "12..28 by 1 48.25", "30..38 by 2 16.80"]
  expect shown(search_text(two_families, [short])) == ["2..10 by 0 16.80", "30..38 by 0 16.80"]
}

test "different profiles' hits may be side by side" {
  expect shown(search_text("{long}{short}")) == ["0..16 by 0 48.25", "16..24 by 1 16.80"]
}

test "the kind applies to every profile, and is whole unless another is chosen" {
  text = "TUVWZxxFGHIJKxx"
  expect shown(search_text(text, kind: :whole)) == []
  expect shown(search_text(text, kind: :ends)) == ["0..5 by 1 5.55"]
  expect shown(search_text(text, kind: :anywhere)) == ["0..5 by 1 5.55", "7..13 by 0 8.15"]

  expect search_all(profiles_of([long, short]), text.char_list(), 5.0).is_empty()
  expect runs_of(hits_of(search_text(text, kind: :ends))) == ["3..8"]
  expect runs_of(hits_of(search_text(text, kind: :anywhere))) == ["3..8", "5..11"]
}

test "the default threshold rises with the number of profiles" {
  text = "x".repeat(46) + "QRxTxVxZ" + "x".repeat(46)
  expect shown(search_text(text, [short], none)) == ["46..54 by 0 7.30"]
  expect shown(search_text(text, [long, short], none)) == []
  expect shown(search_text(text, [long, short], 7.0)) == ["46..54 by 1 7.30"]
}

test "the default threshold is log2 of the sequence's size times the number of profiles" {
  // The hit scores between log2 of 157 and of 158, so one more symbol tips it.
  count = each(1, 2, 3, 7)
  examples = [short] + List.filled(count - 1, digits)
  expect shown(search_text("QRxTxVxZ".pad_end(157 / count, 'x'), examples, none))
    == ["0..8 by 0 7.30"]
  expect shown(search_text("QRxTxVxZ".pad_end(157 / count + 1, 'x'), examples, none)) == []
}

test "each strand has its own profile" {
  forward = profile_of(["TTGACAGC-TATAAT", "TTGACATAGTATAAT", "TTGACACG-TATGAT", "TTTACAAT-TATAAT"])
  backward =
    profile_of(["ATTATA-GCTGTCAA", "ATTATACTATGTCAA", "ATCATA-CGTGTCAA", "ATTATA-ATTGTAAA"])
  dna = "GCGCCTTGACACCTATAATGGCGGCCGCATCATATTTTGTCAACCG".char_list()
  expect shown(search_all([forward, backward], dna)) == ["5..19 by 0 18.34", "28..43 by 1 14.44"]
}

test "no profiles, or an empty sequence, give no hits" {
  (threshold, kind) = (each(none, some(0.0), some(5.0)), each(SearchKind.all))
  expect shown(search_text(two_families, [], threshold, kind)) == []
  expect shown(search_text("", [long, short], threshold, kind)) == []
}

test "where two profiles' hits overlap, the weaker does without the shared symbol" {
  expect shown(search_text("{long}RSTUVWZ", ["PRSTUVWZ"])) == ["15..23 by 0 16.80"]
  expect shown(search_text("{long}RSTUVWZ", ["PRSTUVWZ", long]))
    == ["0..16 by 1 48.25", "16..23 by 0 8.56"]
}

test "two hits displace a better one that overlaps both, until the threshold outweighs them" {
  examples = ["ABCDEFGH", "IJKLMNOP", "DEFGHIJKLM"]
  expect shown(search_text(long, examples)) == ["0..8 by 0 16.80", "8..16 by 1 16.80"]
  expect shown(search_text(long, examples, 12.0)).map(line => line.starts_with("3..13 by 2"))
    == [true]
}

test "a profile that's listed twice has each hit once, under its first number" {
  expect shown(search_text(two_families, [digits, short, short]))
    == ["2..10 by 1 16.80", "30..38 by 1 16.80"]
}

test "a member that lacks its last symbol doesn't take its neighbor's first" {
  expect shown(search_text("ABCDEFGHIJKLMNOQRSTUVWZ")) == ["0..15 by 0 39.92", "15..23 by 1 16.80"]
}

const neighbors = "ABCDEFGHIJKLMNOQRSTUVWZBCDEFGHIJKLMNOP"

fn alignments_in(text: Str, examples: [Str], kind: SearchKind = :whole) -> List<Text> {
  sequence = text.char_list()
  search_text(text, examples, kind: kind).map(one => one.hit.alignment_text(sequence, ""))
}

test "neighbors on both sides omit what they lack" {
  expect shown(search_text(neighbors))
    == ["0..15 by 0 39.92", "15..23 by 1 16.80", "23..38 by 0 39.09"]
  expect shown(search_text(neighbors, kind: :ends))
    == ["0..15 by 0 37.92", "15..23 by 1 14.80", "23..38 by 0 37.09"]
  expect alignments_in(neighbors, [long, short], each(SearchKind.whole, :ends))
    == ["ABCDEFGHIJKLMNO-", short, "-BCDEFGHIJKLMNOP"]
}

test "in a search anywhere, neighbors are cut where they lack symbols" {
  found = search_text(neighbors, kind: :anywhere)
  expect shown(found) == ["0..15 by 0 39.24", "15..23 by 1 14.80", "23..38 by 0 39.28"]
  expect runs_of(hits_of(found)) == ["0..15", "0..8", "1..16"]
}

test "of two members that really share symbols, one omits them" {
  (text, examples) = ("{long}{short}", [long, "OPQRSTUVWZ"])
  expect shown(search_text(text, examples)) == ["0..16 by 0 48.25", "16..24 by 1 11.65"]
  expect alignments_in(text, examples) == [long, "--{short}"]
}

test "of rivals for one stretch, only the best is listed" {
  expect shown(search_text("xx{long}xx", [long, "ABCDEFGHIJKLMNPO", long])) == ["2..18 by 0 48.25"]
}

test "the closest family may only win once the rivals have one background" {
  (examples, dna) = (["AATTATATTTAATA", "AATTATGTTTAATC"], "GGCCAATTATATTTAATAGGCC")
  expect shown(search_text(dna, examples)) == ["4..18 by 1 12.86"]

  fair = profiles_of(examples, background: "ACGT")
  expect shown(search_all(fair, dna.char_list(), 5.0)) == ["4..18 by 0 17.51"]
}

test "a long hit leaves its neighbors their symbols" {
  example = long.repeat(20)
  text = "{short}{example.first_bytes(319)}{short}"
  expect shown(search_text(text, [example, short]))
    == ["0..8 by 1 16.80", "8..327 by 0 956.01", "327..335 by 1 16.80"]
  expect alignments_in(text, [example, short]) == [short, "{example.first_bytes(319)}-", short]
}

// Lays 300 members end to end, each without up to `most_lacking` of its last symbols. Returns them
// with their stretches, and the stretches that are found.
fn end_to_end(most_lacking: Int) -> (List<(Str, Text)>, List<Text>) {
  var rng = random.new(1)
  examples = [long, short, digits]
  var sequence = List<Char>(), planted = List<(Str, Text)>()
  for _ in 0..300 {
    (family, start) = (rng.below(3), sequence.size)
    member = examples[family].first_bytes(examples[family].size - rng.below(most_lacking + 1))
    sequence.append(member.char_list())
    planted.push((member, "{start}..{sequence.size} by {family}"))
  }

  // The other kinds take 2 bits off every hit, so this asks the same of a member in each.
  (kind, threshold) = each((SearchKind.whole, 5.0), (:ends, 3.0), (:anywhere, 3.0))
  found = search_all(profiles_of(examples), sequence, threshold, kind)
  (planted, found.map(one => "{one.hit.start}..{one.hit.end} by {one.profile}"))
}

test "each of 300 slightly shortened members is found, end to end" {
  (planted, found) = end_to_end(most_lacking: 1)
  expect found == planted.map(((_, stretch)) => stretch)
}

// A shortened Short exceeds the threshold by less than a neighbor can gain from two of its symbols.
test "of members that lack up to two symbols, only one that's close to the threshold is lost" {
  (planted, found) = end_to_end(most_lacking: 2)
  for (member, stretch) in planted {
    if member is "QRSTUV" | "QRSTUVW" { continue }
    expect found.any(line => line.starts_with("{stretch.cut('.').0}.."))
  }
}

// Short profiles of DNA often find the same stretches. Each has its own length, options and
// background.
fn random_profile(edit rng: Rng) -> Profile<Char> {
  width = 1 + rng.below(8)
  rows = List.filled_by(1 + rng.below(3), _ => random_dna(edit rng, width).map(base => some(base)))
  sample = "ACGT".char_list() + random_dna(edit rng, rng.below(10))
  Profile.new(rows, near_identical: kindred.Percent(1 + rng.below(100)), background: sample)
}

test "several profiles' hits are apart, and one's own only give way to hits that they overlap" (
  seed: u64,
) {
  var rng = random.new(seed)
  profiles = List.filled_by(1 + rng.below(5), _ => random_profile(edit rng))
  sequence = random_dna(edit rng, rng.below(80))
  (threshold, kind) = (3.0 * rng.float(), each(SearchKind.all))

  found = search_all(profiles, sequence, threshold, kind)
  alone = profiles.map(profile => profile.search(sequence, threshold, kind))
  for i in 1..found.size { expect found[i - 1].hit.end <= found[i].hit.start }

  gain = found.sum(one => one.hit.score - threshold)
  for own in alone {
    expect own.all(hit => found.any(one => one.hit.start < hit.end and hit.start < one.hit.end))
    expect gain >= own.sum(hit => hit.score - threshold) - 1e-4
  }
}

test "where the profiles' own hits don't overlap, they're the answer" (seed: u64) {
  var rng = random.new(seed)
  profiles = List.filled_by(2 + rng.below(3), _ => random_profile(edit rng))

  // Unknown symbols keep the hits sparse, and spread them over a longer sequence.
  pieces =
    List.filled_by(4, _ => random_dna(edit rng, rng.below(12)) + List.filled(rng.below(90), 'N'))
  sequence = pieces.flat_map(piece => piece)
  (threshold, kind) = (4.0 * rng.float(), each(SearchKind.all))

  var own = List<LabeledHit>()
  for number, profile in profiles {
    own.append(profile.search(sequence, threshold, kind)
      .map(hit => LabeledHit { profile: number, hit }))
  }

  own.sort_by(one => one.hit.start)
  for i in 1..own.size {
    if own[i - 1].hit.end > own[i].hit.start { return }
  }

  expect search_all(profiles, sequence, threshold, kind) == own
}

test "a list of one profile gives just its own hits" (seed: u64) {
  var rng = random.new(seed)
  profile = random_profile(edit rng)
  sequence = random_dna(edit rng, rng.below(80))
  (threshold, kind) = (each(none, some(0.0), some(1.5)), each(SearchKind.all))
  expect search_all([profile], sequence, threshold, kind)
    == profile.search(sequence, threshold, kind).map(hit => LabeledHit { profile: 0, hit })
}

test "by default, chance gives at most one hit on average, in all" {
  var rng = random.new(1)
  examples = List.filled_by(120, _ => random_dna(edit rng, 12).map(base => some(base)))
  profiles = examples.map(example => Profile.new([example], background: "ACGT".char_list()))
  sequences = List.filled_by(100, _ => random_dna(edit rng, 60))
  expect sequences.sum(sequence => search_all(profiles, sequence).size) <= sequences.size

  // At the threshold that suits one profile, they'd pile up.
  for_one = kindred.chance_threshold(60, 1.0)
  expect sequences.sum(sequence => search_all(profiles, sequence, for_one).size) > sequences.size
}
