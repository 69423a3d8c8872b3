// Searches, as a user of the package sees them.

import kindred { Profile, SearchKind }
import random
import ./common { hits_in, profile_of, random_dna, score_of, short, stretches_of }

const gene = ["TTGACAGCTAGC", "TTGACGATTCGC", "TTGACTCATGGC", "TTGACCTGTTGC"]

test "a change costs less where the examples varied" {
  profile = profile_of(gene)
  original = score_of(profile, "TTGACAGCTAGC")
  expect score_of(profile, "TTGACTGCTAGC") == original
  expect score_of(profile, "TTGTCAGCTAGC") < original

  // That goes for a symbol that no example has, too.
  expect score_of(profile, "TTGNCAGCTAGC") < score_of(profile, "TTGACNGCTAGC") < original
}

test "with an uneven background, a hit can lose more by a change where the examples varied" {
  profile = profile_of(["ABCDEFGH", "AKLMEFGH"], background: "A".repeat(1000) + "Z")
  (text, score) = each(("ABCDEFGH", "61.21"), ("ZBCDEFGH", "59.61"), ("AZCDEFGH", "52.22"))
  [hit] = hits_in(text, profile: profile) else panic("there's one hit")
  expect (hit.start, hit.end) == (0, 8) and hit.score.to_fixed(2) == score
}

test "a symbol can be shown just like an omission, but the steps tell them apart" {
  (text, score, step) =
    each(("ABC-EFGH", "13.63", kindred.Step.matched(3, 3)), ("ABCEFGH", "8.60", :omitted(3)))
  sequence = text.char_list()
  [hit] = profile_of(["ABCDEFGH"]).search(sequence, 5.0) else panic("there's one hit")
  expect (hit.start, hit.end) == (0, text.size) and hit.score.to_fixed(2) == score
  expect hit.steps[3] == step
  expect hit.alignment_text(sequence, "") == "ABC-EFGH"
}

test "a gap costs less where an example has one" {
  profile = profile_of(["AB-CDEFGH", "ABxCDEFGH", "AB-CDE-GH"])
  expect score_of(profile, "ABxCDEFGH") > score_of(profile, "ABCDxEFGH")
  expect score_of(profile, "ABCDEGH") > score_of(profile, "ABCEFGH")
}

test "one example is enough to find itself" {
  expect stretches_of(profile_of(["ACGT"]).search("TTACGTTT".char_list())) == [(2, 6)]
}

test "a profile may have just one position" {
  profile = profile_of(["A"], background: "ACGT")
  expect stretches_of(profile.search("AACA".char_list(), threshold: 0.0))
    == [(0, 1), (1, 2), (3, 4)]
}

test "nothing is found in an empty sequence, or in unknown symbols" {
  sequence = each("", "NNNNNNNNNNNNNNNN").char_list()
  expect profile_of(gene).search(sequence).is_empty()
  expect profile_of(gene).search(sequence, threshold: 0.0).is_empty()
}

test "members are found in a long sequence, and score the same wherever they are" {
  var rng = random.new(1)
  member = random_dna(edit rng, 40)
  profile = Profile.new([member.map(symbol => some(symbol))])
  (left, right) = (random_dna(edit rng, 5000), random_dna(edit rng, 5000))
  sequence = member + left + member + member + right + member
  hits = profile.search(sequence)
  expect stretches_of(hits) == [(0, 40), (5040, 5080), (5080, 5120), (10_120, 10_160)]
  expect hits.all(hit => hit.score == hits[0].score)
}

test "chance gives no more hits than the threshold was set for" {
  var rng = random.new(4)
  sequence = random_dna(edit rng, 50_000)
  threshold = kindred.chance_threshold(sequence.size, 100.0)
  expect 0 < profile_of(gene).search(sequence, threshold).size <= 100
}

test "cuts add no chance hits beyond what the threshold was set for, in long or short sequences" {
  profile = profile_of(gene)
  var rng = random.new(7)
  sequence = random_dna(edit rng, 20_000)
  threshold = kindred.chance_threshold(sequence.size, 1000.0)
  (size, kind) = each((sequence.size, SearchKind.anywhere), (10, :anywhere), (10, :ends))
  counts = sequence.chunks(size).map(piece => profile.search(piece, threshold, kind).size)
  expect 0 < counts.sum() <= 1000
}

test "the default threshold is log2 of the sequence's size" {
  profile = profile_of(["ACGT"])
  score = score_of(profile, "ACGT")
  expect F64(32).log2() < score < F64(33).log2()

  // One more symbol tips it.
  expect stretches_of(profile.search("ACGT".pad_end(32, 'N').char_list())) == [(0, 4)]
  expect stretches_of(profile.search("ACGT".pad_end(33, 'N').char_list())) == []
}

test "the default threshold can exceed a short profile's best score, and a lower one finds it" {
  profile = profile_of([short])
  near = (short + "x".repeat(100_000)).char_list()
  far = near + List.filled(20_000, 'x')
  expect stretches_of(profile.search(near)) == [(0, 8)]
  expect stretches_of(profile.search(far)) == []

  expect 16.0 < score_of(profile, short) < kindred.chance_threshold(far.size, 1.0)
  expect stretches_of(profile.search(far, threshold: 16.0)) == [(0, 8)]
}

test "the threshold grows by a bit each time the sequence doubles" {
  expect kindred.chance_threshold(1024, 1.0) == 10.0
  expect kindred.chance_threshold(2048, 0.25) == 13.0
  expect kindred.chance_threshold(each(0, 1, 5), each(5.0, F64.infinity())) == 0.0
  expect kindred.chance_threshold(1000, F64(1000).nextafter(0.0)).is_near(0.0, 1e-12)
}

test "a strong member is found, however few chance hits are allowed" {
  var rng = random.new(5)
  member = random_dna(edit rng, 2000)
  profile = Profile.new([member.map(symbol => some(symbol))])
  threshold = kindred.chance_threshold(member.size, each(1e-300, 1e-306, 5e-324))
  expect stretches_of(profile.search(member, threshold)) == [(0, 2000)]
}

// The bits of any float that's positive and finite.
type PositiveBits = u64 where 0 < it < 0x7ff0_0000_0000_0000

test "a threshold allows just the chance hits that were asked for" (
  size: Size,
  bits: PositiveBits,
) {
  chance_hits = F64.from_bits(bits)
  threshold = kindred.chance_threshold(size, chance_hits)

  // Each bit halves the hits. It's undone in two steps, since 2^threshold may not fit in a float.
  half_way = (threshold / 2.0).exp2()
  allowed = chance_hits * half_way * half_way
  expect (allowed / max(F64(size), chance_hits)).is_near(1.0, 1e-9)
}
