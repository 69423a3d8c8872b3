// Finds new members of three families: a gene's promoter, a tune and a work routine. Then
// finds the pieces of one that has been broken up, and joins them. Last, it searches both
// strands of some DNA at once.

// This covers the package too. In kindred.stet, it would have each user prove the guards again.
must only panic explicitly

import kindred { Profile }

fn print_hits<S: Key + Copy + Owned + Shown>(title: Str, profile: Profile<S>, sequence: [S]) {
  Console.print("{title} ({profile.positions.size} positions)")
  for hit in profile.search(sequence) {
    stretch = "{hit.start}..{hit.end}".pad_start(8)
    Console.print(
      "{stretch}  {hit.score.to_fixed(1).pad_start(4)} bits  {hit.alignment_text(sequence)}"
    )
  }
}

// The examples agree at both ends and vary in the middle, so a new middle is forgiven.
fn find_promoters() {
  rows = ["TTGACAGC-TATAAT", "TTGACATAGTATAAT", "TTGACACG-TATGAT", "TTTACAAT-TATAAT"]
  profile = Profile.new(rows.map(row => kindred.example_from_text(row)))
  dna = "GCGCCTTGACACCTATAATGGCGGCCGCTTGACAAAATATGATCCG"
  print_hits("A promoter", profile, dna.char_list())
}

// The symbols are MIDI pitches. The background names the notes of the scale that we'll search.
fn find_tunes() {
  variants: List<List<Int?>> = [
    [60, 60, 67, 67, 69, none, 69, 67],
    [60, 64, 67, 67, 69, 71, 72, 67],
    [60, none, 67, 67, 69, none, 65, 67],
  ]

  profile = Profile.new(variants, background: [60, 62, 64, 65, 67, 69, 71, 72])
  medley = [64, 62, 60, 62, 67, 67, 69, 72, 67, 65, 64, 62, 60, 67, 67, 69, 71, 69, 67, 62]
  print_hits("A tune", profile, medley)
}

type Chore = grind | weigh | tamp | brew | steam | pour | serve | wipe | chat

fn find_routines() {
  shifts: List<List<Chore?>> = [
    [:grind, none, :tamp, :brew, :steam, :pour, :serve],
    [:grind, :weigh, :tamp, :brew, none, :pour, :serve],
    [:grind, none, :tamp, :brew, :wipe, :pour, :serve],
  ]

  profile = Profile.new(shifts, near_identical: 90, background: Chore.all)
  morning: List<Chore> = [
    :wipe,
    :grind,
    :tamp,
    :brew,
    :chat,
    :steam,
    :pour,
    :serve,
    :chat,
    :wipe,
    :grind,
    :brew,
    :steam,
    :pour,
    :serve,
  ]

  print_hits("A routine", profile, morning)
}

// A long insertion splits the first member. Each piece is a hit, and together they're one member.
// allow(slow-guard): joining goes through the hits anyway
fn find_pieces() {
  profile = Profile.new([kindred.example_from_text("ABCDEFGHIJKLMNOP")])
  text = "ABCDEFGHxxxxxxxxxxxxxxxxxxxxIJKLMNOPxxFGHIJKxx".char_list()
  Console.print("Pieces ({profile.positions.size} positions)")
  for member in kindred.join_hits(profile.search(text, kind: :anywhere), distance: 20) {
    Console.print("{member.start}..{member.end} covers {member.covered_positions} positions")
    for hit in member.hits {
      Console.print("  {hit.start}..{hit.end} is the run {hit.run_start}..{hit.run_end}")
    }
  }
}

// The second profile is the promoter as it's read from the other strand.
fn find_both_strands() {
  forward = ["TTGACAGC-TATAAT", "TTGACATAGTATAAT", "TTGACACG-TATGAT", "TTTACAAT-TATAAT"]
  backward = ["ATTATA-GCTGTCAA", "ATTATACTATGTCAA", "ATCATA-CGTGTCAA", "ATTATA-ATTGTAAA"]
  profiles = [forward, backward].map(rows => {
    Profile.new(rows.map(row => kindred.example_from_text(row)))
  })

  dna = "GCGCCTTGACACCTATAATGGCGGCCGCATCATATTTTGTCAACCG".char_list()
  Console.print("Both strands")
  for found in kindred.search_all(profiles, dna) {
    hit = found.hit
    Console.print("{hit.start}..{hit.end} by profile {found.profile}, {hit.score.to_fixed(2)} bits")
  }
}

fn main() {
  find_promoters()
  find_tunes()
  find_routines()
  find_pieces()
  find_both_strands()
}
