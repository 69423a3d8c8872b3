# kindred
kindred is a Stet package that learns a family of sequences from a few examples, and then finds new members of that family in longer sequences. The examples can be variants of a gene, a tune or a work routine. You line them up in columns, with gaps, and it builds a *profile* (a profile hidden Markov model), which forgives changes at the positions where the examples varied. A search returns *hits*, which are scored stretches of the sequence, each aligned with the profile.

## A first search
Make a project, and add this folder to it.

```sh
stet new finder tool empty
cd finder
stet add PATH/TO/THIS/FOLDER local/kindred
```

Put this program in src/main.stet, and run it with `stet run src/main.stet`. It builds a profile from four variants of a gene's promoter, in which `-` is a gap, and searches some DNA with it.

```stet
import local/kindred { Profile }

fn main() {
  rows = ["TTGACAGC-TATAAT", "TTGACATAGTATAAT", "TTGACACG-TATGAT", "TTTACAAT-TATAAT"]
  profile = Profile.new(rows.map(row => kindred.example_from_text(row)))

  dna = "GCGCCTTGACACCTATAATGGCGGCCGCTTGACAAAATATGATCCG".char_list()
  for hit in profile.search(dna) {
    Console.print("{hit.start}..{hit.end} {hit.score.to_fixed(1)} {hit.alignment_text(dna, "")}")
  }
}
```
```text
5..19 18.3 TTGACACCTATAAT
28..43 14.4 TTGACAAA[A]TATGAT
```

Each line gives a hit's stretch, its score in bits and its alignment. Neither hit is one of the examples, and the second has an inserted symbol, which is shown in brackets.

A symbol can be of any type that can be a Map's key and owns its data, such as a Char, an Int, a Text or a variant of your own. An example is a `List<S?>`, with `none` for each gap. [demo/main.stet](demo/main.stet) also has a tune, a routine, a member in pieces and a search of both strands. To see them, run `stet run demo/main.stet` in this folder.

The sections below cover [searching](#searching), [building a profile](#building-a-profile), [fragments](#finding-fragments), [joining](#joining-pieces), [several profiles](#searching-with-several-profiles), [weights](#how-examples-are-weighed) and [costs](#time-and-memory). The last three say [what's proved](#whats-proved), what's checked as it runs, and [what's only tested](#whats-only-tested).

## Searching
`profile.search(sequence)` returns hits from left to right. They never overlap, and where stretches compete for symbols, the hits are those that exceed the threshold by the most in total.
- A hit's `start` and `end` give its stretch, `sequence[start..end]`.
- Its `run_start` and `run_end` give the *run* of positions that it's aligned with, `profile.positions[run_start..run_end]`. That's all of them, unless you search for fragments.
- Its `score` is in bits. At 10, the profile is 2^10 times as likely to produce this alignment as the *background*, which stands for unrelated material, is to produce the stretch. A search for fragments takes its prices off that.
- Its `steps` are the alignment. Each is `:matched(position, at)`, `:inserted(at)` or `:omitted(position)`, where `at` is an index into the sequence. `hit.alignment_text(sequence)` shows them on one line.

A hit has to score above a threshold, which you can set in bits, as in `search(sequence, threshold: 12.0)`. It can't be negative. The default is log2 of the sequence's size, at which random background symbols give at most one hit on average. For at most one in 100 searches, pass `kindred.chance_threshold(sequence.size, 0.01)`.

**In a long sequence, the default threshold can exceed a short profile's best score,** and then the search finds nothing, with no warning. The profile of `QRSTUVWZ` gives its own example 16.80 bits, so by default it finds that before 100,000 other symbols, but not before 120,000. A search with several profiles has a higher default, and one for fragments has lower scores. To check, search an example alone with `threshold: 0.0`, and compare its score with `kindred.chance_threshold(sequence.size, 1.0)`. If it's too low, pass a threshold below that score and expect more chance hits, or build the profile from longer examples.

## Building a profile
`Profile.new(examples)` takes three options.

| Option | Default | Meaning |
|-|-|-|
| `gap_limit` | 50 | A column becomes a position if its weighted share of gaps is below this percentage. The symbols in other columns are insertions. |
| `near_identical` | 80 | Two examples are near if they agree in at least this percentage of the columns where either has a symbol. Near examples [share their weight](#how-examples-are-weighed), and exact repeats are dropped. |
| `background` | `[]` | This is a sample of the material that you'll search. Without one, the examples' symbols are taken to be equally common. Give one if some symbols are much commoner than others, or the examples lack many. |

`Profile.new` fails with a `Problem` if there are no examples, their lengths differ, no column is below the limit, or only one symbol is known.

To inspect the model, read `profile.positions[i].column`, `profile.symbol_odds(i, symbol)`, and `profile.positions[i].moves`, which has the odds of matching position i, of inserting a symbol before it, and of omitting it. `profile.effective_examples` is the sum of the examples' weights.

**With an uneven background, a hit can lose more by a change where the examples varied.** A new symbol is always likelier there than where they agreed, but a hit also loses what the symbol that's replaced would have earned, and a rare symbol earns more.

### Partial examples
An example is *partial* if more than half of the different examples each have more than twice as many symbols as it has. The gaps at its ends are then taken for missing data, while those at any other example's ends are omissions. It *reaches* from its first symbol's column to its last, or nowhere if it has no symbol, while any other example reaches every column. A column's share of gaps is taken among the examples that reach it, and an example only counts toward the moves into a position if it reaches that position and the previous one, if any. Its weight and its symbols count like any other's, and a gap inside it is still a gap.

**Longer pieces, or too many, can still shrink a profile.** A piece with at least half as many symbols as the complete examples isn't partial, and short pieces may not be once they're half of the different examples. Their end gaps then count as omissions, and one such piece can weigh as much as a whole crowd of near copies. So check `profile.positions.size`, and if it's too small, leave pieces out or raise `gap_limit`.

## Finding fragments
A hit's beginning is *cut* if its run lacks the profile's first position, and its end is cut if the run lacks the last. A search's `kind` says where that may happen.

| Kind | Cuts | Choose it when |
|-|-|-|
| `:whole`, the default | None | You expect complete members. It charges no prices, so it finds the faintest of those. |
| `:ends` | A beginning at the sequence's first symbol, and an end at its last | The sequence itself was cut short, like a read that stops inside a gene, and any member inside it should be complete. |
| `:anywhere` | Any hit, at either end or both | A part of a member can turn up anywhere, like a few quoted bars, or a long insertion or omission may split one. |

```stet
import local/kindred { Profile }

fn main() {
  profile = Profile.new([kindred.example_from_text("ABCDEFGHIJKLMNOP")])
  text = "ABCDEFGHxxxxxxxxxxxxxxxxxxxxIJKLMNOPxxFGHIJKxx".char_list()

  hits = profile.search(text, kind: :anywhere)
  for hit in hits {
    run = "{hit.run_start}..{hit.run_end}"
    Console.print("hit {hit.start}..{hit.end}, run {run}, {hit.score.to_fixed(2)} bits")
  }

  for member in kindred.join_hits(hits, distance: 20) {
    (covered, bits) = (member.covered_positions, member.score.to_fixed(2))
    Console.print("member {member.start}..{member.end}, {covered} positions, {bits} bits")
  }
}
```
```text
hit 0..8, run 0..8, 18.15 bits
hit 28..36, run 8..16, 18.18 bits
hit 38..44, run 5..11, 8.15 bits
member 0..36, 16 positions, 36.33 bits
member 38..44, 6 positions, 8.15 bits
```

The step at a cut is always a match, and positions outside the run have no steps. With `:ends` or `:anywhere`, every hit pays 2 bits, even an uncut one, and each cut pays a further log2 of the number of positions. The match at a cut beginning scores for its symbol alone, with no odds of a move. These prices keep chance hits as rare as in a whole search, so use the same thresholds. Cut and uncut hits compete together for the best total.

A fragment's edges aren't exact. If it stops near an end of the profile, running on to that end can cost less than a cut. With four symbols and 300 positions, that sometimes took in 20 to 40 unrelated symbols.

## Joining pieces
A long insertion or omission splits a member into several hits. To count it once, pass the hits of one `:anywhere` search to `kindred.join_hits(hits, distance)`, as above, which returns members from left to right. A hit joins the member of the hit just before it when all of these hold, and otherwise begins a new one:
- At most `distance` symbols lie between the two hits.
- Its run starts later than the earlier hit's run.
- The two runs share fewer than half of the shorter run's positions.

A member has its `hits`, a `start` and an `end` that span them, `covered_positions`, which counts each position of their runs once, and a `score`, which is the sum of theirs.

**Joining needs a search with `kind: :anywhere`.** The hits of a `:whole` search, which is the default, or of an `:ends` search are never joined, at any distance, since every hit after the first has a run that starts at 0. Those searches count the member above twice, once for each piece.

**A repeated phrase can have a member counted twice.** A piece that fits two runs of the profile gets the one that scores more, or the earlier if they tie, whatever hits are around it. With the profile `ABCDEFGHIJKLMNOPABCDEFGHQRSTUVWZ`, search `ABCDEFGHIJKLMNOP`, 30 of `x` and `ABCDEFGH`. The last piece gets the run 0..8, which has one cut fewer than 16..24, and so it isn't joined. If your family repeats itself, look for a member that covers little but a repeated phrase and lies within the distance of the one before, and count the two as one. Or, if members are often split at the same place, add an example that has the insertion, so that they're found as one hit.

## Searching with several profiles
`kindred.search_all(profiles, sequence)` returns one list, from left to right. Each item is a `LabeledHit`, with a `hit` and the number of the `profile` that found it, which is its index in the list. The profiles need the same type of symbol, but may differ in length, options and background.

```stet
import local/kindred { Profile }

fn main() {
  forward = ["TTGACAGC-TATAAT", "TTGACATAGTATAAT", "TTGACACG-TATGAT", "TTTACAAT-TATAAT"]
  backward = ["ATTATA-GCTGTCAA", "ATTATACTATGTCAA", "ATCATA-CGTGTCAA", "ATTATA-ATTGTAAA"]
  profiles = [forward, backward].map(rows => {
    Profile.new(rows.map(row => kindred.example_from_text(row)))
  })

  dna = "GCGCCTTGACACCTATAATGGCGGCCGCATCATATTTTGTCAACCG".char_list()
  for found in kindred.search_all(profiles, dna) {
    hit = found.hit
    Console.print("{hit.start}..{hit.end} by profile {found.profile}, {hit.score.to_fixed(2)} bits")
  }
}
```
```text
5..19 by profile 0, 18.34 bits
28..43 by profile 1, 14.44 bits
```

**Give rival profiles one background.** Each hit is scored against its own profile's background, so the closest family may not win. Take a profile of `AATTATATTTAATA` and one of `AATTATGTTTAATC`. An exact copy of the first is listed under the second, because the first knows only two symbols and so earns less for each. To compare profiles fairly, give them all the same `background` sample, with every symbol in it. With `ACGT` as that sample, the first profile wins.

`search_all` takes one `threshold` and one `kind`, which apply to every profile. The default threshold is log2 of (the sequence's size × the number of profiles), so chance gives at most one hit on average, in all. No profiles, or an empty sequence, give no hits.

**Hits never overlap, even if different profiles found them.** All the hits that the kind of search allows, of all the profiles, compete, and the ones that exceed the threshold by the most in total are listed. Each is scored by its own profile. So members that stand side by side each get their own symbols, and a hit can be shorter than the one that its profile finds alone. If the profiles' own hits don't overlap, they're the answer.

Of two members that really share symbols, one does without them, and a stretch that fits two related families, or both strands, is listed once. To see every profile's hits there, search with each alone. A member that's only just above the threshold can still be lost, if a neighbor gains more by taking in its symbols. A lower threshold keeps it.

To get members, join the hits of one profile, as in `kindred.join_hits(found.filter(one => one.profile == 0).map(one => one.hit), distance: 20)`, where `found` is the whole list. `join_hits` can't tell whether hits came from one profile and one sequence, and will join them even if they didn't. Members that you join separately, for different profiles, can overlap.

## How examples are weighed
Near copies share their influence, so that many of them can't drown out a different example. Exact repeats are dropped, and then the examples are weighed. A *crowd* is an example and all those that are near it. An example whose own crowd has n members has a *stake* of 1/n, and a crowd's *pot* is the sum of its members' stakes. Each example weighs its stake's share of the largest pot that it's in. So n examples that are all near each other, and near no others, weigh 1/n each.

An example weighs more than 1/(2nk), if its own crowd has n members, and all that share any crowd with it fit into k groups of copies that are all near each other.

**An example in between can still let variants drown out a different one.** Variants that aren't near each other need a group each, so many of those can drown out a different example, if some example is near both it and them. If that different example matters, leave out the one in between.

## Time and memory
A whole search takes about 3 ns for each pair of a symbol and a position, which is a second for a million symbols and 300 positions. It takes up to three times that where hits are dense. Besides its hits, it needs about 48 bytes for each position, times the square root of the sequence's size. Hits take about 35 to 50 bytes for each of their symbols, and up to 100 if each has only two.

The other kinds need the same memory, besides their hits. `:ends` is as quick as a whole search, and `:anywhere` typically takes 1.2 to 1.5 times as long. Where fragments fill a sequence in which a whole search finds nothing, it took 2.5 to 3 times as long, and 3.4 times with 8 positions and a hit at every second symbol.

Searching with several profiles takes about as long as searching with each in turn where hits are rare, and up to three times as long where they're dense. It can take longer still if thousands of profiles all have hits within the same hundred or so symbols, since those no longer fit in the processor's cache. With 20,000 short DNA profiles and a threshold of 5, where nearly all had chance hits, it took 3 to 4 times as long. That's the price of finding the best total, and a higher threshold leaves fewer profiles with hits in one place. A search with several profiles needs about the memory that one profile with all their positions would, or less, though up to twice that if they have only a position or two each.

Building compares every pair of examples: with 300 columns, 5,000 examples took 1 to 3 s. With 20,000, it took 40 s, or 100 s with an alphabet of a million symbols. Exact repeats add next to nothing.

## What's proved
In short, it's proved that a profile follows the rules above, that a search returns a best choice of hits, scored rightly and never overlapping, and that joining loses no hit. Arithmetic on floats, the default threshold and the rules for ties are [only tested](#whats-only-tested). To run the proofs and the tests, use `stet prove` and `stet test --scripts` in this folder.

The proofs hold for every call that returns. They're made for Int symbols, and most also for the demo's Chars and chores. The rules about scores are proved in the whole units that a search counts in, which are 2^-20 bits each.

### Building

| Subject | What's proved |
|-|-|
| Repeats | Repeating an example, anywhere after the original, gives the very same profile. This is proved for Int symbols. |
| Weights | Each distinct example has just the weight that's described above, with stakes rounded down by less than 1/232,792,560. |
| Crowds | An example that has no near copy weighs 1, and no example and its near copies together weigh more than 1. |
| Drowning out | Copies that are all near each other can't drown out a different example, since it weighs more than the 1/(2nk) that's given above. |
| Partial examples | Each distinct example is partial, and reaches a column, just when the rule above says so. |
| Positions | The positions are exactly the columns whose weighted share of gaps, among the examples that reach them, is below the limit. They're in order, and the shares are compared exactly. |
| Missing data | A column is a position if its only gaps are beyond the ends of partial examples, whatever the options. |
| Odds | `effective_examples` and each position's odds come from those weights and reaches, and the background comes from the known symbols and the sample, by the rules above and in [NOTES.md](NOTES.md). |
| Forgiveness | A new symbol is likelier where the examples varied than where they all agreed, whatever gaps either position has. This is proved of the exact fractions, before they're rounded to floats. |
| Refusals | Examples are only refused for the four reasons above. |

### Searching
These hold in every kind of search, with one profile or several. With several, they're proved for Int and Char symbols, and each hit is judged by the profile with its number.

| Subject | What's proved |
|-|-|
| Steps | A hit's steps assign each symbol of its stretch once, in order, and match or omit each position of its run once, in order. |
| Cuts | A hit's run lies within the profile. It's cut only where its kind of search allows, and the step at a cut is a match. |
| No overlap | Hits aren't empty, lie within the sequence, come in order and never overlap. |
| Scores | A hit's score is above the threshold. It's what its steps earn by the profile's own odds, less 2 bits in an `:ends` or `:anywhere` search, and less a price for each cut. |
| The best total | No other allowed choice of profiles, stretches, runs and alignments exceeds the threshold by more in total. |
| Nothing missed | Whatever could be found above the threshold has a symbol in common with a hit that's listed. So a search only finds nothing if there's nothing to find. |
| A list of one | A list of one profile gives just the hits of that profile's own search, with a threshold or without. |

### Joining

| Subject | What's proved |
|-|-|
| No hit lost | The members' hits, taken in order, are exactly the hits that were given, so each is in just one member. No member is empty. |
| No overlap | The members from one call come in order and never overlap. |
| The rule | A hit is in the same member as the one before it exactly when the three conditions above hold. |
| Totals | A member's stretch, covered positions and score are as described above. |

### Finishing

| Subject | What's proved |
|-|-|
| No endless loop | Building, searching and joining always come to an end. |
| Building | In the package's own code, no index, lookup or sum can fail, leaving aside counts that go up by one. That doesn't cover the insides of `big` and std, which it calls. |
| Searching | Given a valid threshold, a search can only panic at its check on the hits' total score, which is listed below. It isn't proved that this check lets every smaller total through. |
| Joining | Joining doesn't panic, if the distance isn't negative and the hits are in order and apart. |

`stet add` still counts some 110 unproved guards, since it doesn't use the claims that prove them. This project's `stet prove` does, and your own release needn't repeat that.

## What's checked as it runs
A call panics if one of these doesn't hold. Running out of memory isn't covered either.
- The options are in range, and so are the arguments of `symbol_odds`, `alignment_text` and `chance_threshold`. A threshold isn't negative or NaN.
- `join_hits` gets a distance that isn't negative, and hits that are in order and don't overlap.
- There are at most 232,792,560 different examples, with fewer than 2^32 different symbols, and a profile has at most 2^27 positions.
- A search's hits, of all its profiles together, exceed the threshold by at most 2^41 bits in total.
- Each ratio of weights is a finite float.

## What's only tested
- **Floats.** The proofs take the arithmetic on floats as it comes. Tests show that the odds match cases worked by hand, add up to 1, and favor a new symbol where the examples varied once they're rounded too. They also cover `symbol_odds`, which reads them.
- **Units.** Odds, thresholds and the price of a cut are turned into the right number of units. The tests compare scores with plain logarithms, and the hits with those of two plain searches, one of them also with several profiles, on families of up to 20 columns and with any options and kind of search.
- **Thresholds.** The default threshold is log2 of the sequence's size, or of its product with the number of profiles. `chance_threshold` is right for any size and number of hits, and chance hits are as rare as stated, in every kind of search.
- **Ties.** Tied alignments and hits are settled as [NOTES.md](NOTES.md) says, within a profile and between profiles. So it's also only tested that the profiles' own hits are the answer if they don't overlap.
- **Order.** The order of the examples doesn't change the profile.
- **Text.** `example_from_text` and `alignment_text` read and write what they should, and each refusal has the right words.
- **Size and speed.** test/large.stet shows that large sizes finish, that repeats take little time, and that up to 10,000 profiles take at most three times as long together as in turn, plus a second. It prints each kind of search's time, but doesn't compare them.
- **Use from another project.** test/user.sh shows that a project can add the package and be released.
