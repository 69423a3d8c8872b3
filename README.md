# kindred
A Stet package that learns a family of sequences from aligned examples, such as variants of a tune, a gene or a work routine, and finds new members in longer sequences. It builds a profile hidden Markov model, which forgives changes at the positions where the examples varied.

Add it to your project with `stet add PATH/TO/THIS/FOLDER local/kindred`.

```stet
import local/kindred { Profile }

fn main() {
  rows = ["TTGACAGC-TATAAT", "TTGACATAGTATAAT", "TTGACACG-TATGAT", "TTTACAAT-TATAAT"]
  profile = Profile.new(rows.map(row => kindred.example_from_text(row)))

  dna = "GCGCCTTGACACCTATAATGGCGGCCGCTTGACAAAATATGATCCG".char_list()
  for hit in profile.search(dna) {
    Console.print("{hit.start}..{hit.end} {hit.score.to_fixed(1)} {hit.alignment_text(dna, "")}")
  }
}
```
```text
5..19 18.3 TTGACACCTATAAT
28..43 14.4 TTGACAAA[A]TATGAT
```

A symbol can be of any type that can be a Map's key and owns its data: a Char, an Int, a Text or a variant of your own. An example is a `List<S?>`, with `none` for each gap. [demo/main.stet](demo/main.stet) also has a tune and a routine. Build it with `stet build demo/main.stet -o tmp/demo`, and run `tmp/demo`.

## Building a profile
`Profile.new(examples)` takes three options.

| Option | Default | Meaning |
|-|-|-|
| `gap_limit` | 50 | A column becomes a position if its weighted share of gaps is below this percentage. The symbols in other columns are insertions. |
| `near_identical` | 80 | Two examples are near if they agree in at least this percentage of the columns where either has a symbol. Near examples share their weight, as described below. |
| `background` | `[]` | A sample of the material that you'll search. Without one, the examples' symbols are taken to be equally common. Give one if some symbols are much commoner than others, or the examples lack many. |

Exact repeats are dropped, and then the examples are weighed. A crowd is an example and all those that are near it. An example whose own crowd has n members has a stake of 1/n, and a crowd's pot is the sum of its members' stakes. Each example weighs its stake's share of the largest pot that it's in. So n examples that are all near each other, and near no others, weigh 1/n each.

It fails with a `Problem` if there are no examples, their lengths differ, no column is below the limit, or only one symbol is known.

To inspect the model, read `profile.positions[i].column`, `profile.symbol_odds(i, symbol)`, and `profile.positions[i].moves`, which has the odds of matching position i, of inserting a symbol before it, and of omitting it. `profile.effective_examples` is the sum of the weights.

## Searching
`profile.search(sequence)` returns hits from left to right. Each has:
- `start` and `end`, for the stretch `sequence[start..end]`.
- `score`, in bits. At 10, the profile is 2^10 times as likely to produce this alignment as the background is to produce the stretch.
- `steps`, the alignment. Each is `:matched(position, at)`, `:inserted(at)` or `:omitted(position)`, where `at` is an index into the sequence.

A hit has to score above a threshold, which you can set in bits, as in `search(sequence, threshold: 12.0)`. It can't be negative. The default is log2 of the sequence's size, at which random background symbols give at most one hit on average. For at most one in 100 searches, pass `kindred.chance_threshold(sequence.size, 0.01)`.

A search takes about 3 ns for each pair of a symbol and a position, so a second for a million symbols and 300 positions, and up to three times that where hits are dense. Besides its hits, it needs about 48 bytes for each position, times the square root of the sequence's size. Building compares every pair of examples: with 300 columns, 5,000 examples took 1 to 3 s. 20,000 took 40 s, or 100 s with an alphabet of a million symbols. Exact repeats add next to nothing.

## What's proved
These hold for every call that returns. They're proved for Int symbols and for the demo's.

**Building**
- Each distinct example has just the weight that's described above, with stakes rounded down to whole 232,792,560ths. So one that has no near copy weighs 1, and no example and its near copies together weigh more than 1.
- However many near copies there are, they can't drown out another example. If an example's own crowd has n members, and those who are in any crowd with it fall into k groups whose members are all near each other, it weighs more than 1/(2nk).
- The positions are exactly the columns whose weighted share of gaps is below the limit, in order. The shares are compared exactly.
- `effective_examples`, and each position's odds of symbols and moves, come from those weights by the rules in NOTES.md. The background comes from the known symbols and the sample.
- A column with several symbols gives a new symbol a larger share than a column with just one, whatever gaps either has. That's proved of the exact fractions, before they're rounded to floats.
- Examples are only refused for the four reasons above.
- Repeating an example, anywhere after the original, gives the very same profile (proved for Int symbols).

**Searching**
- A hit's steps assign each symbol of its stretch once, in order, and match or omit each position once, in order.
- Hits aren't empty, lie within the sequence, come in order and never overlap.
- A hit's score is the sum of its steps' scores, and that sum is above the threshold. The steps are scored from the profile's own odds, in whole units of 2^-20 bits.
- No other choice of stretches and alignments exceeds the threshold by more in total, in those units. So a search only finds nothing if no stretch scores above the threshold.

**Finishing**
- Building and searching always come to an end.
- A search doesn't panic, unless it passes the limit on its total below.
- In the package's own code for building, no index, lookup or sum can fail, leaving aside counts that go up by one. That doesn't cover the insides of `big` and std, which it calls.

`stet add` still counts some 70 unproved guards, since it doesn't use the claims that prove them. This project's `stet prove` does, and your own release needn't repeat that.

## What's checked as it runs
These panic if they don't hold. Running out of memory isn't covered either.
- The options are in range, and so are the arguments of `symbol_odds`, `alignment_text` and `chance_threshold`.
- There are at most 232,792,560 different examples, with fewer than 2^32 different symbols, and a profile has at most 2^27 positions.
- One search's hits exceed the threshold by at most 2^41 bits in total.
- Each ratio of weights is a finite float.

## What's only tested
- The proofs take the arithmetic on floats as it comes. Tests show that the odds match cases worked by hand, add up to 1, and favor a new symbol where the examples varied once they're rounded too. They also cover `symbol_odds`, which reads them.
- Turning odds and thresholds into units. The tests compare scores with plain logarithms, and the hits with those of two plain searches, on families of up to 20 columns and with any options.
- The default threshold is log2 of the sequence's size, `chance_threshold` is right for any size and number of hits, and chance hits are as rare as stated.
- Which of two tied alignments or hits wins.
- The order of the examples doesn't change the profile.
- `example_from_text` and `alignment_text` read and write what they should.
- Large sizes finish and repeats take little time (test/large.stet), and another project can add the package and be released (test/user.sh).
