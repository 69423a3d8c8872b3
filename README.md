# kindred
A Stet package that learns a family of sequences from aligned examples, such as variants of a tune, a gene or a work routine, and finds new members in longer sequences. It builds a profile hidden Markov model, which forgives changes at the positions where the examples varied.

Add it to your project with `stet add PATH/TO/THIS/FOLDER local/kindred`.

```stet
import local/kindred { Profile }

fn main() {
  rows = ["TTGACAGC-TATAAT", "TTGACATAGTATAAT", "TTGACACG-TATGAT", "TTTACAAT-TATAAT"]
  profile = Profile.new(rows.map(row => kindred.example_from_text(row)))

  dna = "GCGCCTTGACACCTATAATGGCGGCCGCTTGACAAAATATGATCCG".char_list()
  for hit in profile.search(dna) {
    Console.print("{hit.start}..{hit.end} {hit.score.to_fixed(1)} {hit.alignment_text(dna, "")}")
  }
}
```
```text
5..19 18.3 TTGACACCTATAAT
28..43 14.4 TTGACAAA[A]TATGAT
```

A symbol can be of any type that can be a Map's key and owns its data: a Char, an Int, a Text or a variant of your own. An example is a `List<S?>`, with `none` for each gap. [demo/main.stet](demo/main.stet) also has a tune and a routine. Build it with `stet build demo/main.stet -o tmp/demo`, and run `tmp/demo`.

## Building a profile
`Profile.new(examples)` takes three options.

| Option | Default | Meaning |
|-|-|-|
| `gap_limit` | 50 | A column becomes a position if its weighted share of gaps is below this percentage. The symbols in other columns are insertions. |
| `near_identical` | 80 | Two examples are near if they agree in at least this percentage of the columns where either has a symbol. Exact repeats are dropped, and then each example weighs 1/n, where n is the size of the largest crowd that it's in. A crowd is an example and all those that are near it. |
| `background` | `[]` | A sample of the material that you'll search. Without one, the examples' symbols are taken to be equally common. Give one if some symbols are much commoner than others, or the examples lack many. |

It fails with a `Problem` if there are no examples, their lengths differ, no column is below the limit, or only one symbol is known.

To inspect the model, read `profile.positions[i].column`, `profile.symbol_odds(i, symbol)`, and `profile.positions[i].moves`, which has the odds of matching position i, of inserting a symbol before it, and of omitting it. `profile.effective_examples` is the sum of the weights.

## Searching
`profile.search(sequence)` returns hits from left to right. Each has:
- `start` and `end`, for the stretch `sequence[start..end]`.
- `score`, in bits. At 10, the profile is 2^10 times as likely to produce this alignment as the background is to produce the stretch.
- `steps`, the alignment. Each is `:matched(position, at)`, `:inserted(at)` or `:omitted(position)`, where `at` is an index into the sequence.

A hit has to score above a threshold, which you can set in bits, as in `search(sequence, threshold: 12.0)`. It can't be negative. The default is log2 of the sequence's size, at which random background symbols give at most one hit on average. For at most one in 100 searches, pass `kindred.chance_threshold(sequence.size, 0.01)`.

A search takes about 3 ns for each pair of a symbol and a position, so a second for a million symbols and 300 positions, and up to three times that where hits are dense. Building compares every pair of examples: with 300 columns, 5,000 examples took 1.5 s and 20,000 took 44 s.

## What's proved
These hold for every call that returns. They're checked for Int symbols and for the demo's.
- Each distinct example weighs exactly 1/n, as described above.
- The positions are exactly the columns whose weighted share of gaps is below the limit, in order. Nothing is rounded.
- Examples are only refused for the four reasons above.
- Repeating an example, anywhere after the original, gives the very same profile (checked for Int symbols).
- A hit's steps assign each symbol of its stretch once, in order, and match or omit each position once, in order.
- Hits lie within the sequence, come in order and never overlap.

That no hit is empty is checked on every call, as are the options' ranges.

## What's only tested
- The odds: they match cases worked by hand, and add up to 1.
- The order of the examples doesn't change the profile.
- A hit scores what its steps earn and is above the threshold, and no other choice of hits does better. The tests compare the search with one that tries every alignment. The proofs alone would allow a search that finds nothing.
- A change costs less where the examples varied, and chance hits are as rare as stated.
- Calls finish without a panic, including at large sizes (test/large.stet).
