# Notes

## Open questions
SPEC.md leaves these open. Each has the answer that the package gives today.
- **What is "the limit" on gaps?** It's an option, 50% by default. A column that's exactly at the limit isn't a position.
- **What is "near-identical"?** Two examples that agree in at least 80% of the columns where either has a symbol. That's an option too.
- **Who shares influence with whom (rule 3)?** An example and all those that are near it, even if they aren't near each other. Within such a crowd, an example with fewer near copies of its own gets a larger share. So an original weighs less than each of its copies, if they aren't near each other.
- **May a hit cover only part of the profile?** No. A fragment is aligned with the whole profile, and pays for each position that it omits.
- **Which of two overlapping stretches wins?** The search returns the set of hits whose scores exceed the threshold by the most in total. So two good hits can displace a better one that overlaps both.
- **What does a new symbol "cost" (rule 7)?** The less likely it is to be the symbol that matches a position, the more it costs. That isn't always what a hit loses by it, since the symbol that it replaces earns more if it's rare in the background. So with an uneven `background`, changing a rare symbol where the examples varied can lose more than changing a common one where they agreed.
- **Are gaps variation (rule 7)?** No. They make an omission cheaper, and a column whose symbols are all alike still agrees.

## Rules that must always hold
1. A column is a position exactly when its weighted share of gaps is below the limit.
2. Repeating an example exactly doesn't change the profile.
3. Near-identical examples share their influence, so a crowd of near copies can't drown out a different example: an example and all its near copies together weigh no more than one example that has none, and however many examples are all near each other, they count as one against any other.
4. Every symbol in a hit is assigned once, in order, and so is every position of the profile.
5. Hits never overlap.
6. A hit's score is what its alignment earns by the profile's odds, and no other choice of hits does better.
7. A new symbol costs less at a position where the examples varied than at one where they all agreed.

## Other rules
- Symbols before the first position or after the last aren't insertions. They only count toward nearness and the known symbols.
- A gap at either end of an example is an omission like any other, and an example may be all gaps.
- A position's symbols are mixed with imaginary examples drawn from the background: one if the examples agree there, and n if they split evenly n ways. The real symbols count for the whole family's weight, however many examples have a gap there.
- The odds of matching, inserting and omitting are mixed with one imaginary example, in which gaps are rare but tend to go on.
- The background counts each known symbol once more than the sample has it.
- An inserted symbol is as likely as it is in the background, so only an insertion's place and length affect the score.
- A symbol that's in neither the examples nor the background can be searched, and scores like any symbol that no example has at that position.
- Hits may touch. A stretch that scores exactly the threshold isn't a hit.
- Between alignments that tie, reading from the right, a match wins over an insertion, and an insertion over an omission. Between overlapping hits that tie, the one that ends first wins.
- Each step's score is rounded down, by less than 2^-19 bits.
- `example_from_text` takes each Char as a column, and tells upper case from lower.
- `alignment_text` doesn't escape symbols, so a symbol that's shown as "-" looks like an omission. A hit's `steps` tell them apart.
