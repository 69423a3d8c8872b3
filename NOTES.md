# Notes

## Rules that must always hold
1. A column is a position exactly when its weighted share of gaps is below the limit. A partial example that doesn't reach the column weighs nothing in that share, among the gaps or in the total.
2. Repeating an example exactly doesn't change the profile.
3. Near-identical examples share their influence, so a crowd of near copies can't drown out a different example: an example and all its near copies together weigh no more than one example that has none, and however many examples are all near each other, they count as one against any other.
4. A hit assigns each symbol of its stretch and each position of its run once, in order. It's cut only where its kind of search allows, and the step at a cut is a match.
5. Hits may touch but never overlap, in any kind of search, even if different profiles found them.
6. A hit's score is what its alignment earns by its own profile's odds, less its prices. Every hit that the kind of search allows competes, whichever profile it's of, and no other choice of them exceeds the threshold by more in total. So two good hits can displace a better one that overlaps both.
7. A new symbol costs less at a position where the examples varied than at one where they all agreed. Its cost is how unlikely it is to be the one that matches the position. Gaps aren't variation: they make an omission cheaper, and a column whose symbols are all alike still agrees.
8. Every hit that's joined is in exactly one member, and the members from one call never overlap.
9. With several profiles, a hit that one finds alone is only left out if it overlaps a hit that's listed. If none of their own hits overlap, those are the answer, so a list of one profile gives just the hits of its own search.

## Other rules
**Building**
- `example_from_text` takes each Char as a column, and tells upper case from lower.
- An example may be all gaps, and if it's partial it still adds its weight to the family's.
- Symbols before the first position or after the last aren't insertions. They only count toward nearness and the known symbols.
- A position's symbols are mixed with imaginary examples drawn from the background: one if the examples agree there, and n if they split evenly n ways. The real symbols count for the whole family's weight, however many examples have a gap there.
- The odds of matching, inserting and omitting are mixed with one imaginary example, in which gaps are rare but tend to go on.
- The background counts each known symbol once more than the sample has it.

**Searching**
- An inserted symbol is as likely as it is in the background, so only an insertion's place and length affect the score.
- A symbol that's in neither the examples nor the background can be searched, and scores like any symbol that no example has at that position.
- Each step's score is rounded down, and each price up, by less than 2^-19 bits.
- Between alignments that tie, reading from the right, a match wins over an insertion, an insertion over an omission, and any of them over a cut beginning. Between overlapping hits that tie, the one that ends first wins, and if they end at the same symbol, the one whose run ends first, and then the one whose profile comes first in the list.
- A profile that's listed twice counts twice toward the default threshold.
- An ends or anywhere search takes at most three times a whole search's time and memory, apart from what its hits take.
- `alignment_text` doesn't escape symbols, so a symbol that's shown as "-" looks like an omission. A hit's `steps` tell them apart.
