# Notes

## Open questions
- **Is it acceptable that a search with many thousands of profiles can pass three times as long as searching in turn?** It does when thousands of them have hits in the same place, as at a very low threshold, since those have to be read side by side. README.md has the figures. Keeping the best total outranks the time.

## Rules that must always hold
1. A column is a position exactly when its weighted share of gaps is below the limit. A partial example that doesn't reach the column weighs nothing in that share, among the gaps or in the total.
2. Repeating an example exactly doesn't change the profile.
3. Near-identical examples share their influence, so a crowd of near copies can't drown out a different example: an example and all its near copies together weigh no more than one example that has none, and however many examples are all near each other, they count as one against any other.
4. A hit assigns each symbol of its stretch and each position of its run once, in order. It's cut only where its kind of search allows, and the step at a cut is a match.
5. Hits never overlap, in any kind of search, even if different profiles found them.
6. A hit's score is what its alignment earns by its own profile's odds, less its prices, and no other allowed choice of hits does better. With several profiles, every hit that the kind of search allows, of any of them, competes.
7. A new symbol costs less at a position where the examples varied than at one where they all agreed.
8. Every hit that's joined is in exactly one member, and members never overlap.
9. With several profiles, a hit that one finds alone is only left out if it overlaps a hit that's listed. If none of their own hits overlap, those are the answer.
10. A list of one profile gives just the hits of that profile's own search.

## Other rules
- The less likely a new symbol is to be the one that matches a position, the more it costs (rule 7). That isn't always what a hit loses by it, since the symbol that it replaces earns more if it's rare in the background.
- Gaps aren't variation (rule 7). They make an omission cheaper, and a column whose symbols are all alike still agrees.
- Symbols before the first position or after the last aren't insertions. They only count toward nearness and the known symbols.
- A gap at either end of an example is an omission like any other, unless the example is partial. An example may be all gaps, and if it's partial it still adds its weight to the family's.
- A position's symbols are mixed with imaginary examples drawn from the background: one if the examples agree there, and n if they split evenly n ways. The real symbols count for the whole family's weight, however many examples have a gap there.
- The odds of matching, inserting and omitting are mixed with one imaginary example, in which gaps are rare but tend to go on.
- The background counts each known symbol once more than the sample has it.
- An inserted symbol is as likely as it is in the background, so only an insertion's place and length affect the score.
- A symbol that's in neither the examples nor the background can be searched, and scores like any symbol that no example has at that position.
- Hits may touch. A stretch that scores exactly the threshold isn't a hit.
- Two good hits can displace a better one that overlaps both, since the best total wins.
- Between alignments that tie, reading from the right, a match wins over an insertion, an insertion over an omission, and any of them over a cut beginning. Between overlapping hits that tie, the one that ends first wins, and if they end at the same symbol, the one whose run ends first, and then the one whose profile comes first in the list.
- Each step's score is rounded down, and each price up, by less than 2^-19 bits.
- An ends or anywhere search takes at most three times a whole search's time and memory, apart from what its hits take.
- A search with several profiles takes at most three times as long as searching with each in turn, and at most about the memory that one profile with all their positions would need. Its default threshold is log2 of the product of the sequence's size and the number of profiles, and a profile that's listed twice counts twice.
- `example_from_text` takes each Char as a column, and tells upper case from lower.
- `alignment_text` doesn't escape symbols, so a symbol that's shown as "-" looks like an omission. A hit's `steps` tell them apart.
