# Reviews

## 2027-01-08, after searching with several profiles (8be94a3)
**No bug found.** Each case under "For the owner" follows a rule that README.md or NOTES.md gives, but could hurt a user.

### What I tried
- 1,500 random cases against a model that I wrote in Python from README.md and NOTES.md, with one to four profiles, every option and kind of search, and symbols outside ASCII. The positions, the sum of the weights and the best totals all agreed, alone and together. In 102 cases, profiles competed for symbols.
- README.md's three examples, from another project. They print what it says.
- Empty and all-gap examples, no profiles, and thresholds of -0, 1e308 and infinity. A threshold of -1 or NaN panics, as its type says.
- Families shaped like trees, chains and stars: 5,000 examples of 300 columns took at most 2.3 s, and 20,000 of 40 columns at most 6.3 s. A profile of 30,000 positions searched 70,000 symbols in about 20 s.
- From 24 to 20,000 profiles, with up to a million symbols or 3.4 million competing hits. Together took 0.9 to 1.15 times as long as in turn.
- Planted members of four families, side by side and apart, and each gap that README.md or NOTES.md names in the results. I didn't measure memory.

### For the owner, worst first
1. **`search_all` loses members that only stand side by side.** With the ticket's Long and Short and a threshold of 5, `ABCDEFGHIJKLMNOQRSTUVWZ` gives only Long, at 0..16. The exact copy of Short at 15..23 is gone, because Long lacks its P and takes the Q as a change. With 300 planted members back to back, as in a log of routines, the profiles found all 300 alone. Together they found 252 to 270 in a whole search, and 237 to 265 anywhere. When every other member lacked its last three symbols, a whole search found 150 to 156. With 10 unrelated symbols between members, it lost none. NOTES.md's open question names only genes that really overlap. Should a hit be trimmed, or may different profiles' hits overlap?
2. **`search_all` can label an exact member with the wrong profile.** Profile 0 has the one example `AATTATATTTAATA`, and profile 1 has `AATTATGTTTAATC`, with the default options. In `GGCCAATTATATTTAATAGGCC`, at a threshold of 5, profile 0's exact copy is listed as profile 1, which differs in two places. The scores are 7.19 and 12.86, since each is against its own background, and profile 0 knows just two symbols. With `ACGT` as both backgrounds, it's profile 0. Should rivals be compared against one background?
3. **One example in between can still let a crowd drown out a different one.** Take a theme of 300 symbols, 200 variants with 36 random changes each, and an example X whose first 66 symbols differ. X has half of the family's weight. Add the theme with just X's first 15 symbols, and X has under 1%. The variants are near the new example but not near each other, so rule 3's "count as one" doesn't apply, though its opening words suggest it. Likewise, adding the theme to the 200 variants alone takes `effective_examples` from 183 to 1.
4. **Joining all of `search_all`'s hits mixes families, with no warning.** With the profiles `ABCDEFGHIJKLMNOP` and `abcdefghijklmnop`, search `ABCDEFGH`, 20 of `x` and `ijklmnop` anywhere, at a threshold of 5. Joining both hits at a distance of 20 gives one member that covers all 16 positions. Joining each profile's hits, as README.md says to, is right, but then members of different profiles can overlap: `ABCDEFGHxxxxxxQRSTUVWZxxxxxxIJKLMNOP` gives Long 0..36 and Short 14..22.
5. **Without a background, chance hits can pass the default's one on average.** Two DNA profiles, one rich in A and T, averaged 6.35 hits in 100,000 random symbols that were 80% A and T. With a sample as the background they had none.
6. **With an uneven background, a change can cost more where the examples varied.** Take the examples `ABCDEFGH` and `AKLMEFGH`, and a background of 1,000 of `A` and one `Z`. A `Z` costs 1.6 bits at the first position, where they agree, and 9.0 at the second, where they vary.
7. **`alignment_text` shows a symbol `-` like an omission.** With the profile `ABCDEFGH` and no separator, both `ABC-EFGH` and `ABCEFGH` are shown as `ABC-EFGH`.
