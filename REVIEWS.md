# Reviews

## 2027-01-08, after searching with several profiles (8be94a3)
**No bug found.** Each case under "For the owner" follows a rule that README.md or NOTES.md gives, but could hurt a user.

### What I tried
- 1,500 random cases against a model that I wrote in Python from README.md and NOTES.md, with one to four profiles, every option and kind of search, and symbols outside ASCII. The positions, the sum of the weights and the best totals all agreed, alone and together. In 102 cases, profiles competed for symbols.
- README.md's three examples, from another project. They print what it says.
- Empty and all-gap examples, no profiles, and thresholds of -0, 1e308 and infinity. A threshold of -1 or NaN panics, as its type says.
- Families shaped like trees, chains and stars: 5,000 examples of 300 columns took at most 2.3 s, and 20,000 of 40 columns at most 6.3 s. A profile of 30,000 positions searched 70,000 symbols in about 20 s.
- From 24 to 20,000 profiles, with up to a million symbols or 3.4 million competing hits. Together took 0.9 to 1.15 times as long as in turn.
- Planted members of four families, side by side and apart, and each gap that README.md or NOTES.md names in the results. I didn't measure memory.

### For the owner, worst first
1. **`search_all` loses members that only stand side by side.** With the ticket's Long and Short and a threshold of 5, `ABCDEFGHIJKLMNOQRSTUVWZ` gives only Long, at 0..16. The exact copy of Short at 15..23 is gone, because Long lacks its P and takes the Q as a change. With 300 planted members back to back, as in a log of routines, the profiles found all 300 alone. Together they found 252 to 270 in a whole search, and 237 to 265 anywhere. When every other member lacked its last three symbols, a whole search found 150 to 156. With 10 unrelated symbols between members, it lost none. NOTES.md's open question names only genes that really overlap. Should a hit be trimmed, or may different profiles' hits overlap?
2. **`search_all` can label an exact member with the wrong profile.** Profile 0 has the one example `AATTATATTTAATA`, and profile 1 has `AATTATGTTTAATC`, with the default options. In `GGCCAATTATATTTAATAGGCC`, at a threshold of 5, profile 0's exact copy is listed as profile 1, which differs in two places. The scores are 7.19 and 12.86, since each is against its own background, and profile 0 knows just two symbols. With `ACGT` as both backgrounds, it's profile 0. Should rivals be compared against one background?
3. **One example in between can still let a crowd drown out a different one.** Take a theme of 300 symbols, 200 variants with 36 random changes each, and an example X whose first 66 symbols differ. X has half of the family's weight. Add the theme with just X's first 15 symbols, and X has under 1%. The variants are near the new example but not near each other, so rule 3's "count as one" doesn't apply, though its opening words suggest it. Likewise, adding the theme to the 200 variants alone takes `effective_examples` from 183 to 1.
4. **Joining all of `search_all`'s hits mixes families, with no warning.** With the profiles `ABCDEFGHIJKLMNOP` and `abcdefghijklmnop`, search `ABCDEFGH`, 20 of `x` and `ijklmnop` anywhere, at a threshold of 5. Joining both hits at a distance of 20 gives one member that covers all 16 positions. Joining each profile's hits, as README.md says to, is right, but then members of different profiles can overlap: `ABCDEFGHxxxxxxQRSTUVWZxxxxxxIJKLMNOP` gives Long 0..36 and Short 14..22.
5. **Without a background, chance hits can pass the default's one on average.** Two DNA profiles, one rich in A and T, averaged 6.35 hits in 100,000 random symbols that were 80% A and T. With a sample as the background they had none.
6. **With an uneven background, a change can cost more where the examples varied.** Take the examples `ABCDEFGH` and `AKLMEFGH`, and a background of 1,000 of `A` and one `Z`. A `Z` costs 1.6 bits at the first position, where they agree, and 9.0 at the second, where they vary.
7. **`alignment_text` shows a symbol `-` like an omission.** With the profile `ABCDEFGH` and no separator, both `ABC-EFGH` and `ABCEFGH` are shown as `ABC-EFGH`.

## 2027-01-08, a second look, where the first didn't (4a7c564)
**No bug found.** As above, each case under "For the owner" follows the written rules.

### What I tried
- Ties and steps: 3,832 tiny cases against a Python model that lists every alignment by the profile's own odds, and applies NOTES.md's rules for ties. They had one to three profiles and every kind of search, and 654 had tied best answers. Every label, stretch, run, step and score agreed. Shuffling or repeating the examples, and adding a column of gaps, changed no hit.
- In 1,022 of those, a threshold of exactly the best score found nothing, and the next float below it found a hit.
- Other symbols: Bool, u8, Char, extreme Ints, optionals, Text, tuples, lists, records, and plain and recursive variants. In 1,000 cases each, they gave the same odds and hits as small Ints. Long Texts that differ only in the middle, and Ints that differ only in their high bits, weren't slow. `alignment_text` kept control characters, an empty symbol and one of 100,000 bytes.
- Memory is as README.md says: 150 MB for 10,000 positions and 100,000 symbols in every kind, and 25 to 38 bytes for each symbol of a hit, with up to 10 million.
- With just enough fragments that every row is worked out twice, `:anywhere` took at most 2.8 times as long as `:whole`, in a build and in a release. With fragments back to back it took 3.2 times, which is a little over README.md's figure, but the bound in NOTES.md leaves out the hits.
- Families of many small clusters at the edge of nearness are the slowest that I found to build. With 20,000 examples of 300 columns and a million symbols, one took 95 s at a `near_identical` of 38, and 5 s at 80. README.md allows 100 s. With 5,000 examples it took 4.7 s, where README.md has 1 to 3.
- Chance hits, for 200 lists of short profiles in 1,000 sequences for each kind: the worst average was 0.41.
- Joining 600 DNA members of 300 positions, each with 100 symbols inserted or omitted: 599 were counted once, and one twice.

### For the owner, worst first
1. **One partial example can shrink the whole profile to its own length, with no warning.** `ABCDEFGHIJKLMNOP`, `AzCDEFGHIJKLMNOP` and `ABCDEFGHIJKLMNzP` give 16 positions. Add `-----FGHIJ------`, which agrees with them all, and there are 5. The member `ABCDEzzzzzKLMNOP` scored 26.84, and now isn't found. The complete examples are near and weigh 1 together, and so does the fragment, so its gaps are exactly the default 50%. With 100 DNA variants of 300 columns, one fragment of 12 left 12 positions, and a sequence with 100 members went from 100 hits to 59. An all-gap example has the three refused with `no_positions`. A `gap_limit` of 51 mends it for one fragment, but not for two. Should gaps at an example's ends count as missing data?
2. **Joining never joins the hits of a `:whole` or `:ends` search, and README.md doesn't say so.** With the profile `ABCDEFGHIJKLMNOP`, search `ABCDEFGH`, 20 of `x` and `IJKLMNOP` with the defaults, and join at a distance of 100. That one member is counted as two, 0..16 and 20..36, and each is said to cover all 16 positions. In those kinds, every hit but the first has a run that starts at 0. Should README.md say that joining needs `:anywhere`?
3. **A repeated phrase can have a member counted twice.** The profile is `ABCDEFGHIJKLMNOPABCDEFGHQRSTUVWZ`, like a tune in the form ABAC. Search `ABCDEFGHIJKLMNOP`, 30 of `x` and `ABCDEFGH` anywhere, at a threshold of 5. The last piece fits the runs 0..8 and 16..24 alike, and gets 0..8, which has one cut fewer. So it isn't joined, even at a distance of 100.
4. **In a long sequence, the default threshold can be more than a short profile can ever score.** The profile `QRSTUVWZ` finds its own example before 100,000 of `x`, but finds nothing before 120,000. A user can't tell that from a sequence with no members, and `search_all` raises the threshold further. Should README.md warn of it, or a profile tell its best score?
