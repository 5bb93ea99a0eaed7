# Reviews

## 2027-01-08, after groups were added
**No bug found.** Everything was tried from a separate project that imports the package. Capitalized words are rules, and groups are in square brackets.

### What was tried
- 12,000 random grammars with levels, pairs and groups that are alike, nearly alike or arbitrary. A model written from README.md alone could afford 10,500 of them. It agreed on every all-clear and example, and on when an example can be written with the firsts.
- The same 12,000 at tight budgets, changing one thing at a time. Reordering rules, groups or a group's rest never changed how far a search got. Dead rules, an empty group and empty declarations changed no outcome, and twice the budget never got less far.
- README.md's three programs, `stet add` and `stet prove deps`. Each kind of faulty group, faults in two arguments at once, tokens with quotes and accents, and limits of 0 and 2^56.
- Examples of 2.4 million tokens, 170 levels, a group of 300,000 long tokens, and 490,000 alternatives that mix grouped tokens. None took over 10 seconds or 1 GB on ten million steps. The slowest were those with many lengths to combine, such as `S = A B; A = a A | ; B = b B |`. That took 4 to 7 seconds, where README.md says about three.

### Known gaps, for the owner to decide
README.md or NOTES.md allows each of these, and none gives a wrong answer. The budget is one million unless given.

1. **A natural group can save little or nothing, and the caller isn't told.** This is the open question in NOTES.md.
   - `S = Hex | S Hex; Hex = Digit | a | … | f; Digit = 0 | … | 9` with [0 … 9 a … f] finishes 7 tokens, though `0` can go wherever `a` can. With [0 … 9] and [a … f] it finishes 18.
   - `S = S Op n | n; Op = Lt | Gt | Le | Ge`, where each of those four rules is one token, finishes 20 tokens whether or not they're grouped.
2. **A group can lose an answer that the same budget gives without it.** `S = x | x | w0 w0 | w1 w2 | w2 w3 | … | w998 w999 | w999` with [w0 … w999] finishes no length. With no group, it reports `x`. On the random grammars, groups got less far in 15 of 12,000 searches, all on budgets of at most about 4,000.
3. **An all-clear doesn't say that each input still has a tree.** `S = S < S | n` with a level of `:neither` is cleared up to 9, and `n < n < n` has no standing tree. That's what `:neither` is for, but a table that rules out too much by mistake gets the same all-clear.
4. **A budget that's meant as "no limit" can use up memory.** `S = a S |` took 2.4 GB on 50 million steps, and it grows in proportion.

Two other named gaps are unlikely to hurt anyone. A grammar that was crafted so that 256 strings share a fingerprint used up ten million steps in under a second, with no false report. Showing a hand-built `Example` with a span that's out of range panics.
