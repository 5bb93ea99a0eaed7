# Reviews

## 2027-01-08, after groups were added
**No bug found.** Everything was tried from a separate project that imports the package. Capitalized words are rules, and groups are in square brackets.

### What was tried
- 12,000 random grammars with levels, pairs and groups that are alike, nearly alike or arbitrary. A model written from README.md alone could afford 10,500 of them. It agreed on every all-clear and example, and on when an example can be written with the firsts.
- The same 12,000 at tight budgets, changing one thing at a time. Reordering rules, groups or a group's rest never changed how far a search got. Dead rules, an empty group and empty declarations changed no outcome, and twice the budget never got less far.
- README.md's three programs, `stet add` and `stet prove deps`. Each kind of faulty group, faults in two arguments at once, tokens with quotes and accents, and limits of 0 and 2^56.
- Examples of 2.4 million tokens, 170 levels, a group of 300,000 long tokens, and 490,000 alternatives that mix grouped tokens. None took over 10 seconds or 1 GB on ten million steps. The slowest were those with many lengths to combine, such as `S = A B; A = a A | ; B = b B |`. That took 4 to 7 seconds, where README.md says about three.

### Known gaps, for the owner to decide
README.md or NOTES.md allows each of these, and none gives a wrong answer. The budget is one million unless given.

1. **A natural group can save little or nothing, and the caller isn't told.** This is the open question in NOTES.md.
   - `S = Hex | S Hex; Hex = Digit | a | … | f; Digit = 0 | … | 9` with [0 … 9 a … f] finishes 7 tokens, though `0` can go wherever `a` can. With [0 … 9] and [a … f] it finishes 18.
   - `S = S Op n | n; Op = Lt | Gt | Le | Ge`, where each of those four rules is one token, finishes 20 tokens whether or not they're grouped.
2. **A group can lose an answer that the same budget gives without it.** `S = x | x | w0 w0 | w1 w2 | w2 w3 | … | w998 w999 | w999` with [w0 … w999] finishes no length. With no group, it reports `x`. On the random grammars, groups got less far in 15 of 12,000 searches, all on budgets of at most about 4,000.
3. **An all-clear doesn't say that each input still has a tree.** `S = S < S | n` with a level of `:neither` is cleared up to 9, and `n < n < n` has no standing tree. That's what `:neither` is for, but a table that rules out too much by mistake gets the same all-clear.
4. **A budget that's meant as "no limit" can use up memory.** `S = a S |` took 2.4 GB on 50 million steps, and it grows in proportion.

Two other named gaps are unlikely to hurt anyone. A grammar that was crafted so that 256 strings share a fingerprint used up ten million steps in under a second, with no false report. Showing a hand-built `Example` with a span that's out of range panics.

## 2027-01-08, a second look at the same code
**No bug found.** This review looked where the one above didn't, also from a separate project.

### What was tried
- **Old callers.** On 2,000 random grammars, at every budget from 0 to 399 and four up to 10,000, the package printed the same outcomes as it did before declarations and before groups. So did a `--dev` build.
- **One argument at a time,** on those grammars with groups added. Eight maximum lengths from 0 to 2^56 never disagreed about an example. Renaming rules and tokens to line breaks, NULs, quotes or each other's names, or a rule to `""`, changed no outcome's kind or length.
- **Known answers.** A transcription of most of Lua's grammar, with its 12 levels, gives its known ambiguity between a call and a new statement, with or without groups. A Post correspondence problem gives its 13-token solution. Loops of 997 and 991 tokens first meet at 988,027.
- **Work that the budget doesn't pay for.** Eleven shapes were each timed at sizes of 20,000 and 200,000, such as a very wide rule that an example uses throughout, one long with many shorts, and a twin in many pairs. None grew with the square of its size, and none took over 5 seconds or 1 GB. An example of 8.4 million nodes took 1.2 GB, and 2.6 GB with its text.
- **Other ways to call it.** One search with a level and a group gave the same outcomes from 200 tasks at once, and when built for JavaScript or WebAssembly. `stet release` passes.

### Gaps, for the owner to decide
None gives a wrong answer, and the four above still stand.

1. **The order of the rules can decide whether an example is found at all.** Take this grammar, up to 12: `S = Range | If; Range = Year - Year; Year = Digit Digit Digit Digit; Digit = 0 | … | 9; If = if c then If | if c then If else If | x`.
   - As written, `find` needs 21,323 steps to report `if c then if c then x else x`.
   - With the rule `If` moved above `Range`, it's out of budget with 8 finished, even on 100 million steps. On 101 million it reports that example, after 18 seconds and 4.8 GB. Grouping the digits avoids that.
   - Both orders clear the same lengths, which is all that README.md promises and the tests compare. But a reader could take its "the order of the rules doesn't change how far it gets" to cover examples too.
2. **A rule whose base case was forgotten is cleared without a word.** `S = x | print E; E = E + E | ( E )` has none up to 30, and so does `E = E + E | E * E | ( E )`, which has no input at all. SPEC.md asks that such rules cause no report, but nothing tells the designer that `E` was never searched.
3. **Pairs can't settle an `else` that two statements share.** `S = if c S | if c S else S | while c S | while c S else S | x`, with the pairs (0, 1) and (2, 3), still reports `if c while c x else x`, and the pair (0, 3) is refused. That follows the definition of a pair, but README.md doesn't name it as a limit. `S = Head S | Head S else S | x; Head = if c | while c` is settled by one pair.
