# Notes

## Open questions
- Should a grammar be refused if it names a rule that it never defines, even where no parse could reach that name? It is for now. Such a name is usually a typo, and treating it as a rule that derives nothing would give a false all-clear.
- What should happen when the budget covers finding an ambiguity, but not writing out its trees? For now the search reports that it ran out, with the lengths below that example's as finished. A tree can be exponentially larger than its grammar, so writing it has to count as work.
- Of several shortest examples, should the search prefer one with small trees? For now it takes the first that it meets, and can run out while writing that one. Take `S = A X; A = c | c; X = Huge a | b`, where `Huge` derives no tokens by a tree of 2^40 nodes. It runs out on `c a`, though `c b` has trees of five nodes. Preferring small trees would mean ranking phrases by size as well as length, and searching on after the first clash.

## Rules that must always hold
1. An example is real: both trees follow my grammar from its start rule, they have exactly the example's tokens, and they differ.
2. The rule that's named is where the trees first part: it covers the same tokens in both, in two different ways.
3. No input that's shorter than the example has two trees.
4. When I'm told that there's no ambiguity up to some length, there is none, however early the budget ran out.
5. A rule that can't take part in a complete parse never causes a report.
6. The search stays within my maximum length and my budget, and ends on any grammar, even one with cycles. My budget limits an example's size, however long my names and tokens are.
7. A search doesn't panic, unless my grammar has billions of symbols.

## Other rules
- A token and a rule may have the same name, and are still different symbols.
- Of several shortest examples, the same one is reported on every run. Which one isn't promised.
- If a grammar has several faults, only one is reported.
