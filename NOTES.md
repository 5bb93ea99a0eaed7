# Notes

## Open questions
None.

## Rules that must always hold
A tree *stands* unless my declarations rule it out. If I declare nothing, every tree stands.

1. An example is real: both trees follow my grammar from its start rule, they have exactly the example's tokens, they differ, and they stand. They use my own rule names and alternative numbers, with no added nodes.
2. The rule that's named is where the trees first part: it covers the same tokens in both, in two different ways.
3. No input that's shorter than the example has two standing trees, whatever I group and however I order my rules.
4. When I'm told that there's no ambiguity up to some length, no input of up to that length has two standing trees, however early the budget ran out. My declarations hide only the trees that they rule out, and my groups hide no ambiguity.
5. A rule that can't take part in a complete parse never causes a report.
6. The search stays within my maximum length and my budget, and ends on any grammar, even one with cycles. My budget limits its time and memory however much I declare or group, and an example's size however long my names and tokens are.
7. A search doesn't panic, unless my grammar has billions of symbols.
8. My program builds unchanged. Grouping nothing gives the same outcome as a search without groups, at every budget, and so does declaring nothing.
9. The order of my rules doesn't change what it costs to clear a length.
10. A rule is listed as unused exactly when no complete parse of at most the length that I give uses it.

## Other rules
- A token and a rule may have the same name, and are still different symbols.
- An undefined rule is refused even where no parse reaches it.
- An example whose trees don't fit the budget is out of budget, with the lengths below its own as finished.
- Of several shortest examples, the same one is reported on every run. Which one isn't promised, and small trees aren't preferred.
- If a grammar, its declarations or its groups have several faults, only one is reported.
- A faulty declaration is refused whatever the budget is, and even where no parse reaches its rule.
- A level may list no alternatives, and a pair may be given twice. Neither rules anything more out.
- Declarations that need over four billion versions of rules or alternatives are out of budget, however large the budget is.
- A faulty group is refused whatever the budget is, even if it has only one token.
- A group may name a token that no parse reaches.
- A group whose tokens aren't all alike isn't refused, and I'm not told which of them were searched.
- A larger budget can change which example is reported, but only if a grouped token isn't like its first.
