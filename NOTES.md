# Notes

## Rules that must always hold
A tree *stands* unless my declarations rule it out. If I declare nothing, every tree stands.

1. An example is real: both trees follow my grammar from its start rule, they have exactly the example's tokens, they differ, and they stand. They use my own rule names and alternative numbers, with no added nodes. So a rule that can't take part in a complete parse never causes a report.
2. The rule that's named is where the trees first part: it covers the same tokens in both, in two different ways.
3. No input has two standing trees if it's shorter than the example, or within a length that I'm told has no ambiguity. That holds however early the budget ran out, and however I order my rules. My declarations hide only the trees that they rule out, and my groups hide no ambiguity.
4. The search stays within my maximum length and my budget, and ends on any grammar, even one with cycles. My budget limits its time and memory however much I declare or group, and an example's size however long my names and tokens are.
5. A search doesn't panic, unless my grammar has billions of symbols.
6. At every budget, declaring nothing gives the same outcome as `find`, and grouping nothing gives the same as `find_with`.
7. The order of my rules doesn't change what it costs to clear a length.
8. A rule is listed as unused exactly when no complete parse of at most the length that I give uses it.

## Other rules
- A fault in my grammar, declarations or groups is refused whatever the budget is, even where no parse reaches it, and even in a group of one token. Of several faults, only one is reported.
- A token and a rule may have the same name, and are still different symbols.
- A level may list no alternatives, and a pair may be given twice. Neither rules anything more out.
- A group may name a token that no parse reaches.
- I'm not told which of a group's tokens had to be searched.
- Which of several shortest examples is reported isn't promised, and small trees aren't preferred. A larger budget can change which, but only if a grouped token isn't like its first.
- An example whose trees don't fit the budget is out of budget, with the lengths below its own as finished.
- Declarations that need over four billion versions of rules or alternatives are out of budget, however large the budget is.
