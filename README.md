# ambiguity

Searches a context-free grammar for a shortest input that has two different parse trees. It returns that input with both trees and the rule where they part, or the length up to which it found none.

Add it to a project with `stet add PATH/TO/THIS/FOLDER local/ambiguity`, and then:

```stet
import local/ambiguity { Grammar, Rule }

fn main() {
  // sum = sum "+" sum | "n"
  sum = Rule { name: "sum", alternatives: [[:rule("sum"), :token("+"), :rule("sum")], [:token("n")]] }
  grammar = Grammar { start: "sum", rules: [sum] }

  outcome = ambiguity.find(grammar, max_length: 12, budget: 1_000_000)
  Console.print("{outcome}")
}
```
```text
This input has two parse trees: "n" "+" "n" "+" "n"
They part at the rule sum, which has two ways to derive "n" "+" "n" "+" "n".

First tree:
  sum #0  <-- they part here
    sum #1
      "n"
    "+"
    sum #0
      sum #1
        "n"
      "+"
      sum #1
        "n"

Second tree:
  sum #0  <-- they part here
    sum #0
      sum #1
        "n"
      "+"
      sum #1
        "n"
    "+"
    sum #1
      "n"
```
`#0` is a rule's first alternative. demo/main.stet finds the "dangling else", and settles it both by a declaration and by a repair. To build it, run `stet build demo/main.stet -o tmp/demo`.

## Grammars
A rule has any number of alternatives, and `[]` is the empty one. Left recursion and cycles are fine. Two alternatives count as different even if they're written alike. A token is one unit, so `"a" "b"` and `"ab"` are different inputs.

`find` fails with a `GrammarError` if a rule is undefined or defined twice, or a token is `""`.

## Declarations
If you settle a grammar by a table of precedence, pass that to `find_with`, and see what's still ambiguous. Declarations rule some trees out. The others *stand*, and the search is for a shortest input with two standing trees. An input that has none is no ambiguity.

```stet
import local/ambiguity { Declarations, Grammar, Level, NearestPair, Rule, Symbol }

fn main() {
  e = Symbol.rule("e")
  rule = Rule {
    name: "e",
    alternatives: [
      [:token("if"), :token("c"), e],
      [:token("if"), :token("c"), e, :token("else"), e],
      [e, :token("+"), e],
      [e, :token("*"), e],
      [:token("n")],
    ],
  }

  declarations = Declarations {
    // Loosest first.
    levels: [
      Level { rule: "e", alternatives: [0, 1], grouping: :right },
      Level { rule: "e", alternatives: [2], grouping: :left },
      Level { rule: "e", alternatives: [3], grouping: :left },
    ],
    // An "else" belongs to the nearest "if".
    pairs: [NearestPair { rule: "e", short: 0, long: 1 }],
  }

  grammar = Grammar { start: "e", rules: [rule] }
  outcome = ambiguity.find_with(grammar, declarations, max_length: 12, budget: 1_000_000)
  Console.print("{outcome}")
}
```
```text
No input of up to 12 tokens has two parse trees.
```

### Levels
A level names a rule, some of its alternatives, and a grouping: `:left`, `:right`, or `:neither` for none. A rule's levels are listed loosest first, and those of different rules are never compared.

An alternative of two or more symbols is *left-open* if its first symbol is its own rule, and *right-open* if its last is. So is a node that uses it. A right-open node's *right run* is itself and its last child's right run, and any other node's is empty. A *left run* is the mirror of that. A tree is ruled out if it has a node with a level, and either of these holds:
- The node is left-open, and its first child's right run has a node of a looser level, or of the same level unless that groups left.
- The node is right-open, and its last child's left run has a node of a looser level, or of the same level unless that groups right.

Nodes with no level rule nothing out, but runs pass through them.

**Levels don't reach an operator that's written in another rule.** In `E = E + E | Negation | n; Negation = - E`, no level can settle `- n + n`. Write `- E` as an alternative of `E`.

### Nearest pairs
A pair names a rule and two of its alternatives. The `short` ends in a rule, and the `long` is the short with more symbols after it. Take a node of the long, and its child where the short would end. The tree is ruled out if that child uses the short, or its last child does, and so on down, through any rules. An alternative may be in several pairs, and in a level too.

**Pairs can't settle an `else` that two statements share.** `S = if c S | if c S else S | while c S | while c S else S | x`, with the pairs (0, 1) and (2, 3), still has two trees for `if c while c x else x`. A pair across the two, such as (0, 3), is refused, since its long doesn't start with its short. Write `S = Head S | Head S else S | x; Head = if c | while c`, which the pair (0, 1) settles.

### Refusals
`find_with` fails with a `GrammarError` as `find` does. If the grammar has no fault, it can fail with a `DeclarationError`:

| The error | It means |
|-|-|
| `:unknown_rule(name)` | A declaration names a rule that doesn't exist. |
| `:unknown_alternative(alternative)` | The same, for the alternative that has this `rule` and `number`. |
| `:listed_twice(alternative)` | It's listed twice among the levels. |
| `:not_open(alternative)` | It has a level, but is open on neither side. |
| `:mismatched_pair(pair)` | The pair's short and long don't fit as above. |

## Groups
Ten digits, or four comparison operators, multiply the inputs and use up the budget. Pass such tokens to `find_grouped` as a group, and its first stands in for the rest. The search passes over the alternatives that have any of the rest, so an example is written with the first.

```stet
import local/ambiguity { Declarations, Grammar, Group, Rule }

fn main() {
  digits: Group = ["0", "1", "2", "3", "4", "5", "6", "7", "8", "9"]
  rules = [
    Rule {
      name: "number",
      alternatives: [[:rule("digits")], [:rule("digits"), :token("."), :rule("digits")]],
    },
    Rule { name: "digits", alternatives: [[:rule("digit")], [:rule("digits"), :rule("digit")]] },
    Rule { name: "digit", alternatives: digits.map(digit => [:token(digit)]) },
  ]

  grammar = Grammar { start: "number", rules }
  outcome =
    ambiguity.find_grouped(grammar, Declarations {}, [digits], max_length: 30, budget: 1_000_000)
  Console.print("{outcome}")
}
```
```text
No input of up to 30 tokens has two parse trees.
```
Without the group, that budget finishes 5 tokens. Levels and pairs go in the `Declarations`, as for `find_with`. A group of one token, or of none, changes nothing.

**A group never hides an ambiguity.** A token is passed over only if it's really like its first. That means that each alternative that has it has a *twin* in the same rule:
- The twin has the same symbols, but with their firsts in place of all the tokens that are passed over.
- It has the same level, or none. It isn't the short of a pair, and any short that it's paired with is paired with the original too.
- The original isn't written twice in its rule.

Alternatives that are in no complete parse within the maximum length need no twin. If any other lacks one, its tokens are searched as if they weren't grouped, and the others in their groups still save work. An example has such a token only if no shortest one can be written with the firsts alone, or the budget ran out while looking for one.

So **put first the token that's written wherever the others are.** In `E = E + E | E - E | - E | n`, the group `["-", "+"]` saves work, and `["+", "-"]` doesn't. Brackets need a group for each side, in the same order.

**A first must be written in the same rules as its rest.** It isn't enough that it can get there through another rule. In `S = Hex | S Hex; Hex = Digit | a | … | f; Digit = 0 | … | 9`, a `0` can go wherever an `a` can, but it isn't written in `Hex`. So one group of all sixteen is accepted, but its letters are still searched, and a million steps finish 7 tokens. With one group for the digits and another for the letters, they finish 18.

Faults in the grammar and the declarations come first. Then `find_grouped` can fail with a `GroupError`:

| The error | It means |
|-|-|
| `:unknown_token(token)` | A group names a token that the grammar doesn't have. |
| `:listed_twice(token)` | It's listed twice, in one group or in two. |

## Outcomes
`find_with` and `find_grouped` have the same outcomes and the same text, but count only the trees that stand.

| `find` returns | It means |
|-|-|
| `:ambiguous(example)` | `example.tokens` has the two trees `example.first` and `example.second`, and no shorter input has two. |
| `:none_up_to(length)` | No input of up to `max_length` tokens has two trees. This says nothing about longer ones. |
| `:out_of_budget(finished)` | The same, but only up to `finished` tokens. It's `none` if not even the empty input was finished. |

A tree is a list of `nodes` in preorder, with the root first. Each node has a `symbol`, a `span` of the tokens, the positions of its `children` and, if it's a rule, the `alternative` that it uses.

`example.fork` is the first node where the trees part: its `rule` covers the same `span` in both, by different alternatives or with the tokens divided differently. `fork.node` is its position in both trees.

### What an all-clear leaves out
An all-clear says nothing about a rule that's in no complete parse of that length. Such a rule may lack a base case, be out of the start rule's reach, or need a longer input. **Ask `unused_rules` which rules weren't searched,** at the length that was cleared.

```stet
import local/ambiguity { Grammar, Rule, Symbol }

fn main() {
  e = Symbol.rule("e")
  rules = [
    Rule { name: "s", alternatives: [[:token("x")], [:token("print"), e]] },
    // Its base case was forgotten, so it derives nothing.
    Rule { name: "e", alternatives: [[e, :token("+"), e], [:token("("), e, :token(")")]] },
  ]

  grammar = Grammar { start: "s", rules }
  outcome = ambiguity.find(grammar, max_length: 30, budget: 1_000_000)
  Console.print("{outcome}")
  if outcome is :none_up_to(length) | :out_of_budget(some(length)) {
    for name in ambiguity.unused_rules(grammar, max_length: length) {
      Console.print("None of those inputs uses the rule {name}.")
    }
  }
}
```
```text
No input of up to 30 tokens has two parse trees.
None of those inputs uses the rule e.
```
It returns their names, once each, in the grammar's order. It needs no budget, since it's about as quick as reading the grammar, and it fails with a `GrammarError` as `find` does. It doesn't look at declarations, so a rule counts as used even if they rule out every tree that has it.

## The budget
A step is about the work of building one string for a rule, or for the start of an alternative. Writing out an example's trees takes steps too: at least one for each node, and one more for each 32 bytes of its name or token. Reading the grammar doesn't, and nor do rules that are in no complete parse. The same grammar and limits always give the same outcome.

Strings are built in batches, each of which joins some strings for the start of an alternative to some for its next symbol. **For each length of input, the smallest batch that's ready goes first,** with sizes rounded down to a power of two. So a batch of millions can't hide an example that only needs small ones.

The order of the rules doesn't change what it costs to clear a length, but it does settle ties between batches. So it can still change which shortest example is reported, and how many steps that takes once the shorter lengths are cleared. If the budget is tight, many batches tie, or one example has far larger trees than another, a search may report an example in one order and run out in another.

Ten million steps finish JSON's grammar up to 15 tokens, and expressions with 15 levels of precedence up to 12, each in about a second. The number of strings usually grows exponentially with their length, and [groups](#groups) slow that growth.

**Allow about eight seconds and 1.5 GB for ten million steps.** The slowest grammars are those with many lengths to combine. `S = A B; A = a A | ; B = b B |`, up to 10,000 tokens, has been measured at 2.3 to 7.5 seconds, depending on the machine and its load.

**Memory grows with the budget,** so don't pass a huge one to mean "no limit". `S = a S |`, up to a billion tokens, takes 0.5 GB on ten million steps, and about 2.5 GB on 50 million.

Reading declarations is free, and applying them takes steps. Before it searches, `find_with` makes a version of a rule for each restriction that can apply to it. If the budget runs out there, no length is finished. With n levels of infix operators in one rule, that takes about 2.5n³ steps, so ten million cover about 150 levels. Each pair needs a version of each rule that its short can end in. With nothing declared, `find_with` gives just what `find` does.

Reading groups is free, and so is looking for each alternative's twin once. If an alternative that mixes several of the rest lacks its twin, all such alternatives are compared again, for a step per symbol and per pair, until none lacks one. That's done before the search, so if the budget runs out there, no length is finished. Levels cost the same to apply with groups as without. With nothing grouped, `find_grouped` gives just what `find_with` does.

## What's proved, checked and tested
**Proved,** for every grammar, maximum length and budget. The claims are on `find`, and src/spec/meaning.stet defines their terms.
- An all-clear is true: no input within the lengths that are called finished has two trees. `:none_up_to` has the maximum length, and `:out_of_budget` has less.
- An example's two trees follow the grammar from its start rule, have exactly its tokens, and differ. So a rule that's in no complete parse never causes a report.
- An example is within the maximum length, and no shorter input has two trees.
- Its fork is a node of both trees, where one rule covers one span in two ways, and the trees make the same choice at every node before it. The nodes are in preorder, and each one's span is where its tokens are.
- For each step of the budget, the two trees together have at most one node, and 32 bytes of names and tokens.
- A grammar is refused exactly when it has one of the faults above. The error names a fault that it has, and the rule that has it.
- Every search ends, and its only possible panic is the one for a grammar that's too large. That takes billions of symbols, but the threshold itself isn't proved. A large enough budget can still run out of memory.

**Proved of `find_with`,** for all declarations too. src/spec/standing.stet defines which trees stand.
- Both trees of an example stand, and no shorter input has two standing trees.
- No input within the lengths that are called finished has two standing trees. A tree always stands if none of its nodes has a level or is a pair's long.
- It refuses exactly when the grammar or a declaration has one of the faults above. The error names a fault that's there, and the grammar's comes first.
- The rest is as for `find`: the lengths that it reports, that an example follows your own grammar, its fork and its size, that the search ends, and its only panic.

**Proved of `find_grouped`,** for all groups too, however unlike their tokens are.
- An all-clear covers every input, even one with tokens that were passed over. No input that's shorter than an example has two standing trees, whichever tokens it has.
- It refuses exactly when the grammar, a declaration or a group has one of the faults above. The error names a fault that's there. The grammar's come first, and the groups' last.
- The rest is as for `find_with`.

**Proved of `unused_rules`,** for every grammar and length.
- A rule is listed exactly when no complete parse of at most that length uses it. The names are in the grammar's order, once each.
- It refuses just the grammars that `find` does, and the error names a fault that's there. That it picks the same one of several faults isn't claimed.
- It ends, and its only possible panic is `find`'s.

**A search stays within its budget, but that's only partly proved.** It's proved to pay first for each string that it builds or plans to build while it looks for an ambiguity, and to pay for each version of a rule that declarations need. A payment is refused if too few steps are left. It isn't proved that all other work is paid for, or that the stages of one call share one budget.

**Also checked on every call:** an example's trees and fork, by a checker that's separate from the search. That check is proved to pass. It doesn't look at whether the trees stand.

**Only tested:**
- A reasonable budget is enough for an answer. The claims on `find` would allow it to run out every time, or to report fewer lengths than it finished. Its answers are compared with two models: one on thousands of small grammars, and one on grammars of up to 24 rules and 12 tokens, with examples of every length up to 20.
- The same goes for `find_with`. It's compared with a third model, which builds real trees and applies the definitions above, and with `find` where nothing is declared.
- That groups save work, which tokens are passed over, and that an example is written with the firsts. The claims on `find_grouped` would allow it to ignore the groups. It's compared with three things: that third model, `find` on a grammar that has only the firsts, and `find_with` where nothing is grouped.
- That the budget limits time and memory, however much is declared or grouped. Reading the declarations and the groups isn't proved to be quick. It's tried with 2,000 levels, a million pairs, 100,000 grouped tokens, and a name and a token of 100 KB (test/large.stet).
- What a whole search costs, against counts made by hand and by test/costs.stet, and that the order of the rules doesn't change what it costs to clear a length. Its time and memory are only measured.
- That small batches go first, so that a cheap example is found beside a rule with a great many strings, wherever that's written.
- Telling different strings apart costs no steps, since they're compared by a 61-bit fingerprint. Two that share one are compared token by token, which does take steps. That's rare by chance, but a grammar that's crafted for it could use up its budget.
- Rules that are in no complete parse don't change which example is reported, or the cost, apart from which fingerprints happen to collide.
- That `unused_rules` is quick. It's tried on 100,000 rules (test/large.stet).
- The text of errors and outcomes. Showing an `Example` that you built yourself can panic, if its positions are out of range.
- Grammars of 100,000 rules, and ones whose shortest inputs or trees are exponentially large (test/large.stet).

`stet add` reports calls of `panic` and unproved guards in this package, because it counts them without proving any claims. The claims rule them all out, apart from the huge grammar and the text of an `Example`. To confirm that in your own project, run `stet prove deps`.

### How the proof goes
| Step | Where |
|-|-|
| The grammar is rewritten so that each production joins two parts, and the parses of the two match one to one | src/proofs/binary.stet, src/proofs/translation.stet, src/proofs/reading_back.stet |
| Each part's shortest phrase and shortest context are right | src/proofs/bounds.stet |
| Every derivation that fits the finished lengths is built, exactly once | src/proofs/search.stet, src/proofs/batches.stet |
| Two with the same tokens are noticed, however their fingerprints collide | src/proofs/forest.stet, src/proofs/seen.stet |
| They're written out as trees, which stay in step until the fork | src/proofs/tree.stet, src/proofs/listing.stet, src/proofs/layout.stet, src/proofs/parting.stet |
| Passing limits down a tree rules out just what the declarations do | src/proofs/limits.stet, src/proofs/permission.stet |
| The grammar of versions derives just the standing trees, each once, so the same search serves | src/proofs/draft.stet, src/proofs/restriction.stet |
| Swapping alternatives for their twins keeps two trees standing and different, so passing tokens over hides nothing | src/proofs/catalog.stet, src/proofs/replacing.stet, src/proofs/swapping.stet, src/proofs/passing_over.stet |
| A rule has a shortest context just when a short enough complete parse uses it | src/proofs/usage.stet |
| The checker accepts the search's examples, and accepts only real examples | src/proofs/acceptance.stet, src/proofs/check.stet |
