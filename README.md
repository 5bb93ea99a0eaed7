# ambiguity

This package helps you find double meanings in a notation before its users depend on them. It searches a context-free grammar for a shortest input that has two different parse trees. It returns that input with both trees and the rule where they part, or the length up to which it found none.

| Call | If |
|-|-|
| `find` | You have just a grammar. Start here. |
| `find_with` | You also have [declarations](#declarations), such as a table of precedence, that rule some trees out. The other trees *stand*, and only they count. |
| `find_grouped` | Similar tokens, such as ten digits, use up the budget. It does what `find_with` does, but lets one token stand in for a [group](#groups). |
| `unused_rules` | A search found nothing, and you want to know [which rules it left out](#what-an-all-clear-leaves-out). |

## A first search
Add the package to a project with `stet add PATH/TO/THIS/FOLDER local/ambiguity`. Put this in src/main.stet, and run it with `stet run src/main.stet`.

```stet
import local/ambiguity { Grammar, Rule }

fn main() {
  // sum = sum "+" sum | "n"
  sum = Rule { name: "sum", alternatives: [[:rule("sum"), :token("+"), :rule("sum")], [:token("n")]] }
  grammar = Grammar { start: "sum", rules: [sum] }

  outcome = ambiguity.find(grammar, max_length: 12, budget: 1_000_000)
  Console.print("{outcome}")
}
```
```text
This input has two parse trees: "n" "+" "n" "+" "n"
They part at the rule sum, which has two ways to derive "n" "+" "n" "+" "n".

First tree:
  sum #0  <-- they part here
    sum #1
      "n"
    "+"
    sum #0
      sum #1
        "n"
      "+"
      sum #1
        "n"

Second tree:
  sum #0  <-- they part here
    sum #0
      sum #1
        "n"
      "+"
      sum #1
        "n"
    "+"
    sum #1
      "n"
```
`#0` is a rule's first alternative. A rule has any number of alternatives, and `[]` is the empty one. Left recursion and cycles are fine. Two alternatives count as different even if they have the same symbols. A token is one unit, so `"a" "b"` and `"ab"` are different inputs.

For a longer example, demo/main.stet finds the "dangling else", and settles it both by a declaration and by a repair. To build it, run `stet build demo/main.stet -o tmp/demo`.

### The three outcomes
Unless it [refuses its arguments](#errors), every search ends in one of these ways.

| The outcome | It means |
|-|-|
| `:ambiguous(example)` | `example.tokens` has the two trees `example.first` and `example.second`, and no shorter input has two. |
| `:none_up_to(length)` | No input of up to `max_length` tokens has two trees. This *all-clear* says nothing about longer ones. |
| `:out_of_budget(finished)` | The all-clear only goes up to `finished` tokens. That's `none` if not even the empty input was finished. |

A tree is a list of `nodes` in preorder, with the root first. Each node has a `symbol`, a `span` of the tokens, the positions of its `children` and, if it's a rule, the `alternative` that it uses.

`example.fork` is the first node where the trees part: its `rule` covers the same `span` in both, by different alternatives or with the tokens divided differently. `fork.node` is its position in both trees.

### What budget to pass
The budget is a number of steps, and a step is about the work of building one string of tokens. Start with one million, and try ten million if that runs out. The same grammar and limits always give the same outcome.

The number of strings usually grows exponentially with their length. Ten million steps finish JSON's grammar up to 15 tokens, and expressions with 15 levels of precedence up to 12, each in about a second.

**Allow about eight seconds and 1.5 GB for ten million steps.** The slowest grammars are those with many lengths to combine. `S = A B; A = a A | ; B = b B |`, up to 10,000 tokens, has been measured at 2.3 to 7.5 seconds, depending on the machine and its load. In this page's shorthand, capitalized words are rules, and `|` separates alternatives.

**Memory grows with the budget,** so don't pass a huge one to mean "no limit". `S = a S |`, up to a billion tokens, takes 0.5 GB on ten million steps, and about 2.5 GB on 50 million.

### What an all-clear leaves out
An all-clear says nothing about a rule that's in no complete parse of that length. Such a rule may lack a base case, be out of the start rule's reach, or need a longer input. **Ask `unused_rules` which rules weren't searched,** at the length that was cleared.

```stet
import local/ambiguity { Grammar, Rule, Symbol }

fn main() {
  e = Symbol.rule("e")
  rules = [
    Rule { name: "s", alternatives: [[:token("x")], [:token("print"), e]] },
    // Its base case was forgotten, so it derives nothing.
    Rule { name: "e", alternatives: [[e, :token("+"), e], [:token("("), e, :token(")")]] },
  ]

  grammar = Grammar { start: "s", rules }
  outcome = ambiguity.find(grammar, max_length: 30, budget: 1_000_000)
  Console.print("{outcome}")
  if outcome is :none_up_to(length) | :out_of_budget(some(length)) {
    for name in ambiguity.unused_rules(grammar, max_length: length) {
      Console.print("None of those inputs uses the rule {name}.")
    }
  }
}
```
```text
No input of up to 30 tokens has two parse trees.
None of those inputs uses the rule e.
```
It returns their names, once each, in the grammar's order. It needs no budget, since it's about as quick as reading the grammar. It doesn't look at declarations, so a rule counts as used even if they rule out every tree that has it.

## What's proved, and what's only tested
**These are proved** for every grammar, maximum length and budget, and for any declarations and groups. The claims are in ambiguity.stet, and src/spec/ defines what they say of an answer.
- An all-clear is true: no input within its length has two trees that count, even if it has grouped tokens. `:none_up_to` has the maximum length, and `:out_of_budget` has less.
- An example's two trees follow your grammar from its start rule, have exactly its tokens, and differ. So a rule that's in no complete parse never causes a report.
- Both of those trees stand. A tree always stands if none of its nodes has a level or is a pair's long.
- An example is within the maximum length, and no shorter input has two trees that count.
- Its fork is a node of both trees, where one rule covers one span in two ways, and the trees make the same choice at every node before it. The nodes are in preorder, and each one's span is where its tokens are.
- For each step of the budget, the two trees together have at most one node, and 32 bytes of names and tokens.
- `unused_rules` lists just the rules that no complete parse of at most that length uses, in order, once each.
- A call is refused exactly when an argument has one of the faults under [Errors](#errors). The error names a fault that's there, in the first argument that has one. It isn't proved that the four functions pick the same one of several.
- Every call ends, and its only possible panic is the one for a grammar that's too large. That takes billions of symbols, but the threshold itself isn't proved. A large enough budget can still run out of memory.

An example's trees and fork are also checked on every call, by a checker that's separate from the search. That check is proved to pass. It doesn't look at whether the trees stand.

**A search stays within its budget, but that's only partly proved.** It's proved to pay first for each string that it builds or plans to build while it looks for an ambiguity, and to pay for each version of a rule that declarations need. A payment is refused if too few steps are left. It isn't proved that all other work is paid for, or that the stages of one call share one budget.

**These are only tested:**
- A reasonable budget is enough for an answer. The claims would allow a search to run out every time, or to report fewer lengths than it finished. `find` is compared with one model on thousands of small grammars, and with another on grammars of up to 24 rules and 12 tokens, with examples of every length up to 20. The other two searches are compared with a third model, which builds real trees and applies this page's definitions.
- With nothing declared, `find_with` gives just what `find` does. With nothing grouped, `find_grouped` gives just what `find_with` does.
- Groups save work, the right tokens are passed over, and an example is written with the groups' first tokens. The claims would allow `find_grouped` to ignore the groups, so it's compared with `find` on a grammar that has only those tokens.
- The budget limits time and memory, however much is declared or grouped, and both reading the arguments and `unused_rules` are quick. test/large.stet tries 100,000 rules, exponentially large shortest inputs and trees, 2,000 levels, a million pairs, 100,000 grouped tokens, and a name and a token of 100 KB.
- Steps are counted and batches are ordered as [What a step pays for](#what-a-step-pays-for) says. Whole searches are compared with counts made by hand and by test/costs.stet. Their time and memory are only measured.
- Errors and outcomes have the right text. Showing an `Example` that you built yourself can panic, if its positions are out of range.

`stet add` reports calls of `panic` and unproved guards in this package, because it counts them without proving any claims. The claims rule them all out, apart from the huge grammar and the text of an `Example`. To confirm that in your own project, run `stet prove deps`.

## Declarations
If you settle a grammar by a table of precedence, pass that to `find_with`, and see what's still ambiguous. Its outcomes have the same text as `find`'s. An input that has no standing tree is no ambiguity.

```stet
import local/ambiguity { Declarations, Grammar, Level, NearestPair, Rule, Symbol }

fn main() {
  e = Symbol.rule("e")
  rule = Rule {
    name: "e",
    alternatives: [
      [:token("if"), :token("c"), e],
      [:token("if"), :token("c"), e, :token("else"), e],
      [e, :token("+"), e],
      [e, :token("*"), e],
      [:token("n")],
    ],
  }

  declarations = Declarations {
    // Loosest first.
    levels: [
      Level { rule: "e", alternatives: [0, 1], grouping: :right },
      Level { rule: "e", alternatives: [2], grouping: :left },
      Level { rule: "e", alternatives: [3], grouping: :left },
    ],
    // An "else" belongs to the nearest "if".
    pairs: [NearestPair { rule: "e", short: 0, long: 1 }],
  }

  grammar = Grammar { start: "e", rules: [rule] }
  outcome = ambiguity.find_with(grammar, declarations, max_length: 12, budget: 1_000_000)
  Console.print("{outcome}")
}
```
```text
No input of up to 12 tokens has two parse trees.
```

### Levels
A level names a rule, some of its alternatives, and a grouping: `:left`, `:right`, or `:neither` for none. A rule's levels are listed loosest first, and those of different rules are never compared.

An alternative of two or more symbols is *left-open* if its first symbol is its own rule, and *right-open* if its last is. So is a node that uses it. A right-open node's *right run* is itself and its last child's right run, and any other node's is empty. A *left run* is the mirror of that. A tree is ruled out if it has a node with a level, and either of these holds:
- The node is left-open, and its first child's right run has a node of a looser level, or of the same level unless that groups left.
- The node is right-open, and its last child's left run has a node of a looser level, or of the same level unless that groups right.

Nodes with no level rule nothing out, but runs pass through them.

**Levels don't reach an operator that's written in another rule.** In `E = E + E | Negation | n; Negation = - E`, no level can settle `- n + n`. Write `- E` as an alternative of `E`.

### Nearest pairs
A pair names a rule and two of its alternatives. The `short` ends in a rule, and the `long` is the short with more symbols after it. Take a node of the long, and its child where the short would end. The tree is ruled out if that child uses the short, or its last child does, and so on down, through any rules. An alternative may be in several pairs, and in a level too.

**Pairs can't settle an `else` that two statements share.** `S = if c S | if c S else S | while c S | while c S else S | x`, with the pairs (0, 1) and (2, 3), still has two trees for `if c while c x else x`. A pair across the two, such as (0, 3), is refused, since its long doesn't start with its short. Write `S = Head S | Head S else S | x; Head = if c | while c`, which the pair (0, 1) settles.

## Groups
Ten digits, or four comparison operators, multiply the inputs. Pass such tokens to `find_grouped` as a group, and its *first* stands in for the *rest*. The search passes over the alternatives that have any of the rest, so an example is written with the first.

```stet
import local/ambiguity { Declarations, Grammar, Group, Rule }

fn main() {
  digits: Group = ["0", "1", "2", "3", "4", "5", "6", "7", "8", "9"]
  rules = [
    Rule {
      name: "number",
      alternatives: [[:rule("digits")], [:rule("digits"), :token("."), :rule("digits")]],
    },
    Rule { name: "digits", alternatives: [[:rule("digit")], [:rule("digits"), :rule("digit")]] },
    Rule { name: "digit", alternatives: digits.map(digit => [:token(digit)]) },
  ]

  grammar = Grammar { start: "number", rules }
  outcome =
    ambiguity.find_grouped(grammar, Declarations {}, [digits], max_length: 30, budget: 1_000_000)
  Console.print("{outcome}")
}
```
```text
No input of up to 30 tokens has two parse trees.
```
Without the group, that budget finishes 5 tokens. Levels and pairs go in the `Declarations`, as for `find_with`. A group of one token, or of none, changes nothing.

**Put first the token that's written wherever the others are.** In `E = E + E | E - E | - E | n`, the group `["-", "+"]` saves work, and `["+", "-"]` doesn't. Brackets need a group for each side, in the same order.

**A first must be written in the same rules as its rest.** It isn't enough that it can get there through another rule. In `S = Hex | S Hex; Hex = Digit | a | … | f; Digit = 0 | … | 9`, a `0` can go wherever an `a` can, but it isn't written in `Hex`. So one group of all sixteen is accepted, but its letters are still searched, and a million steps finish 7 tokens. With one group for the digits and another for the letters, they finish 18.

### Why a group never hides an ambiguity
A token is passed over only if it's really like its first. That means that each alternative that has it has a *twin* in the same rule:
- The twin has the same symbols, but with their firsts in place of all the tokens that are passed over.
- It has the same level, or none. It isn't the short of a pair, and any short that it's paired with is paired with the original too.
- The original isn't written twice in its rule.

Alternatives that are in no complete parse within the maximum length need no twin. If any other lacks one, its tokens are searched as if they weren't grouped, and the others in their groups still save work. An example has such a token only if no shortest one can be written with the firsts alone, or the budget ran out while looking for one.

## Errors
A call fails if an argument has a fault. The grammar's faults come first, then the declarations', and then the groups'.

| The error | Its case | It means |
|-|-|-|
| `GrammarError` | `:undefined_start(name)` | The start rule isn't defined. |
| | `:undefined_rule(reference)` | The rule `used_in` uses the rule `name`, which isn't defined. |
| | `:duplicate_rule(name)` | The rule is defined twice. |
| | `:empty_token(name)` | The rule has the token `""`. |
| `DeclarationError` | `:unknown_rule(name)` | A declaration names a rule that doesn't exist. |
| | `:unknown_alternative(alternative)` | The alternative that has this `rule` and `number` doesn't exist. |
| | `:listed_twice(alternative)` | It's listed twice among the levels. |
| | `:not_open(alternative)` | It has a level, but is open on neither side. |
| | `:mismatched_pair(pair)` | The short and the long don't make a [nearest pair](#nearest-pairs). |
| `GroupError` | `:unknown_token(token)` | A group names a token that the grammar doesn't have. |
| | `:listed_twice(token)` | It's listed twice, in one group or in two. |

## What a step pays for
A search takes about a step for each string that it builds for a rule, or for the start of an alternative. Writing out an example's trees takes at least one for each node, and one more for each 32 bytes of its name or token. Reading the grammar, the declarations and the groups is free.

Telling different strings apart is free too, since they're compared by a 61-bit fingerprint. Two that share one are compared token by token, which does take steps. That's rare by chance, but a grammar that's crafted for it could use up its budget. Rules that are in no complete parse cost nothing, and don't change which example is reported, apart from which fingerprints happen to collide.

Strings are built in batches, each of which joins some strings for the start of an alternative to some for its next symbol. **For each length of input, the smallest batch that's ready goes first,** with sizes rounded down to a power of two. So a batch of millions can't hide an example that only needs small ones.

The order of the rules doesn't change what it costs to clear a length, but it does settle ties between batches. So it can still change which shortest example is reported, and how many steps that takes once the shorter lengths are cleared. If the budget is tight, many batches tie, or one example has far larger trees than another, a search may report an example in one order and run out in another.

Two kinds of work are paid for before the search, so if the budget runs out there, no length is finished:
- Applying declarations makes a version of a rule for each restriction that can apply to it. With n levels of infix operators in one rule, that takes about 2.5n³ steps, with groups or without, so ten million cover about 150 levels. Each pair needs a version of each rule that its short can end in.
- Looking for each alternative's twin is free only once. If an alternative that mixes several of the rest lacks its twin, all such alternatives are compared again, for a step per symbol and per pair, until none lacks one.

## Working on the package
| Where | What's there |
|-|-|
| src/ | This is the code that runs. Start at stages.stet. grammar.stet, declarations.stet and groups.stet also define the faults that the claims speak of. |
| src/spec/ | Read these definitions to trust the claims. Start at promises.stet. |
| src/proofs/ | These are steps of the proof, which the prover checks for you. |
| tests/ | These test the package as a whole, with the slow models in models/, and the shorthand and generators in helpers/. |
| test/ | `stet test --scripts` runs large.stet as a built program. |

The proof goes in these steps.

| Step | Files in src/proofs/ |
|-|-|
| The grammar is rewritten so that each production joins two parts, and the parses of the two match one to one. | binary, derivation, translation, reading_back |
| Each part's shortest phrase and shortest context are right, and every piece of a short enough parse fits them. | bounds, fitting |
| Every derivation that fits the finished lengths is built, exactly once. | search, batches |
| Two with the same tokens are noticed, however their fingerprints collide. | forest, seen |
| They're written out as trees, which stay in step until the fork. | tree, listing, layout, parting |
| Passing limits down a tree rules out just what the declarations do. | limits, permission |
| The grammar of versions derives just the standing trees, each once, so the same search serves. | draft, restriction |
| Swapping alternatives for their twins keeps two trees standing and different, so passing tokens over hides nothing. | catalog, replacing, swapping, passing_over |
| A rule has a shortest context just when a short enough complete parse uses it. | usage |
| The checker accepts the search's examples, and accepts only real examples. | acceptance, check |
