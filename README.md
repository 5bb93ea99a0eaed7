# ambiguity

Searches a context-free grammar for a shortest input that has two different parse trees. It returns that input with both trees and the rule where they part, or the length up to which it found none.

Add it to a project with `stet add PATH/TO/THIS/FOLDER local/ambiguity`, and then:

```stet
import local/ambiguity { Grammar, Rule }

fn main() {
  // sum = sum "+" sum | "n"
  sum = Rule { name: "sum", alternatives: [[:rule("sum"), :token("+"), :rule("sum")], [:token("n")]] }
  grammar = Grammar { start: "sum", rules: [sum] }

  outcome = ambiguity.find(grammar, max_length: 12, budget: 1_000_000)
  Console.print("{outcome}")
}
```
```text
This input has two parse trees: "n" "+" "n" "+" "n"
They part at the rule sum, which has two ways to derive "n" "+" "n" "+" "n".

First tree:
  sum #0  <-- they part here
    sum #1
      "n"
    "+"
    sum #0
      sum #1
        "n"
      "+"
      sum #1
        "n"

Second tree:
  sum #0  <-- they part here
    sum #0
      sum #1
        "n"
      "+"
      sum #1
        "n"
    "+"
    sum #1
      "n"
```
`#0` is a rule's first alternative. demo/main.stet finds the "dangling else" and checks a repair. To build it, run `stet build demo/main.stet -o tmp/demo`.

## Grammars
A rule has any number of alternatives, and `[]` is the empty one. Left recursion and cycles are fine. Two alternatives count as different even if they're written alike. A token is one unit, so `"a" "b"` and `"ab"` are different inputs.

`find` fails with a `GrammarError` if a rule is undefined or defined twice, or a token is `""`.

## Outcomes
| `find` returns | It means |
|-|-|
| `:ambiguous(example)` | `example.tokens` has the two trees `example.first` and `example.second`, and no shorter input has two. |
| `:none_up_to(length)` | No input of up to `max_length` tokens has two trees. This says nothing about longer ones. |
| `:out_of_budget(finished)` | The same, but only up to `finished` tokens. It's `none` if not even the empty input was finished. |

A tree is a list of `nodes` in preorder, with the root first. Each node has a `symbol`, a `span` of the tokens, the positions of its `children` and, if it's a rule, the `alternative` that it uses.

`example.fork` is the first node where the trees part: its `rule` covers the same `span` in both, by different alternatives or with the tokens divided differently. `fork.node` is its position in both trees.

## The budget
A step is about the work of building one string for a rule, or for the start of an alternative. Writing out an example's trees takes steps too: at least one for each node, and one more for each 32 bytes of its name or token. Reading the grammar doesn't, and nor do rules that are in no complete parse. The order of the rules doesn't change what it costs to clear a length. The same grammar and limits always give the same outcome.

Ten million steps take up to about three seconds and 1.5 GB. They finish JSON's grammar up to 15 tokens, and expressions with 15 levels of precedence up to 12. The number of strings usually grows exponentially with their length, so use one token for a whole class, such as `"digit"`, where you can.

## What's proved, checked and tested
**Proved,** for every grammar, maximum length and budget. The claims are on `find`, and src/meaning.stet defines their terms.
- An all-clear is true: no input within the lengths that are called finished has two trees. `:none_up_to` has the maximum length, and `:out_of_budget` has less.
- An example's two trees follow the grammar from its start rule, have exactly its tokens, and differ. So a rule that's in no complete parse never causes a report.
- An example is within the maximum length, and no shorter input has two trees.
- Its fork is a node of both trees, where one rule covers one span in two ways, and the trees make the same choice at every node before it. The nodes are in preorder, and each one's span is where its tokens are.
- For each step of the budget, the two trees together have at most one node, and 32 bytes of names and tokens.
- A grammar is refused exactly when it has one of the faults above. The error names a fault that it has, and the rule that has it.
- Every search ends. It can't panic, unless the grammar has billions of symbols. That doesn't cover running out of memory, which a large enough budget allows.

**Proved of the search's parts:** until it finds a clash, it pays a step before it joins each string, and before it queues each job. The counter refuses to go over its budget.

**Also checked on every call:** an example's trees and fork, by a checker that shares no code with the search. It's proved to pass.

**Only tested:**
- A reasonable budget is enough for an answer. The claims on `find` would allow it to run out every time, or to report fewer lengths than it finished. Its answers are compared with two models: one on thousands of small grammars, and one on grammars of up to 24 rules and 12 tokens, with examples of every length up to 20.
- What a whole search costs, against counts made by hand and by test/costs.stet, and that the order of the rules doesn't change how far it gets. Its time and memory are only measured.
- Telling different strings apart costs nothing. Two that share a 61-bit fingerprint are spelled out, which takes steps. That's rare by chance, but a grammar that's crafted for it could use up its budget.
- Rules that are in no complete parse don't change which example is reported, or the cost, apart from which fingerprints happen to collide.
- The text of errors and outcomes. Showing an `Example` that you built yourself can panic, if its positions are out of range.
- Grammars of 100,000 rules, and ones whose shortest inputs or trees are exponentially large (test/large.stet).

`stet add` reports calls of `panic` and unproved guards in this package, because it counts them without proving any claims. The claims rule them all out, apart from the huge grammar and the text of an `Example`. To confirm that in your own project, run `stet prove deps`.

### How the proof goes
| Step | Where |
|-|-|
| The grammar is rewritten so that each production joins two parts, and the parses of the two match one to one | src/proofs/binary.stet, src/translation.stet, src/reading_back.stet |
| Each part's shortest phrase and shortest context are right | src/proofs/bounds.stet |
| Every derivation that fits the finished lengths is built, exactly once | src/proofs/search.stet, src/proofs/jobs.stet |
| Two with the same tokens are noticed, however their fingerprints collide | src/proofs/forest.stet, src/proofs/seen.stet |
| They're written out as trees, which stay in step until the fork | src/proofs/tree.stet, src/listing.stet, src/layout.stet, src/parting.stet |
| The checker accepts those, and accepts only real examples | src/proofs/acceptance.stet, src/proofs/check.stet |
