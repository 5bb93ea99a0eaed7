# ambiguity

Searches a context-free grammar for a shortest input that has two different parse trees. It returns that input with both trees and the rule where they part, or the length up to which it found none.

Add it to a project with `stet add PATH/TO/THIS/FOLDER local/ambiguity`, and then:

```stet
import local/ambiguity { Grammar, Rule }

fn main() {
  // sum = sum "+" sum | "n"
  sum = Rule { name: "sum", alternatives: [[:rule("sum"), :token("+"), :rule("sum")], [:token("n")]] }
  grammar = Grammar { start: "sum", rules: [sum] }

  outcome = ambiguity.find(grammar, max_length: 12, budget: 1_000_000)
  Console.print("{outcome}")
}
```
```text
This input has two parse trees: "n" "+" "n" "+" "n"
They part at the rule sum, which has two ways to derive "n" "+" "n" "+" "n".

First tree:
  sum #0  <-- they part here
    sum #1
      "n"
    "+"
    sum #0
      sum #1
        "n"
      "+"
      sum #1
        "n"

Second tree:
  sum #0  <-- they part here
    sum #0
      sum #1
        "n"
      "+"
      sum #1
        "n"
    "+"
    sum #1
      "n"
```
`#0` is a rule's first alternative. demo/main.stet finds the "dangling else" and checks a repair. To build it, run `stet build demo/main.stet -o tmp/demo`.

## Grammars
A rule has any number of alternatives, and `[]` is the empty one. Left recursion and cycles are fine. Two alternatives count as different even if they're written alike. A token is one unit, so `"a" "b"` and `"ab"` are different inputs.

`find` fails with a `GrammarError` if a rule is undefined or defined twice, or a token is `""`.

## Outcomes
| `find` returns | It means |
|-|-|
| `:ambiguous(example)` | `example.tokens` has the two trees `example.first` and `example.second`, and no shorter input has two. |
| `:none_up_to(length)` | No input of up to `max_length` tokens has two trees. This says nothing about longer ones. |
| `:out_of_budget(finished)` | The same, but only up to `finished` tokens. It's `none` if not even the empty input was finished. |

A tree is a list of `nodes` in preorder, with the root first. Each node has a `symbol`, a `span` of the tokens, the positions of its `children` and, if it's a rule, the `alternative` that it uses.

`example.fork` is the first node where the trees part: its `rule` covers the same `span` in both, by different alternatives or with the tokens divided differently. `fork.node` is its position in both trees.

## The budget
A step is about the work of building one string for a rule, or for the start of an alternative. Writing out an example's trees takes steps too. Reading the grammar doesn't, and nor do rules that are in no complete parse. The same grammar and limits always give the same outcome.

Ten million steps take one to three seconds and up to about 1 GB. They finish JSON's grammar up to 15 tokens, and expressions with 15 levels of precedence up to 12. The number of strings usually grows exponentially with their length, so use one token for a whole class, such as `"digit"`, where you can.

## What's proved, checked and tested
**Checked on every call:** an example's two trees follow the grammar from its start rule, have exactly its tokens, and differ, and its fork is a rule that covers the same tokens in two ways. It's proved that `find` returns no example that breaks this (src/meaning.stet has the definitions). A slip in the search would be a panic, and not a false report. That the search finds examples at all, and doesn't panic, is only tested.

**Proved:** every search ends, on any grammar. `:none_up_to` has the maximum length, and `:out_of_budget` has less. The step counter refuses to go over its budget. That the search charges all its work to that counter is only tested, and its time and memory are only measured.

**Only tested:**
- No shorter example exists, no example is longer than the maximum, and the lengths that are called finished have no ambiguity. These are compared with a model that counts every input's trees, on thousands of small grammars, and on random ones at budgets from zero up.
- Rules that are in no complete parse don't change the outcome or its cost.
- The fork is the first one, the nodes are in preorder, faulty grammars are refused, and the text shows what the example holds.
- Grammars of 100,000 rules, and ones whose shortest inputs or trees are exponentially large (test/large.stet).
