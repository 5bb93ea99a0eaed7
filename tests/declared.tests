// Examples of what levels and nearest pairs settle, and what they leave.
import ambiguity { Alternative, DeclarationError, Example, Fork, GrammarError, NearestPair, Span }
import ./helpers/searching { example_in, million, outcome_of }
import ./helpers/shorthand { tokens_of, tree_of }

fn has_tree(example: Example, tree: Str) -> Bool {
  example.first == tree_of(tree) or example.second == tree_of(tree)
}

const arithmetic = "E = E + E | E * E | n"

test "two levels settle sums and products" {
  expect outcome_of(arithmetic, "E left 0; E left 1", max_length: 11) == :none_up_to(11)
}

fn refusal(declared: Str, budget: Size) -> DeclarationError? {
  _ = outcome_of(
    arithmetic,
    declared,
    max_length: 11,
    budget: budget,
  ) catch DeclarationError(error) {
    return error
  }

  none
}

test "a faulty declaration is refused, whatever the budget" {
  budget = each(0, million)
  expect refusal("E left 0; E right 0", budget)
    == :listed_twice(Alternative { rule: "E", number: 0 })
  expect refusal("E left 2", budget) == :not_open(Alternative { rule: "E", number: 2 })
  expect refusal("E left 3", budget) == :unknown_alternative(Alternative { rule: "E", number: 3 })
  expect refusal("E pair 0 1", budget)
    == :mismatched_pair(NearestPair { rule: "E", short: 0, long: 1 })
}

test "a fault in the grammar comes before one in its declarations" {
  expect outcome_of("E = E + T | n", "X left 0", max_length: 5) fails GrammarError(
    :undefined_rule(_)
  )
}

test "an operator that has no level is still ambiguous" {
  example = example_in("E = E + E | - E | n", "E left 0", max_length: 9)
  expect example.tokens == tokens_of("- n + n")
  expect example.fork == Fork { rule: "E", span: Span { start: 0, end: 4 }, node: 0 }
}

test "levels don't hide a cast that looks like a subtraction" {
  example =
    example_in("E = E - E | - E | ( id ) E | ( E ) | id", "E left 0; E right 1 2", max_length: 7)
  expect example.tokens == tokens_of("( id ) - id") and example.fork.node == 0
  expect Set.of([example.first.nodes[0].alternative, example.second.nodes[0].alternative])
    == Set.of([0, 2])
}

const comparisons = "S = E | n < n < n; E = E < E | n"

test "an input has no tree through a level that doesn't group" {
  expect outcome_of(comparisons, "E neither 0", max_length: 9) == :none_up_to(9)
}

test "an example's trees group as their level says" {
  (declared, tree) = each(
    ("E left 0", "S:0 ( E:0 ( E:0 ( E:1 ( n ) < E:1 ( n ) ) < E:1 ( n ) ) )"),
    ("E right 0", "S:0 ( E:0 ( E:1 ( n ) < E:0 ( E:1 ( n ) < E:1 ( n ) ) ) )"),
  )

  example = example_in(comparisons, declared, max_length: 9)
  expect example.tokens == tokens_of("n < n < n") and example.fork.rule == "S"
  expect has_tree(example, tree)
}

test "a loose prefix may follow a tight operator, and takes all that comes after it" {
  (rule, declared) = ("E = not E | E + E | n", "E right 0; E left 1")
  expect outcome_of(rule, declared, max_length: 10) == :none_up_to(10)

  example = example_in("S = E | n + not n + n; {rule}", declared, max_length: 10)
  expect example.tokens == tokens_of("n + not n + n") and example.fork.rule == "S"
  expect has_tree(example, "S:0 ( E:1 ( E:2 ( n ) + E:0 ( not E:1 ( E:2 ( n ) + E:2 ( n ) ) ) ) )")
}

test "a pair settles a dangling else, through other rules too" {
  text = "S = If | Loop | x; If = if c S | if c S else S; Loop = while c S"
  expect example_in(text, "", max_length: 15).tokens == tokens_of("if c if c x else x")
  expect outcome_of(text, "If pair 0 1", max_length: 15) == :none_up_to(15)

  example =
    example_in("Top = S | if c while c if c x else x; {text}", "If pair 0 1", max_length: 15)
  inner = "S:0 ( If:1 ( if c S:2 ( x ) else S:2 ( x ) ) )"
  expect has_tree(example, "Top:0 ( S:0 ( If:0 ( if c S:1 ( Loop:0 ( while c {inner} ) ) ) ) )")
}

test "pairs can't settle an else that two statements share, until they share a head too" {
  text = "S = if c S | if c S else S | while c S | while c S else S | x"
  expect outcome_of(text, "S pair 0 1; S pair 2 3", max_length: 12) is :ambiguous(example)
    and example.tokens == tokens_of("if c while c x else x")
  expect outcome_of(text, "S pair 0 3", max_length: 12) fails DeclarationError(:mismatched_pair(_))

  rewritten = "S = Head S | Head S else S | x; Head = if c | while c"
  expect outcome_of(rewritten, "S pair 0 1", max_length: 12) == :none_up_to(12)
}

test "an alternative may be in a pair and in a level" {
  text = "E = if E | if E else E | E + E | n"
  expect outcome_of(text, "E right 0 1; E left 2; E pair 0 1", max_length: 11) == :none_up_to(11)
  expect example_in(text, "E pair 0 1", max_length: 11).tokens == tokens_of("if n + n")
  expect example_in(text, "E right 0 1; E left 2", max_length: 11).tokens
    == tokens_of("if if n else n")
}

test "levels don't reach an operator that's written in another rule" {
  example = example_in("E = E + E | Negation | n; Negation = - E", "E left 0", max_length: 9)
  expect example.tokens == tokens_of("- n + n")
}

test "2,000 levels use up a small budget" {
  operators = List.filled_by(2000, i => "E o{i} E").join(" | ")
  declared = List.filled_by(2000, i => "E left {i}").join("; ")
  expect outcome_of("E = {operators} | ( E ) | n", declared, max_length: 12, budget: 100_000)
    is :out_of_budget(_)
}
