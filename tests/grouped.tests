// Examples of what groups save, and of what they mustn't hide.
import ambiguity {
  DeclarationError, Declarations, Example, Fork, GrammarError, GroupError, Span, find, find_grouped,
  find_with,
}
import ./helpers/searching { example_in, million, outcome_of }
import ./helpers/shorthand { declarations_of, grammar_of, groups_of, tokens_of }

// The alternatives of one rule that the two trees use.
fn alternatives_in(example: Example, rule: Str) -> List<Size> {
  nodes = (example.first.nodes + example.second.nodes).filter(node => node.symbol == :rule(rule))
  Set.of(nodes.filter_map(node => node.alternative)).keys().sorted()
}

const digits = "Digits = Digit | Digits Digit; Digit = 0 | 1 | 2 | 3 | 4 | 5 | 6 | 7 | 8 | 9"

test "a group of ten digits clears numbers of 30 tokens" {
  text = "Number = Digits | Digits . Digits; {digits}"
  expect outcome_of(text, "", "0 1 2 3 4 5 6 7 8 9", 30) == :none_up_to(30)
  expect find_grouped(grammar_of(text), Declarations {}, [], 30, million) == :out_of_budget(5)
  expect find(grammar_of(text), 30, million) == :out_of_budget(5)
}

test "an example is written with a group's first, and has the author's numbers" {
  example = example_in("Time = Digits Digits; {digits}", "", "7 0 1 2 3 4 5 6 8 9", 10)
  expect example.tokens == tokens_of("7 7 7") and example.fork.rule == "Time"
  expect alternatives_in(example, "Digit") == [7]
}

const sums = "E = E + E | E - E | id | num"

test "several groups apply at once" {
  example = example_in(sums, "", "- +; num id", 9)
  expect example.tokens == tokens_of("num - num - num")
  expect example.fork == Fork { rule: "E", span: Span { start: 0, end: 5 }, node: 0 }
  expect alternatives_in(example, "E") == [1, 3]
}

const statements = "S = if ( E ) S | if ( E ) S else S | E semi;"
  + "E = E < E | E > E | E <= E | E >= E | E + E | E - E | E * E | E / E | E % E | ( E )"
  + " | id | num | str | chr"

const levels = "E left 0 1 2 3; E left 4 5; E left 6 7 8"
const classes = "< > <= >=; + -; * / %; id num str chr"

test "groups and levels reach a dangling else" {
  example = example_in(statements, levels, classes, 15)
  expect example.tokens == tokens_of("if ( id ) if ( id ) id semi else id semi")
  expect example.fork == Fork { rule: "S", span: Span { start: 0, end: 13 }, node: 0 }
}

test "groups, levels and a pair clear it" {
  expect outcome_of(statements, "{levels}; S pair 0 1", classes, 15) == :none_up_to(15)
}

test "a faulty group is refused, whatever the budget" {
  budget = each(0, million)
  expect outcome_of(sums, "", "id name", 9, budget) fails GroupError(:unknown_token("name"))
  expect outcome_of(sums, "", "id E", 9, budget) fails GroupError(:unknown_token("E"))
  expect outcome_of(sums, "", "id num id", 9, budget) fails GroupError(:listed_twice("id"))
  expect outcome_of(sums, "", "id num; num", 9, budget) fails GroupError(:listed_twice("num"))
}

test "faults in the grammar, levels and pairs come before one in a group" {
  expect outcome_of("E = T", "E left 5", "name", 9) fails GrammarError(:undefined_rule(_))
  expect outcome_of(sums, "E left 2", "name", 9) fails DeclarationError(:not_open(_))
  expect outcome_of(sums, "E pair 0 1", "name", 9) fails DeclarationError(:mismatched_pair(_))
}

test "a group of one token, or of none, changes nothing" {
  budget = each(0, 10, 100, million)
  expect outcome_of(sums, "", "; num", 9, budget) == find(grammar_of(sums), 9, budget)
}

// Passing over all of each group's rest would clear these, or give a longer example.
fn hidden_by(text: Str, declared: Str, grouped: Str) -> Text {
  example_in(text, declared, grouped, 9).tokens.join(" ")
}

test hidden_by {
  "E = id + E | id | E - E", "", "+ -"                              => "id + id - id"
  "E = E + E | E - E | - E | n", "E left 0 1", "+ -"                => "- n + n"
  "S = A | b; A = a | b", "", "a b"                                 => "b"
  "S = a | b | b | S S", "", "a b"                                  => "b"
  "E = E + E | E - E | n", "E left 0", "+ -"                        => "n - n + n"
  "S = if S | if S else S | if S or S | x", "S pair 0 1", "else or" => "if if x or x"
  "S = if S | if S else S | on S | on S else S | x", "S pair 0 1; S pair 2 3", "if on" => "if on x else x"
}

test "a token that isn't like its first doesn't stop the others from saving work" {
  text = "Number = 0 | Lead | Lead Digits; Lead = 1 | 2 | 3 | 4 | 5 | 6 | 7 | 8 | 9; {digits}"
  expect outcome_of(text, "", "1 0 2 3 4 5 6 7 8 9", 12) == :none_up_to(12)
}

test "a first stands in only for tokens that are written in the same rules" {
  text = "S = Hex | S Hex; Hex = Digit | a | b | c | d | e | f;"
    + "Digit = 0 | 1 | 2 | 3 | 4 | 5 | 6 | 7 | 8 | 9"
  expect outcome_of(text, "", "0 1 2 3 4 5 6 7 8 9 a b c d e f", 30) == :out_of_budget(7)
  expect outcome_of(text, "", "0 1 2 3 4 5 6 7 8 9; a b c d e f", 30) == :out_of_budget(18)
}

test "an unlike token is left out of the example if a shortest one can do without it" {
  text = each("E = E - E | E + E | n | ( - )", "E = E + E | E - E | n | ( - )")
  expect example_in(text, "", "+ -", 9).tokens == tokens_of("n + n + n")
}

test "an example that has an unlike token is kept if the budget runs out before a better one" {
  text = "S = b | b | a | a"
  var inputs = List<Text>()
  for budget in 0..100 {
    if outcome_of(text, "", "a b", 9, budget) is :ambiguous(example) {
      inputs.push(example.tokens.join(" "))
    }
  }

  inputs.dedup()
  expect inputs == ["b", "a"]
}

test "groups add nothing to the cost of applying levels" {
  grammar = grammar_of("E = E + E | E - E | E * E | E / E | n")
  declarations = declarations_of("E left 0 1; E left 2 3")
  budget: Size = each(0..200)
  is_applied = find_with(grammar, declarations, 9, budget) != :out_of_budget(none)
  outcome = find_grouped(grammar, declarations, groups_of("+ -; * /"), 9, budget)
  expect not is_applied or outcome != :out_of_budget(none)
}
