// Odd grammars, declarations and groups that a caller may still pass.
import ambiguity {
  DeclarationError, Declarations, Grammar, GrammarError, Rule, find, find_grouped, find_with,
  unused_rules,
}
import ./helpers/searching { example_in, million, outcome_of }
import ./helpers/shorthand { grammar_of, groups_of, tokens_of }

test "a start rule with no alternatives is cleared at no cost, and is unused" {
  grammar = Grammar { start: "S", rules: [Rule { name: "S", alternatives: [] }] }
  expect find(grammar, 5, each(0, million)) == :none_up_to(5)
  expect unused_rules(grammar, 5) == ["S"]
}

test "two tokens differ from one that has the same letters" {
  expect find(grammar_of("S = a b | ab"), 5, million) == :none_up_to(5)
}

test "of three faults, all four functions report the same one" {
  grammar = Grammar { ..grammar_of("S = T; S = a"), start: "X" }
  nothing = Declarations {}
  expect find(grammar, 5, million) fails :duplicate_rule("S")
  expect find_with(grammar, nothing, 5, million) fails GrammarError(:duplicate_rule("S"))
  expect find_grouped(grammar, nothing, [], 5, million) fails GrammarError(:duplicate_rule("S"))
  expect unused_rules(grammar, 5) fails :duplicate_rule("S")
  expect "{GrammarError.duplicate_rule("S")}" == "the rule S is defined twice"
}

test "a faulty level is refused on no budget, though no parse reaches its rule" {
  shown = ("{outcome_of("S = a; U = u", "U left 0", budget: 0)}") catch DeclarationError(error) {
    "{error}"
  }

  expect shown == "U #0 has a level, but is open on neither side"
}

test "an empty level rules nothing out, and a pair may be given twice" {
  text = "S = if S | if S else S | x"
  expect example_in(text, "S left", max_length: 9).tokens == tokens_of("if if x else x")
  expect outcome_of(text, "S left; S pair 0 1; S pair 0 1", max_length: 9) == :none_up_to(9)
}

test "a group's first may have a rule's name" {
  rule = Rule { name: "S", alternatives: [[:rule("S"), :rule("S")], [:token("S")], [:token("t")]] }
  grammar = Grammar { start: "S", rules: [rule] }
  expect find_grouped(grammar, Declarations {}, groups_of("S t"), 5, million) is :ambiguous(example)
    and example.tokens == tokens_of("S S S")
    and example.fork.node == 0
}

test "a first that no parse reaches doesn't hide the rest of its group" {
  expect example_in("S = a | a; U = u", "", "u a", 5).tokens == ["a"]
}

test "a rule that needs one more token than was finished is unused at that length" {
  grammar = grammar_of("S = a S | b S | K | ; K = k k k k k k k k k")
  expect find(grammar, 30, 1000) == :out_of_budget(8)
  expect unused_rules(grammar, 8) == ["K"]
  expect unused_rules(grammar, 9).is_empty()
}
