// Examples of rules that are in no complete parse, and a comparison with a plain model.
import ambiguity { Grammar, Reference, Rule, find, unused_rules }
import random
import ./helpers/generators { random_grammar, random_notation }
import ./helpers/searching { million }
import ./helpers/shorthand { grammar_of }
import ./models/usage { is_used }

fn unused_in(text: Str, max_length: Size) -> Text {
  unused_rules(grammar_of(text), max_length).join(" ")
}

const cluttered = "S = x | B A | ( C ); D = d; A = a; C = c c; B = B b"

test unused_in {
  cluttered, 1 << 56                    => "D A B"
  cluttered, 4                          => "D A B"
  cluttered, 3                          => "D A C B"
  cluttered, 0                          => "S D A C B"
  "S = A A; A = a A |", 0               => ""
  // A cycle that adds no tokens is used only if something leads into it.
  "S = A; A = B |; B = A; C = C | A", 0 => "C"
}

test "a rule with no base case is listed, and a search still clears it" {
  text = each("S = x | print E; E = E + E | ( E )", "E = E + E | E * E | ( E )")
  expect unused_in(text, 30) == "E"
  expect "{find(grammar_of(text), 30, million)}"
    == "No input of up to 30 tokens has two parse trees."
}

test "a token doesn't use the rule that has its name" {
  rules = [Rule { name: "x", alternatives: [] }, Rule { name: "S", alternatives: [[:token("x")]] }]
  expect unused_rules(Grammar { start: "S", rules }, 1) == ["x"]
}

test "a faulty grammar is refused as a search refuses it" {
  grammar = grammar_of("S = A A; A = a A |; U = V")
  expect unused_rules(grammar, 0) fails :undefined_rule(Reference { name: "V", used_in: "U" })
  expect find(grammar, 0, 1000) fails :undefined_rule(Reference { name: "V", used_in: "U" })
}

test "the unused rules are those that the model finds in no parse" (seed: u64) {
  set_time_limit(120s)
  var rng = random.new(seed)
  grammar = if each(true, false) { random_grammar(edit rng) } else { random_notation(edit rng) }
  max_length = rng.below(10)
  names = grammar.rules.map(rule => rule.name)
  expect unused_rules(grammar, max_length)
    == names.filter(name => not is_used(grammar, name, max_length))
}
