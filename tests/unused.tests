// Examples of rules that are in no complete parse, and a comparison with a plain model.
import ambiguity { Grammar, Reference, Rule, Symbol, find, unused_rules }
import random
import ../src/notation { grammar_of }
import ./grammars { random_grammar, random_notation }

fn unused_in(text: Str, max_length: Size) -> Text {
  unused_rules(grammar_of(text), max_length).join(" ")
}

const cluttered = "S = x | B A | ( C ); D = d; A = a; C = c c; B = B b"

test unused_in {
  cluttered, 1 << 56                    => "D A B"
  cluttered, 4                          => "D A B"
  cluttered, 3                          => "D A C B"
  cluttered, 0                          => "S D A C B"
  "S = A A; A = a A |", 0               => ""
  // A cycle that adds no tokens is used only if something leads into it.
  "S = A; A = B |; B = A; C = C | A", 0 => "C"
}

test "a rule with no base case is listed, and a search still clears it" {
  text = each("S = x | print E; E = E + E | ( E )", "E = E + E | E * E | ( E )")
  expect unused_in(text, 30) == "E"
  expect "{find(grammar_of(text), 30, 1_000_000)}"
    == "No input of up to 30 tokens has two parse trees."
}

test "a token doesn't use the rule that has its name" {
  rules = [Rule { name: "x", alternatives: [] }, Rule { name: "S", alternatives: [[:token("x")]] }]
  expect unused_rules(Grammar { start: "S", rules }, 1) == ["x"]
}

test "a faulty grammar is refused as a search refuses it" {
  grammar = grammar_of("S = A A; A = a A |; U = V")
  expect unused_rules(grammar, 0) fails :undefined_rule(Reference { name: "V", used_in: "U" })
  expect find(grammar, 0, 1000) fails :undefined_rule(Reference { name: "V", used_in: "U" })
}

// All that the model keeps of a parse.
data Summary { length: Int, has_target: Bool }

// Collects the summaries of each rule's parses, until there are no more.
fn is_used(grammar: Grammar, target: Str, max_length: Size) -> Bool {
  var parses = Map.of(grammar.rules, rule => (rule.name, Set<Summary>())), has_grown = true
  while has_grown {
    has_grown = false
    for rule in grammar.rules {
      for symbols in rule.alternatives {
        for found in summaries_of(symbols, parses, max_length) {
          summary = Summary { ..found, has_target: found.has_target or rule.name == target }
          if parses[rule.name].add(summary) { has_grown = true }
        }
      }
    }
  }

  parses[grammar.start].any(summary => summary.has_target)
}

fn summaries_of(
  symbols: [Symbol],
  parses: Map<Text, Set<Summary>>,
  max_length: Size,
) -> Set<Summary> {
  [symbol, ..] = symbols else return Set.of([Summary { length: 0, has_target: false }])
  starts = match symbol {
    :token(_) => Set.of([Summary { length: 1, has_target: false }])
    :rule(name) => copy parses[name]
  }

  var summaries = Set<Summary>()
  for end in summaries_of(symbols[1..], parses, max_length) {
    for start in starts {
      length = start.length + end.length
      if length > max_length { continue }
      summaries.add(Summary { length, has_target: start.has_target or end.has_target })
    }
  }

  summaries
}

test "the unused rules are those that the model finds in no parse" (seed: u64) {
  set_time_limit(120s)
  var rng = random.new(seed)
  grammar = if each(true, false) { random_grammar(edit rng) } else { random_notation(edit rng) }
  max_length = rng.below(10)
  names = grammar.rules.map(rule => rule.name)
  expect unused_rules(grammar, max_length)
    == names.filter(name => not is_used(grammar, name, max_length))
}
