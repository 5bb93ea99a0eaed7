// Compares the search with the model that tries every input, on small grammars.
import ambiguity { Grammar, Outcome, Rule, Symbol, find }
import random
import ./helpers/generators { random_grammar, random_substitutions }
import ./helpers/searching { cleared, million, raise_budget }
import ./models/inputs { shortest_ambiguous }

// Compares a search that has enough budget with the model, and returns what it found.
fn expect_agreement(grammar: Grammar, max_length: Size) -> Outcome {
  expected = shortest_ambiguous(grammar, max_length)
  outcome = find(grammar, max_length, million)
  match outcome {
    :ambiguous(example) => expect expected.has(example.tokens)
    else => expect expected.is_empty() and outcome == :none_up_to(max_length)
  }

  outcome
}

test "it agrees with the model on random grammars" (seed: u64) {
  var rng = random.new(seed)
  _ = expect_agreement(random_grammar(edit rng), rng.below(7))
}

test "it agrees with the model on grammars whose examples have every length up to 6" {
  set_time_limit(120s)
  var rng = random.new(1), lengths = Set<Int>(), all_clears = 0
  for _ in 0..1500 {
    match expect_agreement(random_grammar(edit rng), 6) {
      :ambiguous(example) => lengths.add(example.tokens.size)
      else => all_clears += 1
    }
  }

  expect lengths == Set.of([0, 1, 2, 3, 4, 5, 6]) and all_clears > 100
}

// Every set of one or two alternatives that have up to two of the symbols a, S and T.
fn small_rules(name: Str) -> List<Rule> {
  symbols: List<Symbol> = [:token("a"), :rule("S"), :rule("T")]
  var bodies: List<List<Symbol>> = [[]], rules = List<Rule>()
  for first in symbols {
    bodies.push([first])
    for second in symbols { bodies.push([first, second]) }
  }

  for at, body in bodies {
    rules.push(Rule { name, alternatives: [body] })
    for other in bodies[at..] { rules.push(Rule { name, alternatives: [body, other] }) }
  }

  rules
}

test "it agrees with the model on every small grammar of two rules" {
  set_time_limit(120s)
  for s in small_rules("S") {
    for t in small_rules("T") {
      _ = expect_agreement(Grammar { start: "S", rules: [s, t] }, 5)
    }
  }
}

test "whatever the budget, only finished lengths are claimed" (seed: u64) {
  var rng = random.new(seed)
  grammar = random_grammar(edit rng)
  unlimited = expect_agreement(grammar, 6)
  outcome = raise_budget(
    percent: 2,
    max_length: 6,
    really_clear: cleared(unlimited),
    search: budget => find(grammar, 6, budget),
  )
  expect outcome == unlimited
}

test "rules that are in no complete parse change nothing, and cost nothing" (seed: u64) {
  var rng = random.new(seed)
  grammar = random_grammar(edit rng)
  useless = [
    Rule { name: "Unreached", alternatives: [[:token("b")], [:token("b")], [:rule("R0")]] },
    Rule { name: "Twice", alternatives: [[], [], [:token("c"), :rule("Twice")]] },
    Rule { name: "Endless", alternatives: [[:rule("Endless")], [:token("a"), :rule("Endless")]] },
  ]

  var cluttered = Grammar { ..grammar, rules: useless + grammar.rules }
  for edit rule in cluttered.rules { rule.alternatives.push([:rule("Twice"), :rule("Endless")]) }

  budget = each(0, 10, 30, 100, million)
  expect find(cluttered, 8, budget) == find(grammar, 8, budget)
}

test "different strings are told apart at no cost, however long and regular they are" (seed: u64) {
  var rng = random.new(seed)
  grammar = random_substitutions(edit rng, depth: rng.below(57))

  // Each alternative has two uses, a batch and a string.
  budget = 4 * grammar.rules.sum(rule => rule.alternatives.size)
  expect find(grammar, 1 << 56, budget) == :none_up_to(1 << 56)
}
