// Compares searches that have declarations with the model of standing trees.
import ambiguity { Declarations, Grammar, Outcome, Rule, Symbol, find, find_with }
import random { Rng }
import ./helpers/generators {
  random_declarations, random_grammar, random_input, random_notation, random_operators,
}
import ./helpers/searching { cleared, million, raise_budget }
import ./helpers/shorthand { declarations_of, grammar_of }
import ./models/standing { Model }

// One in four has empty alternatives and cycles.
fn random_model(edit rng: Rng) -> Model {
  grammar = if rng.below(4) == 0 { random_grammar(edit rng) } else { random_operators(edit rng) }
  Model { declarations: random_declarations(edit rng, grammar), grammar }
}

fn search(model: Model, max_length: Size, budget: Size) -> Outcome {
  find_with(model.grammar, model.declarations, max_length, budget)
}

// Searches as far as the model can afford to, if it can afford any length.
fn expect_agreement(model: Model, max_length: Size) -> Outcome? {
  expected = try model.survey(max_length, max_tries: 5000)
  outcome = search(model, expected.length, million)
  if outcome is :ambiguous(example) {
    expect expected.ambiguous.has(example.tokens)
    expect model.stands(example.first) and model.stands(example.second)
  } else {
    expect expected.ambiguous.is_empty() and outcome == :none_up_to(expected.length)
  }

  outcome
}

test "it agrees with the model on random declarations" (seed: u64) {
  set_time_limit(120s)
  var rng = random.new(seed)
  _ = expect_agreement(random_model(edit rng), rng.below(10))
}

test "it agrees with the model where declarations settle all of a grammar, or only some" {
  set_time_limit(120s)
  var rng = random.new(1), settled = 0, lengthened = 0
  for _ in 0..600 {
    model = random_model(edit rng)
    :ambiguous(plain) = find(model.grammar, 8, million) else continue
    match expect_agreement(model, 8) {
      some(:none_up_to(length)) if length >= plain.tokens.size => settled += 1
      some(:ambiguous(example)) if example.tokens.size > plain.tokens.size => lengthened += 1
      else => {}
    }
  }

  expect settled > 100 and lengthened > 20
}

// Spelling an input out as a second way to start makes it ambiguous if it has even one standing
// tree. So this also sees a tree that's wrongly lost or kept where there's no rival.
test "it agrees with the model on whether an input has any standing tree" {
  set_time_limit(120s)
  var rng = random.new(2), standing = 0, ruled_out = 0
  for _ in 0..4000 {
    var model = random_model(edit rng)
    input = random_input(edit rng, model.grammar) else continue
    if input.size < 4 or search(model, input.size, million) is :ambiguous(_) { continue }

    alternatives: List<List<Symbol>> = [
      [:rule(model.grammar.start)],
      input.map(text => Symbol.token(text)),
    ]
    model.grammar = Grammar {
      start: "Top",
      rules: model.grammar.rules + [Rule { name: "Top", alternatives }],
    }

    match expect_agreement(model, input.size) {
      some(:ambiguous(_)) => standing += 1
      some(:none_up_to(length)) if length == input.size => ruled_out += 1
      else => {}
    }
  }

  expect standing > 200 and ruled_out > 10
}

test "whatever the budget, a search with declarations claims only finished lengths" (seed: u64) {
  set_time_limit(120s)
  var rng = random.new(seed)
  model = random_model(edit rng)
  unlimited = search(model, 7, million)
  outcome = raise_budget(
    percent: 10,
    max_length: 7,
    really_clear: cleared(unlimited),
    search: budget => search(model, 7, budget),
  )
  expect outcome == unlimited
}

test "declaring nothing gives the same outcome as find, at any budget" (seed: u64) {
  var rng = random.new(seed)
  grammar = if rng.below(2) == 0 { random_grammar(edit rng) } else { random_notation(edit rng) }
  max_length = rng.below(25)
  for budget in [0, rng.below(30), rng.below(300), rng.below(3000)] {
    expect find_with(grammar, Declarations {}, max_length, budget)
      == find(grammar, max_length, budget)
  }
}

test "declarations on rules that are in no complete parse change nothing, and cost nothing" (
  seed: u64,
) {
  var rng = random.new(seed)
  model = random_model(edit rng)
  useless = grammar_of("U = U + U | U * U | if U | if U else U | u; Endless = n Endless")
  declared = declarations_of("U left 0; U neither 1; U pair 2 3")

  var cluttered = copy model
  for edit rule in cluttered.grammar.rules {
    rule.alternatives.push([:rule("U"), :rule("Endless")])
  }

  cluttered.grammar.rules = useless.rules + cluttered.grammar.rules
  cluttered.declarations.levels = declared.levels + model.declarations.levels
  cluttered.declarations.pairs = declared.pairs + model.declarations.pairs

  budget = each(0, 30, 100, 300, million)
  expect search(cluttered, 8, budget) == search(model, 8, budget)
}
