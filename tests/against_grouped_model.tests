// Compares searches that have groups with the model of standing trees, which knows nothing of them.
import ambiguity { Declarations, find, find_with }
import random
import ./helpers/generators { random_grammar, random_notation }
import ./helpers/group_generators { Case, random_case, tokens_in }
import ./helpers/searching { cleared, million, raise_budget }
import ./models/standing { Model }

type Finding = clear | written_with_firsts | needs_the_rest

// Searches as far as the model can afford to, if it can afford any length.
fn expect_agreement(case: Case, max_length: Size) -> Finding? {
  expected = try case.model.survey(max_length, max_tries: 5000)
  outcome = case.search(expected.length, million)
  :ambiguous(example) = outcome else {
    expect expected.ambiguous.is_empty() and outcome == :none_up_to(expected.length)
    return :clear
  }

  expect expected.ambiguous.has(example.tokens)
  expect case.model.stands(example.first) and case.model.stands(example.second)

  rest = Set.of(case.groups.flat_map(group => copy group[1..]))
  if expected.ambiguous.all(input => rest.has_any(Set.of(input))) { return :needs_the_rest }
  expect not rest.has_any(Set.of(example.tokens))
  :written_with_firsts
}

test "it agrees with the model on random groups" (seed: u64) {
  set_time_limit(120s)
  var rng = random.new(seed)
  _ = expect_agreement(random_case(edit rng), rng.below(10))
}

test "it agrees with the model where groups would hide every shortest example, and where not" {
  set_time_limit(120s)
  var rng = random.new(1), counts = Map<Finding, Int>()
  for _ in 0..1000 {
    if expect_agreement(random_case(edit rng), 7) is some(finding) { counts.increment(finding) }
  }

  expect every finding in Finding.all { counts[finding] > 50 }
}

test "whatever the budget, a search with groups claims only finished lengths" (seed: u64) {
  set_time_limit(120s)
  var rng = random.new(seed)
  case = random_case(edit rng)
  ungrouped = find_with(case.model.grammar, case.model.declarations, 6, million)
  really_clear = cleared(ungrouped)
  outcome = raise_budget(
    percent: 25,
    max_length: 6,
    really_clear: really_clear,
    search: budget => case.search(6, budget),
  )
  match outcome {
    :ambiguous(example) => expect example.tokens.size == really_clear + 1
    else => expect ungrouped == :none_up_to(6)
  }
}

test "grouping like tokens costs just what leaving them out of the grammar does" (seed: u64) {
  var rng = random.new(seed)
  grammar = if rng.below(2) == 0 { random_grammar(edit rng) } else { random_notation(edit rng) }
  var case = Case { model: Model { grammar, declarations: Declarations {} } }
  for token in tokens_in(grammar) { case.add_group(edit rng, token, is_careless: false) }

  // An alternative that's written twice has copies that aren't passed over.
  if grammar.rules.any(rule => Set.of(rule.alternatives).size < rule.alternatives.size) { return }
  for budget in [0, rng.below(30), rng.below(300), rng.below(3000)] {
    expect case.search(20, budget) == find(grammar, 20, budget)
  }
}

test "groups of one token or none give the same outcome as find_with, at any budget" (seed: u64) {
  var rng = random.new(seed)
  var case = random_case(edit rng)
  case.groups = case.groups.map(group => copy group[..rng.below(2)])
  for budget in [0, rng.below(30), rng.below(300), rng.below(3000)] {
    expect case.search(9, budget)
      == find_with(case.model.grammar, case.model.declarations, 9, budget)
  }
}
