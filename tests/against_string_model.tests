// Compares the search with a model on grammars of a realistic size, whose clashes lie deep.
import ambiguity { Grammar, find }
import random
import ./helpers/generators { random_grammar, random_notation }
import ./helpers/searching { million, raise_budget }
import ./models/inputs { shortest_ambiguous }
import ./models/strings { Survey, survey }

// Searches as far as the model can afford to, and returns what the model found.
fn expect_agreement(grammar: Grammar) -> Survey {
  expected = survey(grammar, max_length: 24, max_strings: 3000)
  outcome = find(grammar, expected.length, million)
  if expected.ambiguous.is_empty() {
    expect outcome == :none_up_to(expected.length)
    return expected
  }

  expect outcome is :ambiguous(example) and expected.ambiguous.has(example.tokens)
  expect find(grammar, 1000, million) is :ambiguous(same) and expected.ambiguous.has(same.tokens)
  if Size.of(expected.length - 1) is some(shorter) {
    expect find(grammar, shorter, million) == :none_up_to(shorter)
  }

  _ = raise_budget(
    percent: 50,
    max_length: 1000,
    really_clear: expected.length - 1,
    search: budget => find(grammar, 1000, budget),
  )

  expected
}

test "the two models agree" (seed: u64) {
  var rng = random.new(seed)
  grammar = random_grammar(edit rng)
  expect Set.of(survey(grammar, 5, million).ambiguous) == Set.of(shortest_ambiguous(grammar, 5))
}

test "it agrees with the model on random notations" (seed: u64) {
  set_time_limit(120s)
  var rng = random.new(seed)
  _ = expect_agreement(random_notation(edit rng))
}

test "it agrees with the model on notations whose examples have every length up to 20" {
  set_time_limit(120s)
  var rng = random.new(1), lengths = Set<Int>(), cleared_deep = 0
  for _ in 0..400 {
    found = expect_agreement(random_notation(edit rng))
    if not found.ambiguous.is_empty() {
      lengths.add(found.length)
    } else if found.length >= 12 {
      cleared_deep += 1
    }
  }

  expect every length in 1..=20 { lengths.has(length) }
  expect cleared_deep > 200
}
