// Ways for tests to search, and to look at the outcome.
import ambiguity { Example, Outcome, find, find_grouped, find_with }
import ./shorthand { declarations_of, grammar_of, groups_of }

// The budget of a search, unless its test needs another.
pub const million = 1_000_000

// Takes its arguments in shorthand. It calls `find_grouped` if it's given groups, or else
// `find_with` if it's given declarations, even if they're "". Otherwise it calls `find`.
pub fn outcome_of(
  text: Str,
  declared: Str? = none,
  grouped: Str? = none,
  max_length: Size = 20,
  budget: Size = million,
) -> Outcome {
  (grammar, declarations) = (grammar_of(text), declarations_of(declared else ""))
  if grouped is some(groups) {
    find_grouped(grammar, declarations, groups_of(groups), max_length, budget)
  } else if declared is not none {
    find_with(grammar, declarations, max_length, budget)
  } else {
    find(grammar, max_length, budget)
  }
}

pub fn example_in(
  text: Str,
  declared: Str? = none,
  grouped: Str? = none,
  max_length: Size = 20,
) -> Example {
  :ambiguous(example) =
    outcome_of(text, declared, grouped, max_length) else panic("no example was found")
  example
}

// The longest length that the outcome clears, or -1 if it clears none.
pub fn cleared(outcome: Outcome) -> Int {
  match outcome {
    :ambiguous(example) => example.tokens.size - 1
    :none_up_to(length) => length
    :out_of_budget(finished) => finished else -1
  }
}

// Raises the budget from 0 until it's enough, and returns that outcome. Until then, the length
// that's finished mustn't fall, go past `really_clear` or reach the maximum.
pub fn raise_budget<E>(
  percent: Size,
  max_length: Size,
  really_clear: Int,
  search: fn(Size) -> Outcome fails E,
) -> Outcome {
  var finished = -1, budget: Size = 0
  loop {
    outcome = search(budget)
    if outcome is not :out_of_budget(_) { return outcome }

    length = cleared(outcome)
    expect finished <= length <= really_clear and length < max_length
    finished = length
    budget += 1 + budget * percent / 100
  }
}
