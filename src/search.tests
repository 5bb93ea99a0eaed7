import random
import ../tests/grammars { random_grammar, random_notation }
import ./binary { binarize }
import ./notation { grammar_of }

// With 0 every fingerprint is the same, and with 1 the order of the tokens is ignored.
test "fingerprints that collide don't change the answer" (seed: u64) {
  var rng = random.new(seed)
  grammar = binarize(random_grammar(edit rng))
  colliding = Forest.new(multiplier: each(0, 1))
  var one = Budget.new(10_000_000), other = Budget.new(10_000_000)
  expect search(grammar, 6, edit one, colliding) == search(grammar, 6, edit other)
}

fn search_of(text: Str, max_length: Size, steps: Size) -> Search {
  Search.new(binarize(grammar_of(text)), max_length, steps, Forest.new())
}

fn steps_to_clear(text: Str, max_length: Size) -> Int {
  var budget = Budget.new(1000)
  expect search(binarize(grammar_of(text)), max_length, edit budget) == :none_up_to(max_length)
  1000 - budget.steps_left
}

test "a search pays a step for each use that a run is offered to, each job and each string" {
  expect steps_to_clear("S = a", 1) == 2 + 1 + 1
  expect steps_to_clear("S = a | b | c", 1) == 6 + 3 + 3
  expect steps_to_clear("S = A A; A = a | b | c", 2) == 8 + 4 + 12
  expect steps_to_clear("S = a S |", 5) == 9 + 6 + 6
}

test "a search never holds more strings and jobs than it has paid for" {
  text = each("S = W W W; W = a | b | c | d | e | f", "S = A B; A = a A |; B = b B |")
  steps: Size = each(0..100)
  var state = search_of(text, 99, steps)
  expect state.run() fails OutOfBudget {}

  strings = state.forest.fingerprints.size - state.grammar.parts.count(part => part.is_leaf())
  expect strings + state.jobs.size <= steps - state.budget.steps_left
}

// Every pair of runs gets a job, so a run that's split makes the cost grow with its square.
test "a part has one run for each length that's finished" (seed: u64) {
  var rng = random.new(seed)
  grammar = if each(true, false) { random_grammar(edit rng) } else { random_notation(edit rng) }
  var state = Search.new(binarize(grammar), 24, 5000, Forest.new())
  _ = state.run() catch OutOfBudget(_) {}

  for part, runs in state.runs {
    context = state.bounds.contexts[part] else continue
    lengths = runs.map(run => run.length).filter(length => context.length + length < state.total)
    expect Set.of(lengths).size == lengths.size
  }
}
