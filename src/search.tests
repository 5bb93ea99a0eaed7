import random
import ../tests/helpers/generators { random_grammar, random_notation }
import ../tests/helpers/shorthand { grammar_of }
import ./binary { binarize }

// With 0 every fingerprint is the same, and with 1 the order of the tokens is ignored.
test "fingerprints that collide don't change the answer" (seed: u64) {
  var rng = random.new(seed)
  grammar = binarize(random_grammar(edit rng))
  colliding = Forest.new(multiplier: each(0, 1))
  var one = Budget.new(10_000_000), other = Budget.new(10_000_000)
  expect search(grammar, 6, edit one, colliding) == search(grammar, 6, edit other)
}

fn search_of(text: Str, max_length: Size, steps: Size) -> Search {
  Search.new(binarize(grammar_of(text)), max_length, steps, Forest.new())
}

fn steps_to_clear(text: Str, max_length: Size) -> Int {
  var budget = Budget.new(1000)
  expect search(binarize(grammar_of(text)), max_length, edit budget) == :none_up_to(max_length)
  1000 - budget.steps_left
}

test "a search pays a step for each use that a stretch is offered to, each batch and each string" {
  expect steps_to_clear("S = a", 1) == 2 + 1 + 1
  expect steps_to_clear("S = a | b | c", 1) == 6 + 3 + 3
  expect steps_to_clear("S = A A; A = a | b | c", 2) == 8 + 4 + 12
  expect steps_to_clear("S = a S |", 5) == 9 + 6 + 6
}

test "a search never holds more strings and batches than it has paid for" {
  text = each("S = W W W; W = a | b | c | d | e | f", "S = A B; A = a A |; B = b B |")
  steps: Size = each(0..100)
  var state = search_of(text, 99, steps)
  expect state.run() fails OutOfBudget {}

  strings = state.forest.fingerprints.size - state.grammar.parts.count(part => part.is_leaf())
  expect strings + state.batches.size <= steps - state.budget.steps_left
}

// Every pair of stretches gets a batch, so stretches have to be few for the strings that they hold.
test "a part's stretches of a finished length have at least 1, 2, 4, … strings" (seed: u64) {
  var rng = random.new(seed)
  grammar = if each(true, false) { random_grammar(edit rng) } else { random_notation(edit rng) }
  var state = Search.new(binarize(grammar), 24, 5000, Forest.new())
  _ = state.run() catch OutOfBudget(_) {}

  for part, stretches in state.stretches {
    context = state.bounds.contexts[part] else continue
    for at, stretch in stretches {
      if context.length + stretch.length >= state.total { continue }
      expect stretch.count
        >= 1 << stretches[..at].count(earlier => earlier.length == stretch.length)
    }
  }
}

test "a part's batches of one length make a stretch for each magnitude, smallest first" {
  var state =
    search_of("S = B B | A B | A A | x B | x A | x x | y y; A = a | b; B = c | d | e", 2, 1000)
  expect state.run() == :none_up_to(2)
  expect state.stretches[state.grammar.start].map(stretch => stretch.count)
    == [1 + 1, 3 + 2, 6 + 4, 9]
}
