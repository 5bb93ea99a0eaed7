import random
import ../tests/grammars { random_grammar }
import ./binary { binarize }

// With 0 every fingerprint is the same, and with 1 the order of the tokens is ignored.
test "fingerprints that collide don't change the answer" (seed: u64) {
  var rng = random.new(seed)
  grammar = binarize(random_grammar(edit rng))
  colliding = Forest.new(multiplier: each(0, 1))
  expect search(grammar, 6, 10_000_000, colliding) == search(grammar, 6, 10_000_000)
}
