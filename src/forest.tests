import ../tests/helpers/shorthand { grammar_of, tree_of }
import ./binary { Part, binarize }

// The productions are numbered in the order P → L L, S → P E, L → a, L → b and E → nothing.
fn pairs() -> BinaryGrammar { binarize(grammar_of("S = L L E; L = a | b; E =")) }

fn Forest.leaf(edit self, part: Part) -> Stretch {
  @add_leaf(pairs(), PartId(pairs().parts.find(part) else panic("the grammar has this part")))
}

// Adds all four phrases of S.
fn Forest.add_pairs(edit self) -> Stretch {
  nothing = @leaf(:nothing)
  (a, b) = (@leaf(:token("a")), @leaf(:token("b")))
  letters = Stretch { ..@add_product(ProductionId(2), nothing, a), count: 2 }
  _ = @add_product(ProductionId(3), nothing, b)
  prefixes = @add_product(ProductionId(0), letters, letters)
  @add_product(ProductionId(1), prefixes, @add_product(ProductionId(4), nothing, nothing))
}

test "a product has every left phrase followed by every right one" {
  var forest = Forest.new(), budget = Budget.new(100)
  phrases = forest.add_pairs()
  expect phrases.count == 4 and phrases.length == 2

  (offset, expected) = each((0, ["a", "a"]), (1, ["a", "b"]), (2, ["b", "a"]), (3, ["b", "b"]))
  tokens = forest.spell(phrases.first + offset, edit budget)
  expect tokens.map(token => pairs().parts[token]) == expected.map(text => Part.token(text))
}

test "a tree has no trace of prefixes or padding" {
  var forest = Forest.new(), budget = Budget.new(100)
  phrases = forest.add_pairs()
  expect forest.tree(pairs(), phrases.first + 1, edit budget)
    == tree_of("S:0 ( L:0 ( a ) L:1 ( b ) E:0 ( ) )")
}

test "a fingerprint depends on the tokens and their order, and not on how they were joined" {
  var forest = Forest.new()
  (a, b, nothing) = (forest.leaf(:token("a")), forest.leaf(:token("b")), forest.leaf(:nothing))
  join = ProductionId(0)
  ab = forest.add_product(join, a, b)
  ba = forest.add_product(join, b, a)
  ab_a = forest.add_product(join, ab, a)
  a_ba = forest.add_product(join, a, forest.add_product(join, ba, nothing))
  expect forest.fingerprints[ab_a.first] == forest.fingerprints[a_ba.first]
  expect forest.fingerprints[ab.first] != forest.fingerprints[ba.first]
}

test "writing out a phrase is work" {
  var forest = Forest.new(), budget = Budget.new(3)
  phrases = forest.add_pairs()
  if each(true, false) {
    expect forest.spell(phrases.first, edit budget) fails OutOfBudget {}
  } else {
    expect forest.tree(pairs(), phrases.first, edit budget) fails OutOfBudget {}
  }
}
