import ../tests/helpers/shorthand { grammar_of, tokens_of, tree_of }

fn sums() -> Grammar { grammar_of("S = x E; E = E + E | n") }

fn sum_example() -> Example {
  Example {
    tokens: tokens_of("x n + n + n"),
    first: tree_of("S:0 ( x E:0 ( E:0 ( E:1 ( n ) + E:1 ( n ) ) + E:1 ( n ) ) )"),
    second: tree_of("S:0 ( x E:0 ( E:1 ( n ) + E:0 ( E:1 ( n ) + E:1 ( n ) ) ) )"),
    fork: Fork { rule: "E", span: Span { start: 1, end: 6 }, node: 2 },
  }
}

test "two ways to divide one alternative are genuine" { expect is_genuine(sums(), sum_example()) }

test "two alternatives that derive nothing are genuine" {
  example = Example {
    tokens: [],
    first: tree_of("S:0 ( )"),
    second: tree_of("S:1 ( )"),
    fork: Fork { rule: "S", span: Span { start: 0, end: 0 }, node: 0 },
  }

  expect is_genuine(grammar_of("S = |"), example)
}

test "an example is refused for a grammar that it doesn't follow" {
  text = each(
    "S = x E; E = n | E + E",
    "S = x E; E = E + E",
    "S = x E; E = E - E | n",
    "S = x E; E = E + E + | n",
    "S = x E",
    "T = S; S = x E; E = E + E | n",
  )

  expect not is_genuine(grammar_of(text), sum_example())
}

test "an example is refused if its tokens aren't its trees'" {
  tokens = tokens_of(each("x n + n + m", "x n + n +", "x n + n + n n", ""))
  expect not is_genuine(sums(), Example { ..sum_example(), tokens })
}

test "an example is refused if its trees are the same" {
  example = sum_example()
  expect not is_genuine(sums(), Example { ..example, second: example.first })
}

test "an example is refused if its fork is anywhere else" {
  example = sum_example()
  fork = each(
    Fork { ..example.fork, rule: "S" },
    Fork { ..example.fork, span: Span { start: 0, end: 6 } },
    Fork { rule: "S", span: Span { start: 0, end: 6 }, node: 0 },
    Fork { rule: "E", span: Span { start: 1, end: 4 }, node: 3 },
    Fork { ..example.fork, node: 99 },
  )

  expect not is_genuine(sums(), Example { ..example, fork })
}

type Damage = symbol | alternative | start | end | extra_child | cycle

test "an example is refused if any node of either tree is damaged" {
  var example = sum_example()
  edit tree = if each(true, false) { example.first } else { example.second }
  at = each(0..12)
  edit node = tree.nodes[at]
  match each(Damage.all) {
    :symbol => node.symbol = :token("y")
    :alternative => node.alternative = if node.alternative == 0 { 1 } else { 0 }
    :start => node.span.start += 1
    :end => node.span.end += 1
    :extra_child => node.children.push(11)
    :cycle => node.children = [at]
  }

  expect not is_genuine(sums(), example)
}
