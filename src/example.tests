import ../tests/helpers/shorthand { tree_of }

test "trees part where a rule uses another alternative" {
  first = tree_of("S:0 ( x A:0 ( B:0 ( a ) ) )")
  second = tree_of("S:0 ( x A:1 ( a ) )")
  expect first_fork(first, second) == Fork { rule: "A", span: Span { start: 1, end: 2 }, node: 2 }
}

test "trees part where one alternative is divided differently, and not at its children" {
  first = tree_of("S:0 ( A:0 ( a ) A:1 ( ) )")
  second = tree_of("S:0 ( A:1 ( ) A:0 ( a ) )")
  expect first_fork(first, second) == Fork { rule: "S", span: Span { start: 0, end: 1 }, node: 0 }
}

test "a tree doesn't part from itself" {
  tree = tree_of("S:0 ( A:0 ( a ) A:1 ( ) )")
  expect first_fork(tree, tree) is none
}

test "an example shows its input, its fork and both trees" {
  example = Example {
    tokens: ["\""],
    first: tree_of(`S:0 ( " E:0 ( ) )`),
    second: tree_of(`S:0 ( " E:1 ( ) )`),
    fork: Fork { rule: "E", span: Span { start: 1, end: 1 }, node: 2 },
  }

  expect "{example}".lines() == [
    `This input has two parse trees: "\""`,
    "They part at the rule E, which has two ways to derive (no tokens).",
    "",
    "First tree:",
    "  S #0",
    `    "\""`,
    "    E #0  <-- they part here",
    "",
    "Second tree:",
    "  S #0",
    `    "\""`,
    "    E #1  <-- they part here",
  ]
}

test "a deep tree stops being indented" {
  lines =
    tree_of("{"S:0 ( ".repeat(41)} a {") ".repeat(41)}").outline(0).lines().map(line => "{line}")
  indent = " ".repeat(80)
  expect lines[39..] == ["{indent}S #0", "{indent}(depth 41) S #0", "{indent}(depth 42) \"a\""]
}
