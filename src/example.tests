import ./notation { tree_of }

test "trees part where a rule uses another alternative" {
  first = tree_of("S:0 ( x A:0 ( B:0 ( a ) ) )")
  second = tree_of("S:0 ( x A:1 ( a ) )")
  expect first_fork(first, second) == Fork { rule: "A", span: Span { start: 1, end: 2 }, node: 2 }
}

test "trees part where one alternative is divided differently, and not at its children" {
  first = tree_of("S:0 ( A:0 ( a ) A:1 ( ) )")
  second = tree_of("S:0 ( A:1 ( ) A:0 ( a ) )")
  expect first_fork(first, second) == Fork { rule: "S", span: Span { start: 0, end: 1 }, node: 0 }
}

test "a tree doesn't part from itself" {
  tree = tree_of("S:0 ( A:0 ( a ) A:1 ( ) )")
  expect first_fork(tree, tree) is none
}
