// Why the checks of single nodes add up to a parse, and why a fork makes two parses differ.
part of check

spec fn are_valid(grammar: Grammar, tokens: [Text], tree: Tree) -> Bool {
  every at in 0..tree.nodes.size { is_valid_node(grammar, tokens, tree, at) }
}

spec fn is_valid_node(grammar: Grammar, tokens: [Text], tree: Tree, at: Int) -> Bool {
  if not 0 <= at < tree.nodes.size { return false }
  node = tree.nodes[at]
  if not node.span.start <= node.span.end <= tokens.size { return false }
  match node.symbol {
    :token(text) => node.alternative is none
      and node.children.size == 0
      and node.span.end == node.span.start + 1
      and tokens[node.span.start] == text
    :rule(_) => tiles(tree, at) and any rule in grammar.rules { is_use_of(rule, tree, at) }
  }
}

spec fn is_use_of(rule: Rule, tree: Tree, at: Int) -> Bool {
  0 <= at < tree.nodes.size
    and tree.nodes[at].symbol is :rule(name)
    and name == rule.name
    and tree.nodes[at].alternative is some(number)
    and number < rule.alternatives.size
    and has_symbols(tree, at, rule.alternatives[number])
}

spec fn has_symbols(tree: Tree, at: Int, symbols: [Symbol]) -> Bool {
  if not 0 <= at < tree.nodes.size { return false }
  children = tree.nodes[at].children
  children.size == symbols.size and every k in 0..children.size {
    children[k] < tree.nodes.size and tree.nodes[children[k]].symbol == symbols[k]
  }
}

// The node's children come after it, and each starts where the one before it ends.
spec fn tiles(tree: Tree, at: Int) -> Bool {
  if not 0 <= at < tree.nodes.size { return false }
  node = tree.nodes[at]
  (every k in 0..node.children.size { is_in_line(tree, at, k) })
    and boundary(tree, node, node.children.size) == node.span.end
}

spec fn is_in_line(tree: Tree, at: Int, k: Int) -> Bool {
  if not 0 <= at < tree.nodes.size { return false }
  node = tree.nodes[at]
  0 <= k < node.children.size
    and at < node.children[k] < tree.nodes.size
    and tree.nodes[node.children[k]].span.start == boundary(tree, node, k)
}

// Where the node's first k children end.
spec fn boundary(tree: Tree, node: Node, k: Int) -> Int {
  if 0 < k <= node.children.size and node.children[k - 1] < tree.nodes.size {
    tree.nodes[node.children[k - 1]].span.end
  } else {
    node.span.start
  }
}

// By induction from the end of the list, since each node's children come after it.
proof fn valid_nodes_parse(grammar: Grammar, tokens: [Text], tree: Tree, at: Int) {
  require are_valid(grammar, tokens, tree), 0 <= at < tree.nodes.size
  decreases tree.nodes.size - at
  claim stands_for(nested(tree, at), tree.nodes[at].symbol)
  claim follows(grammar, nested(tree, at))
  claim covers(nested(tree, at), tokens, tree.nodes[at].span.start, tree.nodes[at].span.end)

  node = tree.nodes[at]
  if nested(tree, at) is :branch(branch) {
    children_line_up(tree, at, node.children.size)

    prove every k in 0..node.children.size {
      stands_for(branch.children[k], tree.nodes[node.children[k]].symbol)
        and follows(grammar, branch.children[k])
        and covers(branch.children[k], tokens, boundary(tree, node, k), boundary(tree, node, k + 1))
    } by {
      valid_nodes_parse(grammar, tokens, tree, node.children[k])
    }

    leaves_join(tokens, tree, node, branch.children, node.children.size)
  }
}

// Children that cover neighboring spans together cover all of them.
proof fn leaves_join(tokens: [Text], tree: Tree, node: Node, children: [Parse], count: Int) {
  require 0 <= count <= children.size, node.span.start <= tokens.size
  require every k in 0..children.size {
    covers(children[k], tokens, boundary(tree, node, k), boundary(tree, node, k + 1))
  }

  decreases count
  claim node.span.start <= boundary(tree, node, count) <= tokens.size
    and children[..count].flat_map(child => leaves(child))
      == tokens[node.span.start..boundary(tree, node, count)]

  if count > 0 { leaves_join(tokens, tree, node, children, count - 1) }
}

proof fn children_line_up(tree: Tree, at: Int, count: Int) {
  require 0 <= at < tree.nodes.size, 0 <= count <= tree.nodes[at].children.size
  decreases count
  claim nested_children(tree, at, count).size == count
  claim every k in 0..count {
    if at < tree.nodes[at].children[k] < tree.nodes.size {
      nested_children(tree, at, count)[k] == nested(tree, tree.nodes[at].children[k])
    }
  }

  if count > 0 { children_line_up(tree, at, count - 1) }
}

// What the checks of a fork need to know about a tree that's a parse.
spec fn is_sound(tokens: [Text], tree: Tree) -> Bool {
  tree.nodes.size > 0 and every at in 0..tree.nodes.size { is_sound_node(tokens, tree, at) }
}

spec fn is_sound_node(tokens: [Text], tree: Tree, at: Int) -> Bool {
  if not 0 <= at < tree.nodes.size { return false }
  node = tree.nodes[at]
  covers(nested(tree, at), tokens, node.span.start, node.span.end)
    and if node.symbol is :rule(_) { tiles(tree, at) } else { node.children.size == 0 }
}

proof fn valid_nodes_are_sound(grammar: Grammar, tokens: [Text], tree: Tree) {
  require tree.nodes.size > 0, are_valid(grammar, tokens, tree)
  claim is_sound(tokens, tree)

  prove every at in 0..tree.nodes.size { is_sound_node(tokens, tree, at) } by {
    valid_nodes_parse(grammar, tokens, tree, at)
  }
}

// A node's k-th child is its parse's k-th child, and has as many leaves as its span has tokens.
proof fn child_matches(tokens: [Text], tree: Tree, at: Int, k: Int) {
  require is_sound(tokens, tree), 0 <= at < tree.nodes.size, 0 <= k < tree.nodes[at].children.size

  spec child = tree.nodes[at].children[k]

  claim at < child < tree.nodes.size
  claim nested(tree, at) is :branch(branch)
    and k < branch.children.size
    and branch.children[k] == nested(tree, child)
    and leaves(branch.children[k]).size == tree.nodes[child].span.end - tree.nodes[child].span.start

  children_line_up(tree, at, tree.nodes[at].children.size)
}
