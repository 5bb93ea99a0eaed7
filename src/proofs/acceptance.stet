// Why the checks accept every example that the search makes.
part of check

spec fn is_written_parse(grammar: Grammar, tokens: [Text], tree: Tree) -> Bool {
  is_valid(grammar)
    and is_parse_of(grammar, tokens, nested(tree, 0))
    and lays_out(tree, nested(tree, 0))
}

spec fn finds_every_rule(grammar: Grammar, positions: Map<Text, Size>) -> Bool {
  every at, rule in grammar.rules { positions.get(rule.name) == at }
}

proof fn written_nodes_are_valid(grammar: Grammar, tokens: [Text], tree: Tree) {
  require is_written_parse(grammar, tokens, tree)
  claim are_valid(grammar, tokens, tree)

  root = nested(tree, 0)
  prove listing_of([root]) == preorder(root)
  prove every at in 0..tree.nodes.size { is_valid_node(grammar, tokens, tree, at) } by {
    each_follows(grammar, [root], at)
    each_has_its_tokens(root, at)
    children_tile(tree, root, at)
  }
}

// The fork is this node, or is somewhere below it.
spec fn is_above_fork(example: Example, at: Int) -> Bool {
  listing = preorder(nested(example.first, 0))
  parse = listing.get(at) else return false
  example.fork.node < child_position(listing, at, children_of(parse).size)
}

spec fn agree_up_to_fork(example: Example) -> Bool {
  lays_out(example.first, nested(example.first, 0))
    and example.fork.node < example.first.nodes.size
    and every at in 0..example.fork.node {
      every k, child in example.first.nodes[at].children {
        if child <= example.fork.node {
          example.second.nodes.get(at) is some(node) and node.children.get(k) == child
        }
      }
    }
}

spec fn differ_at_fork(example: Example) -> Bool {
  one = example.first.nodes.get(example.fork.node) else return false
  other = example.second.nodes.get(example.fork.node) else return false
  one.symbol == :rule(example.fork.rule)
    and other.symbol == one.symbol
    and one.span == example.fork.span
    and other.span == one.span
    and (one.alternative != other.alternative
      or (one.children.size == other.children.size and any k in 0..one.children.size {
        example.first.nodes.get(one.children[k]) is some(child)
          and example.second.nodes.get(other.children[k]) is some(counterpart)
          and width(child.span) != width(counterpart.span)
      }))
}

proof fn well_made_fork_passes(grammar: Grammar, example: Example) {
  require is_well_made(grammar, example)
  claim agree_up_to_fork(example) and differ_at_fork(example)

  one = nested(example.first, 0)
  other = nested(example.second, 0)
  fork = example.fork.node
  prove listing_of([one]) == preorder(one) and listing_of([other]) == preorder(other)
  prove every at in 0..fork {
    every k, child in example.first.nodes[at].children {
      if child <= fork { example.second.nodes[at].children.get(k) == child }
    }
  } by {
    children_start_together(grammar, one, other, at, k)
  }

  each_follows(grammar, [one], fork)
  each_follows(grammar, [other], fork)
  children_tile(example.first, one, fork)
  children_tile(example.second, other, fork)
}
