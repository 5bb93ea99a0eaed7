// Checks an example against the grammar as its author wrote it. This shares no code with the
// search, so a slip there can't become a false report.
import ./example { Example, Fork, Node, Span, Tree }
import ./grammar { Grammar, Rule, Symbol, is_valid, rule_positions }
import ./proofs/layout { children_tile, lays_out }
import ./proofs/listing {
  child_is_listed, child_position, children_are_in_order, children_of, each_follows,
  each_has_its_tokens, listing_of,
}
import ./proofs/parting { children_start_together, is_well_made }
import ./spec/meaning {
  Parse, covers, follows, is_parse_of, leaves, nested, nested_children, preorder, shows_ambiguity,
  shows_fork, stands_for,
}

part proofs/check, proofs/acceptance

// Whether both trees are complete parses of the example's tokens, and part at its fork.
pub fn is_genuine(grammar: Grammar, example: Example) -> Bool {
  claim if result { shows_ambiguity(grammar, example) and shows_fork(example) }
  claim if is_well_made(grammar, example) { result }
  claim never panics

  proof if is_well_made(grammar, example) { well_made_fork_passes(grammar, example) }
  is_complete_parse(grammar, example.tokens, example.first)
    and is_complete_parse(grammar, example.tokens, example.second)
    and reaches_fork(example)
    and parts_at(example)
}

fn is_complete_parse(grammar: Grammar, tokens: [Text], tree: Tree) -> Bool {
  claim if result { is_sound(tokens, tree) }
  claim if result { is_parse_of(grammar, tokens, nested(tree, 0)) }
  claim if is_written_parse(grammar, tokens, tree) { result }

  proof if is_written_parse(grammar, tokens, tree) {
    written_nodes_are_valid(grammar, tokens, tree)
  }

  root = tree.nodes.first() else return false
  if root.symbol != :rule(grammar.start) { return false }
  if root.span != (Span { start: 0, end: tokens.size }) { return false }

  positions = rule_positions(grammar)
  for at in 0..tree.nodes.size {
    if not check_node(grammar, positions, tokens, tree, at) { return false }
  }

  proof valid_nodes_parse(grammar, tokens, tree, 0)
  proof valid_nodes_are_sound(grammar, tokens, tree)
  true
}

fn check_node(
  grammar: Grammar,
  positions: Map<Text, Size>,
  tokens: [Text],
  tree: Tree,
  at: Size,
) -> Bool {
  require at < tree.nodes.size
  claim if result { is_valid_node(grammar, tokens, tree, at) }
  claim if finds_every_rule(grammar, positions) and is_valid_node(grammar, tokens, tree, at) {
    result
  }

  node = tree.nodes[at]
  if not node.span.start <= node.span.end <= tokens.size { return false }
  match node.symbol {
    :token(text) => is_leaf(node, text, tokens)
    :rule(name) => {
      rule = grammar.rules.get(positions.get(name) else return false) else return false
      symbols = rule.alternatives.get(node.alternative else return false) else return false
      if rule.name != name or not has_children(tree, at, symbols) { return false }
      true
    }
  }
}

fn is_leaf(node: Node, text: Str, tokens: [Text]) -> Bool {
  node.alternative is none
    and node.children.is_empty()
    and node.span.end == node.span.start + 1
    and tokens[node.span.start] == text
}

// Whether a node's children are these symbols, and cover its span from left to right.
fn has_children(tree: Tree, at: Size, symbols: [Symbol]) -> Bool {
  require at < tree.nodes.size
  claim result == (has_symbols(tree, at, symbols) and tiles(tree, at))

  node = tree.nodes[at]
  if node.children.size != symbols.size { return false }

  var reached = node.span.start
  for k, position in node.children {
    if not at < position < tree.nodes.size { return false }
    child = tree.nodes[position]
    if child.symbol != symbols[k] or child.span.start != reached { return false }
    reached = child.span.end
  }

  reached == node.span.end
}

// Whether one path from the root leads to the fork in both trees.
fn reaches_fork(example: Example) -> Bool {
  spec first = example.first
  spec second = example.second

  proved require is_sound(example.tokens, first), is_sound(example.tokens, second)
  claim if result {
    example.fork.node < first.nodes.size and example.fork.node < second.nodes.size
  }

  claim if result and nested(first, 0) == nested(second, 0) {
    nested(first, example.fork.node) == nested(second, example.fork.node)
  }

  claim if agree_up_to_fork(example) { result }

  spec root = nested(first, 0)
  var at: Size = 0
  while at < example.fork.node {
    // Equal parses agree all along a path, so two that differ at the fork differ as a whole.
    invariant if nested(first, 0) == nested(second, 0) { nested(first, at) == nested(second, at) }
    invariant if agree_up_to_fork(example) { is_above_fork(example, at) }
    decreases example.fork.node - at

    children = example.first.nodes[at].children
    k = children.find_last_where(child => child <= example.fork.node) else return false
    if children[k] <= at or example.second.nodes[at].children.get(k) != children[k] { return false }
    proof child_matches(example.tokens, first, at, k)
    proof child_matches(example.tokens, second, at, k)
    proof if agree_up_to_fork(example) {
      child_is_listed(root, at, k)
      children_are_in_order(preorder(root), at, k, k + 1)
    }

    at = children[k]
  }

  true
}

fn parts_at(example: Example) -> Bool {
  proved require is_sound(example.tokens, example.first), is_sound(example.tokens, example.second)
  claim if differ_at_fork(example) { result }
  claim if result { shows_fork(example) }
  claim if result {
    nested(example.first, example.fork.node) != nested(example.second, example.fork.node)
  }

  Example { tokens, first, second, fork } = example
  one = first.nodes[fork.node]
  other = second.nodes[fork.node]
  if one.symbol != :rule(fork.rule) or other.symbol != :rule(fork.rule) { return false }
  if one.span != fork.span or other.span != fork.span { return false }
  if one.alternative != other.alternative { return true }

  for k, child in one.children {
    counterpart = other.children.get(k) else return false
    if width(first.nodes[child].span) != width(second.nodes[counterpart].span) {
      proof child_matches(tokens, first, fork.node, k)
      proof child_matches(tokens, second, fork.node, k)
      return true
    }
  }

  false
}

fn width(span: Span) -> Int { span.end - span.start }
