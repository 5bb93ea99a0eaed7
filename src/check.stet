// Checks an example against the grammar as its author wrote it. This shares no code with the
// search, so a slip there can't become a false report.
import ./example { Example, Fork, Node, Span, Tree }
import ./grammar { Grammar, Symbol, rule_positions }

// Whether both trees are complete parses of the example's tokens, and part at its fork.
pub fn is_genuine(grammar: Grammar, example: Example) -> Bool {
  is_complete_parse(grammar, example.tokens, example.first)
    and is_complete_parse(grammar, example.tokens, example.second)
    and is_in_same_place(example.first, example.second, example.fork.node)
    and parts_at(example.first, example.second, example.fork)
}

fn is_complete_parse(grammar: Grammar, tokens: [Text], tree: Tree) -> Bool {
  root = tree.nodes.first() else return false
  if root.symbol != :rule(grammar.start) { return false }
  if root.span != (Span { start: 0, end: tokens.size }) { return false }

  positions = rule_positions(grammar)
  for at, node in tree.nodes {
    if not node.span.start <= node.span.end <= tokens.size { return false }
    match node.symbol {
      :token(text) => if not is_leaf(node, text, tokens) { return false }
      :rule(name) => {
        rule = grammar.rules.get(positions.get(name) else return false) else return false
        if rule.name != name { return false }
        symbols = rule.alternatives.get(node.alternative else return false) else return false
        if not has_children(tree, at, symbols) { return false }
      }
    }
  }

  true
}

fn is_leaf(node: Node, text: Str, tokens: [Text]) -> Bool {
  node.alternative is none
    and node.children.is_empty()
    and node.span.end == node.span.start + 1
    and tokens[node.span.start] == text
}

// Whether a node's children are these symbols, and cover its span from left to right.
fn has_children(tree: Tree, at: Size, symbols: [Symbol]) -> Bool {
  node = tree.nodes[at]
  if node.children.size != symbols.size { return false }

  var reached = node.span.start
  for k, position in node.children {
    if not at < position < tree.nodes.size { return false }
    child = tree.nodes[position]
    if child.symbol != symbols[k] or child.span.start != reached { return false }
    reached = child.span.end
  }

  reached == node.span.end
}

// Whether one path from the root leads to this position in both trees.
fn is_in_same_place(first: Tree, second: Tree, target: Size) -> Bool {
  var at: Size = 0
  while at < target {
    children = first.nodes[at].children
    k = children.find_last_where(child => child <= target) else return false
    if second.nodes[at].children.get(k) != children[k] { return false }
    at = children[k]
  }

  true
}

fn parts_at(first: Tree, second: Tree, fork: Fork) -> Bool {
  one = first.nodes[fork.node]
  other = second.nodes[fork.node]
  if one.symbol != :rule(fork.rule) or other.symbol != :rule(fork.rule) { return false }
  if one.span != fork.span or other.span != fork.span { return false }
  if one.alternative != other.alternative { return true }

  for k, child in one.children {
    counterpart = other.children.get(k) else return false
    if width(first.nodes[child].span) != width(second.nodes[counterpart].span) { return true }
  }

  false
}

fn width(span: Span) -> Int { span.end - span.start }
