// An input with two parse trees, and the place where they part.
import json
import ./grammar { Symbol }
import ./proofs/layout { lays_out, token_of }
import ./proofs/parting { agree_before, is_first_fork, spans_show_the_choice, stay_in_step }
import ./spec/meaning { nested, preorder }

// Deeper nodes say their depth and aren't indented further, or the text of a deep tree would grow
// with the square of its size.
const max_indent = 40

// The tokens of an input from `start` up to, but not including, `end`.
pub data Span { start: Size, end: Size }

pub data Node {
  symbol: Symbol,
  // Which of its rule's alternatives the node uses, counting from 0. A token has none.
  alternative: Size?,
  span: Span,
  // Positions in the tree's `nodes`, one for each symbol of the alternative.
  children: List<Size>,
}

// The nodes are in preorder, so the root is first. They're a list, and not nested values, so that
// a tree of any depth can be copied, compared and printed without overflowing the stack.
pub data Tree { nodes: List<Node> }

// A rule that covers the same tokens in both trees, but with different alternatives, or with those
// tokens divided differently among its symbols. It's at the position `node` in both.
pub data Fork { rule: Text, span: Span, node: Size }

pub data Example { tokens: List<Text>, first: Tree, second: Tree, fork: Fork }

// Returns the first place where two parses of one input part, or none if they're the same parse.
pub fn first_fork(first: Tree, second: Tree) -> Fork? {
  spec first_parse = nested(first, 0)
  spec second_parse = nested(second, 0)

  proved require lays_out(first, first_parse), lays_out(second, second_parse)
  proved require stay_in_step(first_parse, second_parse)
  claim if result is some(fork) {
    is_first_fork(fork, preorder(first_parse), preorder(second_parse))
  } else {
    first_parse == second_parse
  }

  // Until the trees part, each position holds the same symbol and span in both.
  for at, node in first.nodes {
    invariant agree_before(preorder(first_parse), preorder(second_parse), at)

    proof spans_show_the_choice(first, first_parse, second, second_parse, at)
    other = second.nodes[at]
    is_same_choice =
      node.alternative == other.alternative and first.child_spans(node) == second.child_spans(other)
    if node.symbol is :rule(rule) and not is_same_choice {
      return Fork { rule, span: node.span, node: at }
    }
  }

  none
}

// Returns the tree's leaves, from left to right.
pub fn Tree.tokens(self) -> List<Text> {
  claim result == @nodes.flat_map(node => token_of(node))

  @nodes.filter_map(node => if node.symbol is :token(text) { text } else { none })
}

fn Tree.child_spans(self, node: Node) -> List<Span> {
  node.children.map(child => @nodes[child].span)
}

pub Example is Shown {
  fn text(self) -> Text {
    forked = @tokens[@fork.span.start..@fork.span.end]
    [
      "This input has two parse trees: {quoted(@tokens)}",
      "They part at the rule {@fork.rule}, which has two ways to derive {quoted(forked)}.",
      "\nFirst tree:\n{@first.outline(@fork.node)}",
      "\nSecond tree:\n{@second.outline(@fork.node)}",
    ].join("\n")
  }
}

fn quoted(tokens: [Text]) -> Text {
  if tokens.is_empty() { "(no tokens)" } else { tokens.map(token => json.quote(token)).join(" ") }
}

// Returns a line for each node, indented below its parent.
fn Tree.outline(self, fork: Size) -> Text {
  var depths = List.filled(@nodes.size, 1), lines = List<Text>()
  for at, node in @nodes {
    depth = depths[at]
    for child in node.children { depths[child] = depth + 1 }

    var line = "  ".repeat(min(depth, max_indent))
    if depth > max_indent { line.add("(depth {depth}) ") }
    line.add(node.label())
    if at == fork { line.add("  <-- they part here") }
    lines.push(line)
  }

  lines.join("\n")
}

fn Node.label(self) -> Text {
  match @symbol {
    :token(text) => json.quote(text)
    :rule(name) => if @alternative is some(number) { "{name} #{number}" } else { name }
  }
}
