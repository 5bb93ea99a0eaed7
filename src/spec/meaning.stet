// What it means for a grammar to be ambiguous or clear, in a textbook's terms. These definitions
// are only for claims, and are never compiled.
import ../example { Example, Fork, Node, Tree }
import ../grammar { Grammar, Rule, Symbol }

// A parse tree as a nested value, with no positions or spans.
pub spec type Parse = leaf(Text) | branch(Branch)
pub spec data Branch { rule: Text, alternative: Int, children: List<Parse> }

// No input of fewer than `length` tokens has two parses.
pub spec fn is_clear_below(grammar: Grammar, length: Int) -> Bool {
  opaque
  every one: Parse {
    every other: Parse {
      if is_parse_of(grammar, leaves(one), one)
          and is_parse_of(grammar, leaves(one), other)
          and leaves(one).size < length {
        one == other
      }
    }
  }
}

// Some complete parse of at most `max_length` tokens uses the rule.
pub spec fn is_used_within(grammar: Grammar, rule: Text, max_length: Int) -> Bool {
  opaque
  any parse: Parse {
    is_parse_of(grammar, leaves(parse), parse)
      and leaves(parse).size <= max_length
      and uses_rule(parse, rule)
  }
}

pub spec fn uses_rule(parse: Parse, rule: Text) -> Bool {
  match parse {
    :leaf(_) => false
    :branch(branch) => branch.rule == rule
      or any child in branch.children { uses_rule(child, rule) }
  }
}

pub spec fn shows_ambiguity(grammar: Grammar, example: Example) -> Bool {
  first = nested(example.first, 0)
  second = nested(example.second, 0)
  is_parse_of(grammar, example.tokens, first)
    and is_parse_of(grammar, example.tokens, second)
    and first != second
}

// In both trees the fork is a branch of its rule, over its span. The two use different
// alternatives, or give some symbol different numbers of tokens.
pub spec fn shows_fork(example: Example) -> Bool {
  fork = example.fork
  first = nested(example.first, fork.node)
  second = nested(example.second, fork.node)
  covers(first, example.tokens, fork.span.start, fork.span.end)
    and covers(second, example.tokens, fork.span.start, fork.span.end)
    and first is :branch(one)
    and second is :branch(other)
    and one.rule == fork.rule
    and other.rule == fork.rule
    and (one.alternative != other.alternative
      or any k in 0..min(one.children.size, other.children.size) {
        leaves(one.children[k]).size != leaves(other.children[k]).size
      })
}

// The fork's span is its own node's, and not another place where the input has the same tokens.
pub spec fn has_fork(tree: Tree, fork: Fork) -> Bool {
  tree.nodes.get(fork.node) is some(node)
    and node.symbol == :rule(fork.rule)
    and node.span == fork.span
}

// The trees make the same choice at each node before the fork.
pub spec fn has_no_earlier_fork(example: Example) -> Bool {
  every at in 0..example.fork.node {
    make_same_choice(nested(example.first, at), nested(example.second, at))
  }
}

// The two trees have at most a node, and 32 bytes of names and tokens, for each step.
pub spec fn fits_budget(example: Example, steps: Int) -> Bool {
  example.first.nodes.size + example.second.nodes.size <= steps
    and bytes_of_text(example.first.nodes) + bytes_of_text(example.second.nodes) <= 32 * steps
}

pub spec fn bytes_of_text(nodes: [Node]) -> Int {
  nodes.sum(node => match node.symbol {
    :token(text) | :rule(text) => text.size
  })
}

// They're one token, or one alternative of one rule with the tokens divided in the same way.
pub spec fn make_same_choice(one: Parse, other: Parse) -> Bool {
  match one {
    :leaf(_) => one == other
    :branch(first) => other is :branch(second)
      and first.rule == second.rule
      and first.alternative == second.alternative
      and first.children.size == second.children.size
      and every k in 0..first.children.size {
        leaves(first.children[k]).size == leaves(second.children[k]).size
      }
  }
}

pub spec fn covers(parse: Parse, tokens: [Text], start: Int, end: Int) -> Bool {
  0 <= start <= end <= tokens.size and leaves(parse) == tokens[start..end]
}

pub spec fn is_parse_of(grammar: Grammar, tokens: [Text], parse: Parse) -> Bool {
  parse is :branch(root)
    and root.rule == grammar.start
    and follows(grammar, parse)
    and leaves(parse) == tokens
}

// Every branch has the symbols of the alternative that it names.
pub spec fn follows(grammar: Grammar, parse: Parse) -> Bool {
  match parse {
    :leaf(_) => true
    :branch(branch) => (any rule in grammar.rules { applies(rule, branch) })
      and every child in branch.children { follows(grammar, child) }
  }
}

pub spec fn applies(rule: Rule, branch: Branch) -> Bool {
  if rule.name != branch.rule or not 0 <= branch.alternative < rule.alternatives.size {
    return false
  }

  symbols = rule.alternatives[branch.alternative]
  branch.children.size == symbols.size
    and every k in 0..symbols.size { stands_for(branch.children[k], symbols[k]) }
}

pub spec fn stands_for(parse: Parse, symbol: Symbol) -> Bool {
  match symbol {
    :token(text) => parse is :leaf(leaf) and leaf == text
    :rule(name) => parse is :branch(branch) and branch.rule == name
  }
}

pub spec fn leaves(parse: Parse) -> [Text] {
  match parse {
    :leaf(text) => [text]
    :branch(branch) => branch.children.flat_map(child => leaves(child))
  }
}

// The tree has a node for each parse in it, in order, whose span is where that parse's leaves are.
pub spec fn is_in_preorder(tree: Tree) -> Bool {
  parses = preorder(nested(tree, 0))
  tree.nodes.size == parses.size and every at, node in tree.nodes {
    nested(tree, at) == parses[at]
      and node.span.start == parses[..at].count(parse => parse is :leaf(_))
      and node.span.end == node.span.start + leaves(parses[at]).size
  }
}

// No token's node has an alternative or children, which `nested` wouldn't show.
pub spec fn has_bare_tokens(tree: Tree) -> Bool {
  every node in tree.nodes {
    if node.symbol is :token(_) { node.alternative is none and node.children.is_empty() }
  }
}

// A parse and all those inside it, each before its children.
pub spec fn preorder(parse: Parse) -> [Parse] {
  claim result.size >= 1

  match parse {
    :leaf(_) => [parse]
    :branch(branch) => [parse] + branch.children.flat_map(child => preorder(child))
  }
}

// The parse that starts at a position in a tree.
pub spec fn nested(tree: Tree, at: Int) -> Parse {
  decreases (tree.nodes.size - at, 1, 0)

  if not 0 <= at < tree.nodes.size { return broken() }
  node = tree.nodes[at]
  match node.symbol {
    :token(text) => :leaf(text)
    :rule(rule) => :branch(Branch {
      rule,
      alternative: node.alternative else -1,
      children: nested_children(tree, at, node.children.size),
    })
  }
}

// The parses of a node's first `count` children.
pub spec fn nested_children(tree: Tree, at: Int, count: Int) -> [Parse] {
  decreases (tree.nodes.size - at, 0, count)

  if not 0 <= at < tree.nodes.size or not 0 < count <= tree.nodes[at].children.size { return [] }
  child = tree.nodes[at].children[count - 1]
  last = if at < child < tree.nodes.size { nested(tree, child) } else { broken() }
  nested_children(tree, at, count - 1) + [last]
}

// Stands in for a node that's missing or out of place. It follows no grammar.
pub spec fn broken() -> Parse { :branch(Branch { rule: "", alternative: -1, children: [] }) }
