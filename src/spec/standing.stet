// What it means for a tree to stand, in the terms that a designer declares in. These definitions
// are only for claims, and are never compiled.
import ../declarations { Declarations, Grouping, Level, NearestPair }
import ../example { Example }
import ../grammar { Grammar, symbols_of }
import ./meaning { Branch, Parse, is_parse_of, leaves, nested }

// No input of fewer than `length` tokens has two standing parses.
pub spec fn is_settled_below(grammar: Grammar, declarations: Declarations, length: Int) -> Bool {
  opaque
  every one: Parse {
    every other: Parse {
      if are_standing_rivals(grammar, declarations, one, other) and leaves(one).size < length {
        one == other
      }
    }
  }
}

// They're standing parses of one input.
pub spec fn are_standing_rivals(
  grammar: Grammar,
  declarations: Declarations,
  one: Parse,
  other: Parse,
) -> Bool {
  is_parse_of(grammar, leaves(one), one)
    and is_parse_of(grammar, leaves(one), other)
    and stands(grammar, declarations, one)
    and stands(grammar, declarations, other)
}

pub spec fn has_standing_trees(
  grammar: Grammar,
  declarations: Declarations,
  example: Example,
) -> Bool {
  stands(grammar, declarations, nested(example.first, 0))
    and stands(grammar, declarations, nested(example.second, 0))
}

// None of its nodes breaks a level or a pair.
pub spec fn stands(grammar: Grammar, declarations: Declarations, parse: Parse) -> Bool {
  :branch(node) = parse else return true
  not breaks_level(declarations.levels, node)
    and not breaks_pair(grammar, declarations.pairs, node)
    and every child in node.children { stands(grammar, declarations, child) }
}

// Declarations can't hide a mistake elsewhere: a tree stands if none of its nodes has a level or is
// a pair's long. So with nothing declared, every tree stands.
pub proof fn undeclared_tree_stands(grammar: Grammar, declarations: Declarations, parse: Parse) {
  require is_undeclared(declarations, parse)
  claim stands(grammar, declarations, parse)

  if parse is :branch(node) {
    prove every child in node.children { stands(grammar, declarations, child) } by {
      undeclared_tree_stands(grammar, declarations, child)
    }
  }
}

pub spec fn is_undeclared(declarations: Declarations, parse: Parse) -> Bool {
  :branch(node) = parse else return true
  (every level in declarations.levels { not level.lists(node.rule, node.alternative) })
    and (every pair in declarations.pairs {
      pair.rule != node.rule or pair.long != node.alternative
    })
    and every child in node.children { is_undeclared(declarations, child) }
}

pub spec fn breaks_level(levels: [Level], node: Branch) -> Bool {
  any own, level in levels {
    level.lists(node.rule, node.alternative)
      and ((is_left_open(node) and has_looser(levels, right_run(node.children[0]), own, :left))
        or (is_right_open(node)
          and has_looser(levels, left_run(node.children[node.children.size - 1]), own, :right)))
  }
}

// The run has a node of a looser level than `levels[own]`, or of that level unless it groups this
// way. A run never leaves its rule, so only that rule's levels are compared.
pub spec fn has_looser(levels: [Level], run: [Branch], own: Int, unless: Grouping) -> Bool {
  any node in run {
    any at, level in levels {
      level.lists(node.rule, node.alternative)
        and (at < own or (at == own and level.grouping != unless))
    }
  }
}

pub spec fn breaks_pair(grammar: Grammar, pairs: [NearestPair], node: Branch) -> Bool {
  any pair in pairs {
    node.rule == pair.rule
      and node.alternative == pair.long
      and symbols_of(grammar, pair.rule, pair.short) is some(short)
      and node.children.get(short.size - 1) is some(child)
      and any inner in right_edge(child) {
        inner.rule == pair.rule and inner.alternative == pair.short
      }
  }
}

pub spec fn is_left_open(node: Branch) -> Bool {
  node.children.size >= 2 and node.children[0] is :branch(first) and first.rule == node.rule
}

pub spec fn is_right_open(node: Branch) -> Bool {
  node.children.size >= 2
    and node.children[node.children.size - 1] is :branch(last)
    and last.rule == node.rule
}

pub spec fn left_run(parse: Parse) -> [Branch] {
  claim every node in result { parse is :branch(top) and node.rule == top.rule }

  if parse is :branch(node) and is_left_open(node) {
    [node] + left_run(node.children[0])
  } else {
    []
  }
}

pub spec fn right_run(parse: Parse) -> [Branch] {
  claim every node in result { parse is :branch(top) and node.rule == top.rule }

  if parse is :branch(node) and is_right_open(node) {
    [node] + right_run(node.children[node.children.size - 1])
  } else {
    []
  }
}

// A node, its last child, and so on down, through any rules.
pub spec fn right_edge(parse: Parse) -> [Branch] {
  :branch(node) = parse else return []
  if node.children.size == 0 {
    [node]
  } else {
    [node] + right_edge(node.children[node.children.size - 1])
  }
}
