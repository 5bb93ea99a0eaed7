// Turns declarations into limits that each node passes down to its children. A tree stands just if
// the limits that reach each of its nodes allow that node's alternative.
import ./binary { Prefix }
import ./declarations {
  Declarations, Grouping, Level, NearestPair, Shape, fit_grammar, is_valid_pair, shape_of,
}
import ./grammar {
  Grammar, Symbol, are_positions, defines, is_valid, position_of, rule_positions, symbols_of,
}
import ./spec/meaning { Branch, Parse, applies }
import ./spec/standing {
  breaks_level, breaks_pair, has_looser, is_left_open, is_right_open, left_run, right_edge,
  right_run, stands,
}

part twins, proofs/limits, proofs/replacing

// What the nodes above a node ask of it. The default asks nothing.
pub data Limits {
  // The least rank that a level in its left run may have, and the same for its right run.
  left_run: Int = 0,
  right_run: Int = 0,
  // It ends this prefix of a long, so it can't use a short that's paired with that long there.
  ends: Prefix? = none,
}

// `rank` is the number of its rule's levels that are looser.
type Precedence { rank: Size, grouping: Grouping }

// The least rank that may be in the run that faces a node from its child on this side.
fn Precedence.least_rank_on(self, side: Grouping) -> Int {
  if @grouping == side { @rank } else { @rank + 1 }
}

// By rule and alternative.
type Precedences = Map<(Size, Int), Precedence>

// The shorts that are paired with each prefix of a long.
type Shorts = Map<Prefix, Set<Int>>

// The declarations, by the positions of their rules, so that no lookup has to read a name.
pub type Rulebook {
  shapes: List<List<Shape>>,
  precedences: Precedences,
  shorts: Shorts,
  pub readonly grammar: ProofOnly<Grammar>,
  pub readonly declarations: ProofOnly<Declarations>,
}
  claim is_valid(@grammar) and fit_grammar(@grammar, @declarations)
  claim are_shapes(@grammar, @shapes)
  claim are_declared(@grammar, @declarations.levels, @precedences)
  claim every level in @declarations.levels { has_level(@grammar, @precedences, level) }
  claim are_shorts(@grammar, @declarations.pairs, @shorts)

pub fn Rulebook.new(grammar: Grammar, declarations: Declarations) -> Rulebook {
  proved require is_valid(grammar), fit_grammar(grammar, declarations)
  claim result.grammar == grammar and result.declarations == declarations

  positions = rule_positions(grammar)
  Rulebook {
    shapes: grammar.rules.map(rule => rule.alternatives.map(each => shape_of(rule.name, each))),
    precedences: precedences_of(grammar, positions, declarations.levels),
    shorts: shorts_of(grammar, positions, declarations.pairs),
    grammar: proof_only(grammar),
    declarations: proof_only(declarations),
  }
}

fn precedences_of(grammar: Grammar, positions: Map<Text, Size>, levels: [Level]) -> Precedences {
  proved require are_positions(grammar, positions),
    every level in levels { defines(grammar, level.rule) }
  claim are_declared(grammar, levels, result)
  claim every level in levels { has_level(grammar, result, level) }

  var precedences = Precedences()
  var ranks: List<Size> = List.filled(grammar.rules.size, 0)
  for at, level in levels {
    invariant every name, position in positions { ranks[position] == rank_of(levels, at, name) }
    invariant are_declared(grammar, levels, precedences)
    invariant every done in 0..at { has_level(grammar, precedences, levels[done]) }

    rule = positions[level.rule]
    precedence = Precedence { rank: ranks[rule], grouping: level.grouping }
    for alternative in level.alternatives { precedences[(rule, alternative)] = precedence }
    ranks[rule] += 1
  }

  precedences
}

fn shorts_of(grammar: Grammar, positions: Map<Text, Size>, pairs: [NearestPair]) -> Shorts {
  proved require are_positions(grammar, positions),
    every pair in pairs { is_valid_pair(grammar, pair) }
  claim are_shorts(grammar, pairs, result)

  var shorts = Shorts()
  for at, pair in pairs {
    invariant are_shorts(grammar, pairs[..at], shorts)

    rule = positions[pair.rule]
    size = grammar.rules[rule].alternatives[pair.short].size
    shorts.get_or_insert(Prefix { rule, alternative: pair.long, size }, Set()).add(pair.short)
  }

  shorts
}

// Whether a node that has these limits may use this alternative.
pub fn Rulebook.allows(self, limits: Limits, rule: Size, alternative: Size) -> Bool {
  if limits.ends is some(long) and long.rule == rule and @shorts.get(long) is some(shorts) {
    if shorts.has(alternative) { return false }
  }

  precedence = @precedences.get((rule, alternative)) else return true
  shape = @shapes[rule][alternative]
  not (shape.is_left_open and precedence.rank < limits.left_run)
    and not (shape.is_right_open and precedence.rank < limits.right_run)
}

// Returns the limits that a node passes to the child at the end of this prefix of its alternative.
pub fn Rulebook.pass_down(self, limits: Limits, prefix: Prefix) -> Limits {
  require prefix.rule < @shapes.size, prefix.alternative < @shapes[prefix.rule].size

  shape = @shapes[prefix.rule][prefix.alternative]
  precedence = @precedences.get((prefix.rule, prefix.alternative))
  is_last = prefix.size == shape.size

  // A short never ends where its long does, so a child has only one of these to keep.
  ends: Prefix? = if is_last { limits.ends } else if @shorts.has(prefix) { prefix } else { none }
  if prefix.size == 1 and shape.is_left_open {
    right_run = if precedence is some(own) { own.least_rank_on(:left) } else { 0 }
    Limits { left_run: limits.left_run, right_run, ends }
  } else if is_last and shape.is_right_open {
    left_run = if precedence is some(own) { own.least_rank_on(:right) } else { 0 }
    Limits { left_run, right_run: limits.right_run, ends }
  } else {
    Limits { ends }
  }
}

// Keeps only what a node passes down to a prefix that stops before its last child. Nodes that
// differ in the rest can then share that prefix.
pub fn Rulebook.narrow_to(self, limits: Limits, prefix: Prefix) -> Limits {
  proved require @has(prefix.rule, prefix.alternative)
  claim never panics

  is_left_open = @shapes[prefix.rule][prefix.alternative].is_left_open
  Limits { left_run: if is_left_open { limits.left_run } else { 0 } }
}

// Returns the prefix that has all of an alternative's symbols.
pub fn Rulebook.whole(self, rule: Size, alternative: Size) -> Prefix {
  proved require @has(rule, alternative)
  claim never panics

  Prefix { rule, alternative, size: @shapes[rule][alternative].size }
}
