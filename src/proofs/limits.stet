// Why passing limits down rules out just the trees that the declarations do.
part of limits

spec fn are_shapes(grammar: Grammar, shapes: [List<Shape>]) -> Bool {
  shapes.size == grammar.rules.size and every at, rule in grammar.rules {
    shapes[at].size == rule.alternatives.size and every number, symbols in rule.alternatives {
      shapes[at][number] == shape_of(rule.name, symbols)
    }
  }
}

// The number of the first `count` levels that are this rule's.
spec fn rank_of(levels: [Level], count: Int, rule: Str) -> Int {
  claim 0 <= result <= max(count, 0)

  if not 0 < count <= levels.size { return 0 }
  rank_of(levels, count - 1, rule) + if levels[count - 1].rule == rule { 1 } else { 0 }
}

// Each entry is that of a level that lists its alternative.
spec fn are_declared(grammar: Grammar, levels: [Level], precedences: Precedences) -> Bool {
  every key, precedence in precedences {
    any at, level in levels {
      position_of(grammar, level.rule) == key.0
        and level.alternatives.has(key.1)
        and precedence.rank == rank_of(levels, at, level.rule)
        and precedence.grouping == level.grouping
    }
  }
}

spec fn has_level(grammar: Grammar, precedences: Precedences, level: Level) -> Bool {
  rule = position_of(grammar, level.rule)
  rule >= 0 and every number in level.alternatives { precedences.has((rule, number)) }
}

// The pair's short would end with this prefix of its long.
spec fn is_paired_at(grammar: Grammar, pair: NearestPair, prefix: Prefix) -> Bool {
  prefix.rule == position_of(grammar, pair.rule)
    and prefix.alternative == pair.long
    and symbols_of(grammar, pair.rule, pair.short) is some(short)
    and prefix.size == short.size
}

spec fn are_shorts(grammar: Grammar, pairs: [NearestPair], shorts: Shorts) -> Bool {
  every prefix: Prefix {
    every short: Int {
      (shorts.get(prefix) is some(paired) and paired.has(short))
        == any pair in pairs { pair.short == short and is_paired_at(grammar, pair, prefix) }
    }
  }
}

spec fn Rulebook.precedence_of(self, node: Branch) -> Precedence? {
  @precedences.get((try Size.of(position_of(@grammar, node.rule)), try Size.of(node.alternative)))
}

spec fn Rulebook.is_no_looser(self, run: [Branch], least: Int) -> Bool {
  every node in run {
    if @precedence_of(node) is some(precedence) { precedence.rank >= least }
  }
}

spec fn Rulebook.is_short_of(self, node: Branch, long: Prefix) -> Bool {
  position_of(@grammar, node.rule) == long.rule
    and Size.of(node.alternative) is some(alternative)
    and @shorts.get(long) is some(shorts)
    and shorts.has(alternative)
}

spec fn Rulebook.ends_in_short(self, parse: Parse, long: Prefix) -> Bool {
  any node in right_edge(parse) { @is_short_of(node, long) }
}

// The parse does what the limits ask.
spec fn Rulebook.keeps(self, limits: Limits, parse: Parse) -> Bool {
  @is_no_looser(left_run(parse), limits.left_run)
    and @is_no_looser(right_run(parse), limits.right_run)
    and not (limits.ends is some(long) and @ends_in_short(parse, long))
}

pub spec fn Rulebook.stands_within(self, limits: Limits, parse: Parse) -> Bool {
  opaque
  stands(@grammar, @declarations, parse) and @keeps(limits, parse)
}

pub spec fn Rulebook.has(self, rule: Int, alternative: Int) -> Bool {
  0 <= rule < @shapes.size and 0 <= alternative < @shapes[rule].size
}

// These first children of a node each stand within the limits that it passes them.
pub spec fn Rulebook.children_stand_within(
  self,
  limits: Limits,
  rule: Size,
  alternative: Size,
  children: [Parse],
) -> Bool {
  @has(rule, alternative) and children.size <= 1 << 56 and every k, child in children {
    @stands_within(@pass_down(limits, Prefix { rule, alternative, size: k + 1 }), child)
  }
}

pub spec fn Rulebook.is_use_of(self, node: Branch, rule: Size, alternative: Size) -> Bool {
  rule < @grammar.rules.size
    and applies(@grammar.rules[rule], node)
    and node.alternative == alternative
}

pub proof fn leaf_stands(rulebook: Rulebook, limits: Limits, parse: Parse) {
  require parse is :leaf(_)
  claim rulebook.stands_within(limits, parse)
}

// Whether a tree stands can be decided a node at a time.
pub proof fn node_stands(
  rulebook: Rulebook,
  limits: Limits,
  node: Branch,
  rule: Size,
  alternative: Size,
) {
  require rulebook.is_use_of(node, rule, alternative)
  claim rulebook.stands_within(limits, :branch(node))
    == (rulebook.allows(limits, rule, alternative)
      and rulebook.children_stand_within(limits, rule, alternative, node.children))

  if rulebook.stands_within(limits, :branch(node)) {
    prove every k, child in node.children {
      rulebook.stands_within(
        rulebook.pass_down(limits, Prefix { rule, alternative, size: k + 1 }),
        child,
      )
    } by {
      child_keeps_limits(rulebook, limits, node, rule, alternative, k)
    }

    limits_unfold(rulebook, limits, node, rule, alternative)
  } else if rulebook.allows(limits, rule, alternative)
      and rulebook.children_stand_within(limits, rule, alternative, node.children) {
    parent_keeps_limits(rulebook, limits, node, rule, alternative)
  }
}

proof fn node_has_its_shape(rulebook: Rulebook, node: Branch, rule: Size, alternative: Size) {
  require rulebook.is_use_of(node, rule, alternative)
  claim position_of(rulebook.grammar, node.rule) == rule and rulebook.has(rule, alternative)
  claim rulebook.shapes[rule][alternative].size == node.children.size
    and rulebook.shapes[rule][alternative].is_left_open == is_left_open(node)
    and rulebook.shapes[rule][alternative].is_right_open == is_right_open(node)
}

// A node keeps its limits if they allow it, and the rest of each run and of its right edge do too.
proof fn limits_unfold(
  rulebook: Rulebook,
  limits: Limits,
  node: Branch,
  rule: Size,
  alternative: Size,
) {
  spec last = node.children.size - 1

  require rulebook.is_use_of(node, rule, alternative)

  claim rulebook.keeps(limits, :branch(node))
    == (rulebook.allows(limits, rule, alternative)
      and (not is_left_open(node)
        or rulebook.is_no_looser(left_run(node.children[0]), limits.left_run))
      and (not is_right_open(node)
        or rulebook.is_no_looser(right_run(node.children[last]), limits.right_run))
      and not (last >= 0
        and limits.ends is some(long)
        and rulebook.ends_in_short(node.children[last], long)))
}

proof fn child_keeps_limits(
  rulebook: Rulebook,
  limits: Limits,
  node: Branch,
  rule: Size,
  alternative: Size,
  k: Int,
) {
  require rulebook.is_use_of(node, rule, alternative),
    0 <= k < node.children.size,
    rulebook.keeps(limits, :branch(node))
  require not breaks_level(rulebook.declarations.levels, node),
    not breaks_pair(rulebook.grammar, rulebook.declarations.pairs, node)
  claim rulebook.keeps(
    rulebook.pass_down(limits, Prefix { rule, alternative, size: k + 1 }),
    node.children[k],
  )

  node_has_its_shape(rulebook, node, rule, alternative)
  ranks_show_a_broken_level(rulebook, node)
}

proof fn parent_keeps_limits(
  rulebook: Rulebook,
  limits: Limits,
  node: Branch,
  rule: Size,
  alternative: Size,
) {
  require rulebook.is_use_of(node, rule, alternative), rulebook.allows(limits, rule, alternative)
  require every k, child in node.children {
    rulebook.keeps(rulebook.pass_down(limits, Prefix { rule, alternative, size: k + 1 }), child)
  }

  claim rulebook.keeps(limits, :branch(node))
  claim not breaks_level(rulebook.declarations.levels, node)
  claim not breaks_pair(rulebook.grammar, rulebook.declarations.pairs, node)

  node_has_its_shape(rulebook, node, rule, alternative)
  limits_unfold(rulebook, limits, node, rule, alternative)
  ranks_show_a_broken_level(rulebook, node)
  shorts_show_a_broken_pair(rulebook, node, rule, alternative)
}

// No alternative is listed twice, so a node's precedence is that of any level that lists it.
proof fn precedence_is_declared(rulebook: Rulebook, node: Branch) {
  spec levels = rulebook.declarations.levels

  claim every at, level in levels {
    if level.lists(node.rule, node.alternative) {
      rulebook.precedence_of(node) is some(precedence)
        and precedence.rank == rank_of(levels, at, level.rule)
        and precedence.grouping == level.grouping
    }
  }

  claim if rulebook.precedence_of(node) is not none {
    any level in levels { level.lists(node.rule, node.alternative) }
  }
}

proof fn ranks_show_a_looser_node(
  rulebook: Rulebook,
  run: [Branch],
  own: Int,
  precedence: Precedence,
  side: Grouping,
) {
  spec levels = rulebook.declarations.levels

  require 0 <= own < levels.size, every node in run { node.rule == levels[own].rule }
  require precedence.rank == rank_of(levels, own, levels[own].rule),
    precedence.grouping == levels[own].grouping

  claim has_looser(levels, run, own, side)
    != rulebook.is_no_looser(run, precedence.least_rank_on(side))

  prove every at, level in levels {
    if level.rule == levels[own].rule {
      (at < own) == (rank_of(levels, at, level.rule) < precedence.rank)
        and (at > own) == (rank_of(levels, at, level.rule) > precedence.rank)
    }
  }

  prove every node in run {
    (any at, level in levels {
      level.lists(node.rule, node.alternative)
        and (at < own or (at == own and level.grouping != side))
    })
      == (rulebook.precedence_of(node) is some(other)
        and other.rank < precedence.least_rank_on(side))
  } by {
    precedence_is_declared(rulebook, node)
  }
}

proof fn ranks_show_a_broken_level(rulebook: Rulebook, node: Branch) {
  spec last = node.children.size - 1

  claim breaks_level(rulebook.declarations.levels, node)
    == (rulebook.precedence_of(node) is some(own)
      and ((is_left_open(node)
          and not rulebook.is_no_looser(right_run(node.children[0]), own.least_rank_on(:left)))
        or (is_right_open(node)
          and not rulebook.is_no_looser(left_run(node.children[last]), own.least_rank_on(:right)))))

  levels = rulebook.declarations.levels
  precedence_is_declared(rulebook, node)
  if rulebook.precedence_of(node) is some(own) {
    prove every at, level in levels {
      if level.lists(node.rule, node.alternative) and is_left_open(node) {
        has_looser(levels, right_run(node.children[0]), at, :left)
          != rulebook.is_no_looser(right_run(node.children[0]), own.least_rank_on(:left))
      }
    } by {
      ranks_show_a_looser_node(rulebook, right_run(node.children[0]), at, own, :left)
    }

    prove every at, level in levels {
      if level.lists(node.rule, node.alternative) and is_right_open(node) {
        has_looser(levels, left_run(node.children[last]), at, :right)
          != rulebook.is_no_looser(left_run(node.children[last]), own.least_rank_on(:right))
      }
    } by {
      ranks_show_a_looser_node(rulebook, left_run(node.children[last]), at, own, :right)
    }
  }
}

proof fn shorts_show_a_broken_pair(
  rulebook: Rulebook,
  node: Branch,
  rule: Size,
  alternative: Size,
) {
  require rulebook.is_use_of(node, rule, alternative)
  claim breaks_pair(rulebook.grammar, rulebook.declarations.pairs, node)
    == any k in 0..node.children.size - 1 {
      rulebook.ends_in_short(node.children[k], Prefix { rule, alternative, size: k + 1 })
    }

  node_has_its_shape(rulebook, node, rule, alternative)
}

pub proof fn narrowing_loses_nothing(
  rulebook: Rulebook,
  limits: Limits,
  prefix: Prefix,
  children: [Parse],
) {
  require rulebook.has(prefix.rule, prefix.alternative),
    children.size < rulebook.whole(prefix.rule, prefix.alternative).size
  claim rulebook.children_stand_within(
    rulebook.narrow_to(limits, prefix),
    prefix.rule,
    prefix.alternative,
    children,
  ) == rulebook.children_stand_within(limits, prefix.rule, prefix.alternative, children)
}
