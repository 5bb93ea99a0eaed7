// Why a derivation of the original is permitted all the way down just if its parse stands.
part of restriction

spec fn are_of_one_source(grammar: BinaryGrammar, rulebook: Rulebook) -> Bool {
  opaque
  grammar.is_complete() and rulebook.grammar == grammar.source
}

// The rulebook has the alternative that the production is a piece of.
spec fn has_known_head(grammar: BinaryGrammar, rulebook: Rulebook, production: Production) -> Bool {
  head = grammar.parts.get(Int(production.head)) else return false
  if head is :prefix(prefix) { return rulebook.has(prefix.rule, prefix.alternative) }
  rulebook.has(Int(production.head), production.alternative)
}

// Its two sides also divide that piece as they should.
spec fn is_known(grammar: BinaryGrammar, rulebook: Rulebook, production: Production) -> Bool {
  if not has_known_head(grammar, rulebook, production) { return false }
  left = grammar.symbols.get(Int(production.left)) else return false
  right = grammar.symbols.get(Int(production.right)) else return false
  body = joined_by(grammar, rulebook, production)
  body.size <= rulebook.whole(body.rule, body.alternative).size
    and left.size == max(body.size - 1, 0)
    and right.size == min(body.size, 1)
    and grammar.can_start(production.left, body.rule, body.alternative)
}

proof fn production_is_known(grammar: BinaryGrammar, rulebook: Rulebook, id: ProductionId) {
  require are_of_one_source(grammar, rulebook), grammar.has_production(id)
  claim is_known(grammar, rulebook, grammar.productions[id])
}

// These two are `is_allowed` and `version_on`, with a value for every production.
spec fn permits(
  grammar: BinaryGrammar,
  rulebook: Rulebook,
  limits: Limits,
  production: Production,
) -> Bool {
  opaque
  is_known(grammar, rulebook, production) and is_allowed(grammar, rulebook, limits, production)
}

spec fn limits_on(
  grammar: BinaryGrammar,
  rulebook: Rulebook,
  limits: Limits,
  production: Production,
  side: Side,
) -> Limits {
  opaque
  if not is_known(grammar, rulebook, production) { return Limits {} }
  version_on(grammar, rulebook, limits, production, side).limits
}

spec fn is_permitted(
  grammar: BinaryGrammar,
  rulebook: Rulebook,
  limits: Limits,
  derivation: Derivation,
) -> Bool {
  :join(join) = derivation else return true
  production = grammar.productions.get(Int(join.production)) else return false
  on_left = limits_on(grammar, rulebook, limits, production, :left)
  on_right = limits_on(grammar, rulebook, limits, production, :right)
  permits(grammar, rulebook, limits, production)
    and is_permitted(grammar, rulebook, on_left, join.left)
    and is_permitted(grammar, rulebook, on_right, join.right)
}

// A prefix has the limits of its node, and any other part has its own.
spec fn part_obeys_limits(rulebook: Rulebook, limits: Limits, part: Part, parses: [Parse]) -> Bool {
  if part is :prefix(prefix) {
    rulebook.children_stand_within(limits, prefix.rule, prefix.alternative, parses)
  } else {
    every parse in parses { rulebook.stands_within(limits, parse) }
  }
}

proof fn permitted_means_standing(
  grammar: BinaryGrammar,
  rulebook: Rulebook,
  derivation: Derivation,
) {
  require are_of_one_source(grammar, rulebook), derives(grammar, grammar.start, derivation)
  claim is_permitted(grammar, rulebook, Limits {}, derivation)
    == stands(grammar.source, rulebook.declarations, parse_of(grammar, derivation))

  permitted_means_within(grammar, rulebook, Limits {}, grammar.start, derivation)
}

proof fn permitted_means_within(
  grammar: BinaryGrammar,
  rulebook: Rulebook,
  limits: Limits,
  part: PartId,
  derivation: Derivation,
) {
  spec parses = parses_of(grammar, derivation)

  require are_of_one_source(grammar, rulebook), derives(grammar, part, derivation)

  claim is_permitted(grammar, rulebook, limits, derivation)
    == part_obeys_limits(rulebook, limits, grammar.parts[part], parses)

  if derivation is :token(_) { leaf_stands(rulebook, limits, parses[0]) }
  if derivation is :join(join) {
    production = grammar.productions[join.production]
    on_left = limits_on(grammar, rulebook, limits, production, :left)
    on_right = limits_on(grammar, rulebook, limits, production, :right)
    permitted_means_within(grammar, rulebook, on_left, production.left, join.left)
    permitted_means_within(grammar, rulebook, on_right, production.right, join.right)

    production_is_known(grammar, rulebook, join.production)
    follows_the_source(grammar, production.left, join.left)
    follows_the_source(grammar, production.right, join.right)
    sides_stand(
      grammar,
      rulebook,
      limits,
      production,
      parses_of(grammar, join.left),
      parses_of(grammar, join.right),
    )
    if grammar.parts[part] is :rule(_) and parses[0] is :branch(node) {
      node_is_a_use(grammar, rulebook, part, join, node)
      node_stands(rulebook, limits, node, Int(part), production.alternative)
    }
  }
}

proof fn node_is_a_use(
  grammar: BinaryGrammar,
  rulebook: Rulebook,
  part: PartId,
  join: Joined,
  node: Branch,
) {
  require are_of_one_source(grammar, rulebook), derives(grammar, part, :join(join))
  require grammar.parts[part] is :rule(_), parses_of(grammar, :join(join)) == [Parse.branch(node)]
  claim rulebook.is_use_of(node, Int(part), grammar.productions[join.production].alternative)

  follows_the_source(grammar, part, :join(join))
}

// A production's two sides get the limits that its node passes to the children that they stand for.
proof fn sides_stand(
  grammar: BinaryGrammar,
  rulebook: Rulebook,
  limits: Limits,
  production: Production,
  lefts: [Parse],
  rights: [Parse],
) {
  require is_known(grammar, rulebook, production)
  require match_symbols(lefts, grammar.symbols[Int(production.left)]),
    match_symbols(rights, grammar.symbols[Int(production.right)])

  spec body = joined_by(grammar, rulebook, production)
  spec on_left = limits_on(grammar, rulebook, limits, production, :left)
  spec on_right = limits_on(grammar, rulebook, limits, production, :right)

  claim rulebook.children_stand_within(limits, body.rule, body.alternative, lefts + rights)
    == (part_obeys_limits(rulebook, on_left, grammar.parts[production.left], lefts)
      and part_obeys_limits(rulebook, on_right, grammar.parts[production.right], rights))

  prove part_obeys_limits(rulebook, on_left, grammar.parts[production.left], lefts)
      == rulebook.children_stand_within(limits, body.rule, body.alternative, lefts) by {
    if grammar.parts[production.left] is :prefix(prefix) {
      // A prefix gets only some of its node's limits, but its children need no others.
      narrowing_loses_nothing(rulebook, limits, prefix, lefts)
    }
  }
}
