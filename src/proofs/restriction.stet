// Why the rewritten grammar's derivations match the original's permitted ones, one to one.
part of restriction

spec fn Draft.has_become(self, grammar: BinaryGrammar) -> Bool {
  @productions.size == @plans.size
    and grammar.productions == @productions
    and grammar.start == @original.start
    and grammar.source == @original.source
    and grammar.parts.size == @versions.size
    and every at, version in @versions {
      @original.parts.get(Int(version.part)) == grammar.parts[at]
    }
}

// The original's derivation that one of the new grammar's is modeled on.
spec fn origin_of(plans: [Plan], derivation: Derivation) -> Derivation {
  :join(join) = derivation else return derivation
  plan = plans.get(Int(join.production)) else return derivation
  joined(plan.origin, origin_of(plans, join.left), origin_of(plans, join.right))
}

// The derivation of a version that's modeled on one of the original's.
spec fn Draft.counterpart(self, head: PartId, derivation: Derivation) -> Derivation {
  :join(join) = derivation else return derivation
  at = @plans.find_where(plan => plan == Plan { head, origin: join.production })
    else return derivation
  production = @productions.get(at) else return derivation
  joined(
    ProductionId(at),
    @counterpart(production.left, join.left),
    @counterpart(production.right, join.right),
  )
}

proof fn origin_is_permitted(
  draft: Draft,
  grammar: BinaryGrammar,
  part: PartId,
  derivation: Derivation,
) {
  spec origin = origin_of(draft.plans, derivation)

  require draft.has_become(grammar), derives(grammar, part, derivation)

  claim draft.versions.get(Int(part)) is some(version)
    and derives(draft.original, version.part, origin)
    and is_permitted(draft.original, draft.rulebook, version.limits, origin)
  claim spelling(origin) == spelling(derivation)
  claim parses_of(draft.original, origin) == parses_of(grammar, derivation)

  if derivation is :join(join) {
    prove draft.plans.has(draft.plans[Int(join.production)])
    origin_is_permitted(draft, grammar, grammar.productions[join.production].left, join.left)
    origin_is_permitted(draft, grammar, grammar.productions[join.production].right, join.right)
  }
}

proof fn origins_differ(
  draft: Draft,
  grammar: BinaryGrammar,
  part: PartId,
  one: Derivation,
  other: Derivation,
) {
  require draft.has_become(grammar), derives(grammar, part, one), derives(grammar, part, other)
  claim one == other or origin_of(draft.plans, one) != origin_of(draft.plans, other)

  if one is :join(first) and other is :join(second) and first.production == second.production {
    production = grammar.productions[first.production]
    origins_differ(draft, grammar, production.left, first.left, second.left)
    origins_differ(draft, grammar, production.right, first.right, second.right)
  }
}

proof fn counterpart_derives(
  draft: Draft,
  grammar: BinaryGrammar,
  used: [ProductionId],
  head: PartId,
  derivation: Derivation,
) {
  require draft.has_become(grammar), indexes_all(draft.original, draft.by_head, used)
  require joins_only_by(used, derivation)
  require draft.versions.get(Int(head)) is some(version)
    and derives(draft.original, version.part, derivation)
    and is_permitted(draft.original, draft.rulebook, version.limits, derivation)
  claim derives(grammar, head, draft.counterpart(head, derivation))
  claim origin_of(draft.plans, draft.counterpart(head, derivation)) == derivation

  if derivation is :join(join) {
    prove draft.plans.has(Plan { head, origin: join.production })
    if draft.plans.find_where(plan => plan == Plan { head, origin: join.production }) is some(at) {
      counterpart_derives(draft, grammar, used, draft.productions[at].left, join.left)
      counterpart_derives(draft, grammar, used, draft.productions[at].right, join.right)
    }
  }
}

proof fn draft_is_faithful(draft: Draft, grammar: BinaryGrammar) {
  require draft.has_become(grammar)
  claim is_faithful(grammar)

  prove every one: Derivation {
    every other: Derivation {
      if are_clashing(grammar, one, other) { read_back_as_ambiguity(grammar, one, other) }
    }
  } by {
    origin_is_permitted(draft, grammar, grammar.start, one)
    origin_is_permitted(draft, grammar, grammar.start, other)
    origins_differ(draft, grammar, grammar.start, one, other)
    clash_carries_over(draft.original, origin_of(draft.plans, one), origin_of(draft.plans, other))
  }
}

proof fn draft_derives_what_stands(
  draft: Draft,
  grammar: BinaryGrammar,
  used: [ProductionId],
  max_length: Size,
) {
  spec declarations = draft.rulebook.declarations

  require draft.has_become(grammar), indexes_all(draft.original, draft.by_head, used)
  require are_enough(draft.original, used, max_length)

  claim derives_what_stands(grammar, declarations, max_length)

  prove every derivation: Derivation {
    if derives(grammar, grammar.start, derivation) {
      stands(grammar.source, declarations, parse_of(grammar, derivation))
    }
  } by {
    origin_is_permitted(draft, grammar, grammar.start, derivation)
    permitted_means_standing(draft.original, draft.rulebook, origin_of(draft.plans, derivation))
  }

  prove every parse: Parse {
    if is_parse_of(grammar.source, leaves(parse), parse)
        and stands(grammar.source, declarations, parse)
        and leaves(parse).size <= max_length {
      is_derived(grammar, parse)
    }
  } by {
    standing_parse_is_derived(draft, grammar, used, max_length, parse)
  }
}

proof fn standing_parse_is_derived(
  draft: Draft,
  grammar: BinaryGrammar,
  used: [ProductionId],
  max_length: Size,
  parse: Parse,
) {
  require draft.has_become(grammar), indexes_all(draft.original, draft.by_head, used)
  require are_enough(draft.original, used, max_length)
  require is_parse_of(grammar.source, leaves(parse), parse), leaves(parse).size <= max_length
  require stands(grammar.source, draft.rulebook.declarations, parse)
  claim is_derived(grammar, parse)

  start = grammar.start
  origin = derivation_of(draft.original, start, [parse])
  reads_back(draft.original, start, [parse])
  permitted_means_standing(draft.original, draft.rulebook, origin)
  counterpart_derives(draft, grammar, used, start, origin)
  origin_is_permitted(draft, grammar, start, draft.counterpart(start, origin))
}
