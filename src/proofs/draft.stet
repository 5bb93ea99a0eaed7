// What holds of a draft as it grows: each version plans each production that it keeps, once.
part of restriction

// Each production is under its head, and they're in order.
spec fn are_by_head(grammar: BinaryGrammar, by_head: ByHead) -> Bool {
  by_head.size == grammar.parts.size and every head, ids in by_head.items {
    every j, id in ids {
      grammar.has_production(id)
        and Int(grammar.productions[id].head) == head
        and every i in 0..j { Int(ids[i]) < Int(id) }
    }
  }
}

// Only the original's own parts can be leaves, so each token is still one part.
spec fn are_versions(grammar: BinaryGrammar, versions: [Version]) -> Bool {
  grammar.parts.size <= versions.size <= max_ids and every at, version in versions {
    if at < grammar.parts.size {
      Int(version.part) == at and version.limits == (Limits {})
    } else {
      grammar.has_part(version.part) and not grammar.parts[version.part].is_leaf()
    }
  }
}

spec fn is_due(
  grammar: BinaryGrammar,
  rulebook: Rulebook,
  by_head: ByHead,
  versions: [Version],
  plan: Plan,
) -> Bool {
  version = versions.get(Int(plan.head)) else return false
  origin = grammar.productions.get(Int(plan.origin)) else return false
  by_head.get(version.part) is some(ids)
    and ids.has(plan.origin)
    and permits(grammar, rulebook, version.limits, origin)
}

spec fn are_distinct(plans: [Plan]) -> Bool {
  every j in 0..plans.size {
    every i in 0..j { plans[i] != plans[j] }
  }
}

spec fn carries_out(
  grammar: BinaryGrammar,
  rulebook: Rulebook,
  versions: [Version],
  production: Production,
  plan: Plan,
) -> Bool {
  origin = grammar.productions.get(Int(plan.origin)) else return false
  head = versions.get(Int(production.head)) else return false
  left = versions.get(Int(production.left)) else return false
  right = versions.get(Int(production.right)) else return false
  production.head == plan.head
    and production.alternative == origin.alternative
    and left.part == origin.left
    and left.limits == limits_on(grammar, rulebook, head.limits, origin, :left)
    and right.part == origin.right
    and right.limits == limits_on(grammar, rulebook, head.limits, origin, :right)
}

spec fn Draft.parts(self) -> [Part] {
  @versions.map(version => @original.parts.get(Int(version.part)) else Part.nothing)
}

spec fn Draft.weight(self) -> Int { weight(@parts(), @plans.size) }

// This holds even after a call that runs out, so each addition is paid for before it's made.
spec fn Draft.has_paid(self, earlier: Draft, before: Budget, after: Budget) -> Bool {
  max(@weight() - earlier.weight(), 0) <= before.steps_left - after.steps_left
}

spec fn Draft.extends(self, earlier: Draft) -> Bool {
  earlier.versions.is_prefix_of(@versions) and earlier.plans.is_prefix_of(@plans)
}

// The table has each production of the derivation.
spec fn is_listed(grammar: BinaryGrammar, by_head: ByHead, derivation: Derivation) -> Bool {
  :join(join) = derivation else return true
  production = grammar.productions.get(Int(join.production)) else return false
  by_head.get(production.head) is some(ids)
    and ids.has(join.production)
    and is_listed(grammar, by_head, join.left)
    and is_listed(grammar, by_head, join.right)
}

// No complete derivation within the maximum length needs a production that the table leaves out.
spec fn lists_enough(grammar: BinaryGrammar, by_head: ByHead, max_length: Size) -> Bool {
  opaque
  every derivation: Derivation {
    if derives(grammar, grammar.start, derivation) and spelling(derivation).size <= max_length {
      is_listed(grammar, by_head, derivation)
    }
  }
}

spec fn lists_used(
  grammar: BinaryGrammar,
  by_head: ByHead,
  bounds: Bounds,
  max_length: Size,
  count: Int,
) -> Bool {
  by_head.size == grammar.parts.size and every at, production in grammar.productions {
    if at < count and least_total(production, bounds.lengths, bounds.contexts) <= max_length {
      by_head[production.head].has(ProductionId(at))
    }
  }
}

proof fn used_is_enough(grammar: BinaryGrammar, by_head: ByHead, bounds: Bounds, max_length: Size) {
  require bounds.describe(grammar, max_length),
    lists_used(grammar, by_head, bounds, max_length, grammar.productions.size)
  claim lists_enough(grammar, by_head, max_length)

  prove every derivation: Derivation {
    if derives(grammar, grammar.start, derivation) and spelling(derivation).size <= max_length {
      is_listed(grammar, by_head, derivation)
    }
  } by {
    is_no_shorter(grammar, bounds, max_length, grammar.start, derivation)
    short_derivation_is_listed(grammar, by_head, bounds, max_length, grammar.start, derivation)
  }
}

proof fn short_derivation_is_listed(
  grammar: BinaryGrammar,
  by_head: ByHead,
  bounds: Bounds,
  max_length: Size,
  part: PartId,
  derivation: Derivation,
) {
  require bounds.describe(grammar, max_length),
    lists_used(grammar, by_head, bounds, max_length, grammar.productions.size)
  require derives(grammar, part, derivation),
    outside(bounds.contexts, part) + spelling(derivation).size <= max_length
  claim is_listed(grammar, by_head, derivation)

  if derivation is :join(join) {
    production = grammar.productions[join.production]

    // Each half's context needs no more room than the other half takes.
    is_no_shorter(grammar, bounds, max_length, production.left, join.left)
    is_no_shorter(grammar, bounds, max_length, production.right, join.right)
    short_derivation_is_listed(grammar, by_head, bounds, max_length, production.left, join.left)
    short_derivation_is_listed(grammar, by_head, bounds, max_length, production.right, join.right)
  }
}
