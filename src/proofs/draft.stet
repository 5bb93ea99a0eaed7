// What holds of a draft as it grows: each version plans each production that it keeps, once.
part of restriction

// Each production is under its head, and they're in order.
spec fn are_by_head(grammar: BinaryGrammar, by_head: ByHead) -> Bool {
  by_head.size == grammar.parts.size and every head, ids in by_head.items {
    every j, id in ids {
      grammar.has_production(id)
        and Int(grammar.productions[id].head) == head
        and every i in 0..j { Int(ids[i]) < Int(id) }
    }
  }
}

// Only the original's own parts can be leaves, so each token is still one part.
spec fn are_versions(grammar: BinaryGrammar, versions: [Version]) -> Bool {
  grammar.parts.size <= versions.size <= max_ids and every at, version in versions {
    if at < grammar.parts.size {
      Int(version.part) == at and version.limits == (Limits {})
    } else {
      grammar.has_part(version.part) and not grammar.parts[version.part].is_leaf()
    }
  }
}

spec fn is_due(
  grammar: BinaryGrammar,
  rulebook: Rulebook,
  by_head: ByHead,
  versions: [Version],
  plan: Plan,
) -> Bool {
  version = versions.get(Int(plan.head)) else return false
  origin = grammar.productions.get(Int(plan.origin)) else return false
  by_head.get(version.part) is some(ids)
    and ids.has(plan.origin)
    and permits(grammar, rulebook, version.limits, origin)
}

spec fn are_distinct(plans: [Plan]) -> Bool {
  every j in 0..plans.size {
    every i in 0..j { plans[i] != plans[j] }
  }
}

spec fn carries_out(
  grammar: BinaryGrammar,
  rulebook: Rulebook,
  versions: [Version],
  production: Production,
  plan: Plan,
) -> Bool {
  origin = grammar.productions.get(Int(plan.origin)) else return false
  head = versions.get(Int(production.head)) else return false
  left = versions.get(Int(production.left)) else return false
  right = versions.get(Int(production.right)) else return false
  production.head == plan.head
    and production.alternative == origin.alternative
    and left.part == origin.left
    and left.limits == limits_on(grammar, rulebook, head.limits, origin, :left)
    and right.part == origin.right
    and right.limits == limits_on(grammar, rulebook, head.limits, origin, :right)
}

spec fn Draft.parts(self) -> [Part] {
  @versions.map(version => @original.parts.get(Int(version.part)) else Part.nothing)
}

spec fn Draft.weight(self) -> Int { weight(@parts(), @plans.size) }

// This holds even after a call that runs out, so each addition is paid for before it's made.
spec fn Draft.has_paid(self, earlier: Draft, before: Budget, after: Budget) -> Bool {
  max(@weight() - earlier.weight(), 0) <= before.steps_left - after.steps_left
}

spec fn Draft.extends(self, earlier: Draft) -> Bool {
  earlier.versions.is_prefix_of(@versions) and earlier.plans.is_prefix_of(@plans)
}

// The table has each of these productions, under its head.
spec fn indexes_all(grammar: BinaryGrammar, by_head: ByHead, used: [ProductionId]) -> Bool {
  every id in used {
    grammar.productions.get(Int(id)) is some(production)
      and by_head.get(production.head) is some(ids)
      and ids.has(id)
  }
}
