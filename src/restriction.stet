// Rewrites a binary grammar so that it derives only the trees that stand, each in one way. The
// search then needs to know nothing about declarations.
//
// A part gets a *version* for each of the limits that can reach it, with just the productions that
// those allow. A version keeps its rule's name and its alternatives' numbers, so its trees are
// written out in the author's terms.
import ./binary { BinaryGrammar, PartId, Prefix, Production, ProductionId, Side, max_ids }
import ./bounds { is_used, measure }
import ./budget { Budget, OutOfBudget }
import ./limits { Limits, Rulebook }

// The search measures and indexes each part and production, which is this many steps' work.
const steps_to_add = 4

data Version { part: PartId, limits: Limits }

// The version `head` is to get a production that's modeled on `origin`.
data Plan { head: PartId, origin: ProductionId }

// Leaves out what's in no complete parse within the maximum length, which then costs nothing.
pub fn restrict(
  take original: BinaryGrammar,
  take rulebook: Rulebook,
  max_length: Size,
  edit budget: Budget,
) -> BinaryGrammar fails OutOfBudget {
  var draft = Draft.new(original, rulebook, max_length)
  while draft.productions.size < draft.plans.size { draft.add_production(edit budget) }

  draft.original.rebuilt(draft.versions.map(version => version.part), draft.productions)
}

type Draft {
  original: BinaryGrammar,
  rulebook: Rulebook,
  // The original's productions that are in some complete parse.
  by_head: SideTable<PartId, List<ProductionId>>,
  // The new grammar's parts. It starts with the original's, as the versions that have no limits.
  versions: List<Version>,
  ids: Map<Version, PartId> = Map(),
  // Its productions, which are made from the plans in order.
  plans: List<Plan>,
  productions: List<Production> = [],
}

// Planning each of the original's productions once is part of reading the grammar, so it's free.
fn Draft.new(take original: BinaryGrammar, take rulebook: Rulebook, max_length: Size) -> Draft {
  bounds = measure(original, max_length)
  var by_head = SideTable<PartId, List<ProductionId>>.filled(original.parts, [])
  var plans = List<Plan>()
  for origin: ProductionId, production in original.productions {
    if not is_used(production, bounds.lengths, bounds.contexts, max_length) { continue }
    by_head[production.head].push(origin)
    plans.push(Plan { head: production.head, origin })
  }

  versions =
    List.filled_by(original.parts.size, at => Version { part: PartId(at), limits: Limits {} })
  Draft { original, rulebook, by_head, versions, plans }
}

// Carries out the next plan.
fn Draft.add_production(edit self, edit budget: Budget) fails OutOfBudget {
  plan = @plans[@productions.size]
  origin = @original.productions[plan.origin]
  limits = @versions[Int(plan.head)].limits
  left = @id_of(version_on(@original, @rulebook, limits, origin, :left), edit budget)
  right = @id_of(version_on(@original, @rulebook, limits, origin, :right), edit budget)
  @productions.push(Production { head: plan.head, left, right, alternative: origin.alternative })
}

fn Draft.id_of(edit self, version: Version, edit budget: Budget) -> PartId fails OutOfBudget {
  if version.limits == (Limits {}) { return version.part }
  @ids.get(version) else @add_version(version, edit budget)
}

fn Draft.add_version(edit self, version: Version, edit budget: Budget) -> PartId fails OutOfBudget {
  budget.spend(@by_head[version.part].size)
  origins = @origins_for(version)
  budget.spend_product(steps_to_add, 1 + origins.size)
  if @original.parts[version.part] is :rule(name) { budget.spend_on_text(name) }

  // A small grammar can get here, on a budget of billions, so this isn't a reason to panic.
  if @versions.size == max_ids or @plans.size + origins.size > max_ids { fail OutOfBudget {} }

  head = PartId(@versions.size)
  @versions.push(version)
  @ids[version] = head
  @plans.append(origins.map(origin => Plan { head, origin }))
  head
}

// Returns the original's productions that a version keeps.
fn Draft.origins_for(self, version: Version) -> List<ProductionId> {
  @by_head[version.part].filter(id => {
    is_allowed(@original, @rulebook, version.limits, @original.productions[id])
  })
}

// An alternative is allowed or not at its rule's production, and not again at its prefixes'.
fn is_allowed(
  grammar: BinaryGrammar,
  rulebook: Rulebook,
  limits: Limits,
  production: Production,
) -> Bool {
  grammar.parts[production.head] is :prefix(_)
    or rulebook.allows(limits, Int(production.head), production.alternative)
}

// Returns what's on one side of a production whose head has these limits.
fn version_on(
  grammar: BinaryGrammar,
  rulebook: Rulebook,
  limits: Limits,
  production: Production,
  side: Side,
) -> Version {
  joined = joined_by(grammar, rulebook, production)
  (part, size) = match side {
    :left => (production.left, joined.size - 1)
    :right => (production.right, joined.size)
  }

  passed = match grammar.parts[part] {
    :nothing | :token(_) => Limits {}
    :rule(_) => rulebook.pass_down(limits, Prefix { ..joined, size })
    :prefix(prefix) => rulebook.narrow_to(limits, prefix)
  }

  Version { part, limits: passed }
}

// Returns the symbols that a production joins, which may be the whole of an alternative.
fn joined_by(grammar: BinaryGrammar, rulebook: Rulebook, production: Production) -> Prefix {
  if grammar.parts[production.head] is :prefix(prefix) { return prefix }
  rulebook.whole(Int(production.head), production.alternative)
}
