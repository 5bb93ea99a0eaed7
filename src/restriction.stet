// Rewrites a binary grammar so that it derives only the trees that stand, each in one way. The
// search then needs to know nothing about declarations.
//
// A part gets a *version* for each of the limits that can reach it, with just the productions that
// those allow. A version keeps its rule's name and its alternatives' numbers, so its trees are
// written out in the author's terms.
import ./binary { BinaryGrammar, Part, PartId, Prefix, Production, ProductionId, Side, max_ids }
import ./bounds { are_in_order }
import ./budget { Budget, OutOfBudget }
import ./declarations { Declarations }
import ./limits { Limits, Rulebook, leaf_stands, narrowing_loses_nothing, node_stands }
import ./proofs/derivation { Derivation, Joined, derives, derives_once_below, joined, spelling }
import ./proofs/fitting { are_enough, joins_only_by }
import ./proofs/reading_back {
  are_clashing, clash_carries_over, follows_the_source, is_derived, is_faithful, parse_of,
  read_back_as_ambiguity,
}
import ./proofs/translation {
  derivation_of, match_symbols, parses_of, reads_back, spells_its_leaves,
}
import ./spec/meaning { Branch, Parse, is_parse_of, leaves }
import ./spec/standing { is_settled_below, stands }
import ./usage { used_productions }

part proofs/draft, proofs/permission, proofs/restriction

// The search measures and indexes each part and production, which is this many steps' work.
const steps_to_add = 4

data Version { part: PartId, limits: Limits }

// The version `head` is to get a production that's modeled on `origin`.
data Plan { head: PartId, origin: ProductionId }

// It derives only standing parses, and all those within the maximum length. Each token is one part,
// so two parses of one input are a clash.
pub spec fn derives_what_stands(
  grammar: BinaryGrammar,
  declarations: Declarations,
  max_length: Size,
) -> Bool {
  opaque
  grammar.has_each_token_once()
    and grammar.parts[grammar.start] is :rule(_)
    and every parse: Parse {
      if not stands(grammar.source, declarations, parse) {
        not is_derived(grammar, parse)
      } else if is_parse_of(grammar.source, leaves(parse), parse)
          and leaves(parse).size <= max_length {
        is_derived(grammar, parse)
      }
    }
}

// A grammar's size in steps: four for a part or a production, and one for each 32 bytes of a name.
spec fn weight(parts: [Part], productions: Int) -> Int {
  parts.sum(part => if part is :rule(name) { 4 + name.size / 32 } else { 4 }) + 4 * productions
}

// Leaves out what's in no complete parse within the maximum length, which then costs nothing.
pub fn restrict(
  take original: BinaryGrammar,
  take rulebook: Rulebook,
  max_length: Size,
  edit budget: Budget,
) -> BinaryGrammar fails OutOfBudget {
  spec allowance =
    weight((old original).parts, (old original).productions.size) + (old budget).steps_left

  proved require original.is_complete(), rulebook.grammar == original.source
  claim if succeeds { result.source == original.source and is_faithful(result) }
  claim if succeeds {
    derives_what_stands(result, rulebook.declarations, max_length)
  }

  // Whatever it adds to the grammar is paid for.
  claim budget.steps_left <= (old budget).steps_left
  claim if succeeds {
    weight(result.parts, result.productions.size) + budget.steps_left <= allowance
  }

  used = used_productions(original, max_length)
  var draft = Draft.new(original, rulebook, used)

  // This count lets `stet add`, which proves no claims, see that the loop ends.
  var done: Size = 0
  while done < draft.plans.size {
    invariant done == draft.productions.size and draft.weight() + budget.steps_left <= allowance
    decreases (1 << 56) - done

    draft.add_production(edit budget)
    done += 1
  }

  spec finished = draft
  restricted =
    draft.original.rebuilt(draft.versions.map(version => version.part), draft.productions)
  proof draft_is_faithful(finished, restricted)
  proof draft_derives_what_stands(finished, restricted, used, max_length)
  restricted
}

type ByHead = SideTable<PartId, List<ProductionId>>

type Draft {
  original: BinaryGrammar,
  rulebook: Rulebook,
  // The original's productions that are in some complete parse.
  by_head: ByHead,
  // The new grammar's parts. It starts with the original's, as the versions that have no limits.
  versions: List<Version>,
  ids: Map<Version, PartId> = Map(),
  // Its productions, which are made from the plans in order.
  plans: List<Plan>,
  productions: List<Production> = [],
}
  claim are_of_one_source(@original, @rulebook) and are_by_head(@original, @by_head)
  claim are_versions(@original, @versions)
  claim every version, id in @ids { @versions.get(Int(id)) == version }
  claim @productions.size <= @plans.size <= max_ids and are_distinct(@plans)
  claim every plan: Plan {
    @plans.has(plan) == is_due(@original, @rulebook, @by_head, @versions, plan)
  }
  claim every at, production in @productions {
    @plans.get(at) is some(plan) and carries_out(@original, @rulebook, @versions, production, plan)
  }

// Planning each of the original's productions once is part of reading the grammar, so it's free.
fn Draft.new(take original: BinaryGrammar, take rulebook: Rulebook, used: [ProductionId]) -> Draft {
  proved require are_of_one_source(original, rulebook), are_in_order(original, used)
  claim identical(result.original, original) and identical(result.rulebook, rulebook)
  claim indexes_all(original, result.by_head, used)
  claim result.parts() == original.parts and result.plans.size <= original.productions.size

  var by_head = ByHead.filled(original.parts, [])
  var plans = List<Plan>()
  for at, origin in used {
    invariant are_by_head(original, by_head) and are_distinct(plans) and plans.size == at
    invariant indexes_all(original, by_head, used[..at])
    invariant every k, plan in plans {
      plan.origin == used[k]
        and permits(original, rulebook, Limits {}, original.productions[plan.origin])
    }

    invariant every ids in by_head.items {
      every id in ids { at > 0 and Int(id) <= Int(used[at - 1]) }
    }

    invariant every plan: Plan {
      plans.has(plan) == (by_head.get(plan.head) is some(ids) and ids.has(plan.origin))
    }

    proof production_is_known(original, rulebook, origin)
    head = original.productions[origin].head
    by_head[head].push(origin)
    plans.push(Plan { head, origin })
  }

  versions =
    List.filled_by(original.parts.size, at => Version { part: PartId(at), limits: Limits {} })
  Draft { original, rulebook, by_head, versions, plans }
}

// Carries out the next plan.
fn Draft.add_production(edit self, edit budget: Budget) fails OutOfBudget {
  proved require @productions.size < @plans.size
  claim if succeeds { @productions.size == old @productions.size + 1 }
  claim @has_paid(old self, old budget, budget)

  plan = @plans[@productions.size]
  prove @plans.has(plan)
  origin = @original.productions[plan.origin]
  limits = @versions[Int(plan.head)].limits
  left = @id_of(version_on(@original, @rulebook, limits, origin, :left), edit budget)
  right = @id_of(version_on(@original, @rulebook, limits, origin, :right), edit budget)
  @productions.push(Production { head: plan.head, left, right, alternative: origin.alternative })
}

fn Draft.id_of(edit self, version: Version, edit budget: Budget) -> PartId fails OutOfBudget {
  proved require @original.has_part(version.part)
  proved require version.limits == (Limits {}) or not @original.parts[version.part].is_leaf()
  claim @extends(old self) and @has_paid(old self, old budget, budget)
  claim if succeeds { @versions.get(Int(result)) == version }

  if version.limits == (Limits {}) { return version.part }
  @ids.get(version) else @add_version(version, edit budget)
}

fn Draft.add_version(edit self, version: Version, edit budget: Budget) -> PartId fails OutOfBudget {
  proved require @original.has_part(version.part) and not @original.parts[version.part].is_leaf()
  claim @extends(old self) and @has_paid(old self, old budget, budget)
  claim if succeeds { @versions.get(Int(result)) == version }

  budget.spend(@by_head[version.part].size)
  origins = @origins_for(version)
  budget.spend_product(steps_to_add, 1 + origins.size)
  if @original.parts[version.part] is :rule(name) { budget.spend_on_text(name) }

  // A small grammar can get here, on a budget of billions, so this isn't a reason to panic.
  if @versions.size == max_ids or @plans.size + origins.size > max_ids { fail OutOfBudget {} }

  head = PartId(@versions.size)
  @versions.push(version)
  @ids[version] = head
  @plans.append(origins.map(origin => Plan { head, origin }))
  head
}

// Returns the original's productions that a version keeps.
fn Draft.origins_for(self, version: Version) -> List<ProductionId> {
  proved require @original.has_part(version.part)
  claim every id: ProductionId {
    result.has(id)
      == (@by_head[version.part].has(id)
        and permits(@original, @rulebook, version.limits, @original.productions[id]))
  }

  claim every j in 0..result.size {
    every i in 0..j { Int(result[i]) < Int(result[j]) }
  }

  prove every id in @by_head[version.part] {
    is_known(@original, @rulebook, @original.productions[id])
  } by {
    production_is_known(@original, @rulebook, id)
  }

  @by_head[version.part].filter(id => {
    is_allowed(@original, @rulebook, version.limits, @original.productions[id])
  })
}

// An alternative is allowed or not at its rule's production, and not again at its prefixes'.
fn is_allowed(
  grammar: BinaryGrammar,
  rulebook: Rulebook,
  limits: Limits,
  production: Production,
) -> Bool {
  proved require is_known(grammar, rulebook, production)
  claim never panics

  grammar.parts[production.head] is :prefix(_)
    or rulebook.allows(limits, Int(production.head), production.alternative)
}

// Returns what's on one side of a production whose head has these limits.
fn version_on(
  grammar: BinaryGrammar,
  rulebook: Rulebook,
  limits: Limits,
  production: Production,
  side: Side,
) -> Version {
  proved require is_known(grammar, rulebook, production)
  claim never panics

  body = joined_by(grammar, rulebook, production)
  (part, size) = match side {
    :left => (production.left, body.size - 1)
    :right => (production.right, body.size)
  }

  passed = match grammar.parts[part] {
    :nothing | :token(_) => Limits {}
    :rule(_) => rulebook.pass_down(limits, Prefix { ..body, size })
    :prefix(prefix) => rulebook.narrow_to(limits, prefix)
  }

  Version { part, limits: passed }
}

// Returns the symbols that a production joins, which may be the whole of an alternative.
fn joined_by(grammar: BinaryGrammar, rulebook: Rulebook, production: Production) -> Prefix {
  proved require has_known_head(grammar, rulebook, production)
  claim never panics

  if grammar.parts[production.head] is :prefix(prefix) { return prefix }
  rulebook.whole(Int(production.head), production.alternative)
}
