// Why a rule has a shortest context just when some complete parse within the maximum length uses
// it.
part of usage

// One of the first `count` parts is this rule, and has a context.
spec fn has_context(grammar: BinaryGrammar, bounds: Bounds, name: Text, count: Int) -> Bool {
  any at, kind in grammar.parts {
    at < count and kind == :rule(name) and bounds.contexts.items.get(at) is some(some(_))
  }
}

spec fn involves(grammar: BinaryGrammar, derivation: Derivation, name: Text) -> Bool {
  any parse in parses_of(grammar, derivation) { uses_rule(parse, name) }
}

proof fn contexts_show_use(grammar: BinaryGrammar, bounds: Bounds, max_length: Size, name: Text) {
  require grammar.is_complete(), bounds.describe(grammar, max_length)
  claim has_context(grammar, bounds, name, grammar.parts.size)
    == is_used_within(grammar.source, name, max_length)

  used_is_enough(grammar, bounds, max_length)
  prove every parse: Parse {
    if is_parse_of(grammar.source, leaves(parse), parse)
        and leaves(parse).size <= max_length
        and uses_rule(parse, name) {
      has_context(grammar, bounds, name, grammar.parts.size)
    }
  } by {
    used_rule_has_context(grammar, bounds, max_length, parse, name)
  }

  prove every at in 0..grammar.parts.size {
    if grammar.parts[at] == :rule(name) and bounds.contexts.items[at] is not none {
      is_used_within(grammar.source, name, max_length)
    }
  } by {
    rule_with_context_is_used(grammar, bounds, max_length, PartId(at), name)
  }
}

proof fn join_involves(grammar: BinaryGrammar, part: PartId, derivation: Derivation, name: Text) {
  require derives(grammar, part, derivation)
  claim involves(grammar, derivation, name)
    == (derivation is :join(join)
      and (grammar.parts[part] == :rule(name)
        or involves(grammar, join.left, name)
        or involves(grammar, join.right, name)))
}

// The head of a production that's used has a context.
proof fn used_rule_has_context(
  grammar: BinaryGrammar,
  bounds: Bounds,
  max_length: Size,
  parse: Parse,
  name: Text,
) {
  require grammar.is_complete(), bounds.describe(grammar, max_length)
  require is_written_with(grammar, bounds.used, parse), uses_rule(parse, name)
  claim has_context(grammar, bounds, name, grammar.parts.size)

  if parse is :branch(node)
      and node.children.find_where(child => uses_rule(child, name)) is some(k) {
    used_rule_has_context(grammar, bounds, max_length, node.children[k], name)
  }
}

// The parse is the rule's shortest phrase, in its shortest context.
proof fn rule_with_context_is_used(
  grammar: BinaryGrammar,
  bounds: Bounds,
  max_length: Size,
  part: PartId,
  name: Text,
) {
  require grammar.is_complete(), bounds.describe(grammar, max_length), grammar.has_part(part)
  require grammar.parts[part] == :rule(name), bounds.contexts[part] is not none
  claim is_used_within(grammar.source, name, max_length)

  phrase = shortest_derivation(grammar, bounds, bounds.shortest.size, part)
  shortest_is_derived(grammar, bounds, max_length, bounds.shortest.size, part)
  context_completes(grammar, bounds, max_length, part, phrase, name)
}

// By induction up the context, with a shortest phrase beside each use.
proof fn context_completes(
  grammar: BinaryGrammar,
  bounds: Bounds,
  max_length: Size,
  part: PartId,
  derivation: Derivation,
  name: Text,
) {
  require grammar.is_complete(), bounds.describe(grammar, max_length), grammar.has_part(part)
  require derives(grammar, part, derivation), involves(grammar, derivation, name)
  require outside(bounds.contexts, part) + spelling(derivation).size <= max_length
  decreases if bounds.contexts[part] is some(context) { context.enclosing.size } else { 0 }
  claim is_used_within(grammar.source, name, max_length)

  if bounds.contexts[part] is some(context) and context.use is some(use) {
    production = grammar.productions[use.production]
    sibling = production.part_opposite(use.side)
    shortest_is_derived(grammar, bounds, max_length, bounds.shortest.size, sibling)
    wider =
      beside(use, derivation, shortest_derivation(grammar, bounds, bounds.shortest.size, sibling))
    join_involves(grammar, production.head, wider, name)
    context_completes(grammar, bounds, max_length, production.head, wider, name)
  } else {
    follows_the_source(grammar, part, derivation)
    spells_its_leaves(grammar, part, derivation)
  }
}
