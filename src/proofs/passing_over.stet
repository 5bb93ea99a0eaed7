// Why the reduced grammar's derivations match the original's that have none of the tokens.
part of passing_over

spec fn has_parts_of(reduced: BinaryGrammar, grammar: BinaryGrammar) -> Bool {
  reduced.source == grammar.source
    and reduced.start == grammar.start
    and reduced.parts == grammar.parts
}

spec fn is_one_of(grammar: BinaryGrammar, part: PartId, tokens: Set<Text>) -> Bool {
  grammar.parts.get(Int(part)) is some(:token(text)) and tokens.has(text)
}

// They're in order, and include each of the first `count` that has none of the tokens.
spec fn are_kept(
  grammar: BinaryGrammar,
  tokens: Set<Text>,
  kept: [ProductionId],
  count: Int,
) -> Bool {
  kept.size <= count
    and (every j, id in kept {
      Int(id) < count and every i in 0..j { Int(kept[i]) < Int(id) }
    })
    and every at, production in grammar.productions {
      at >= count
        or is_one_of(grammar, production.left, tokens)
        or is_one_of(grammar, production.right, tokens)
        or kept.has(ProductionId(at))
    }
}

spec fn is_reduced(
  reduced: BinaryGrammar,
  grammar: BinaryGrammar,
  tokens: Set<Text>,
  kept: [ProductionId],
) -> Bool {
  has_parts_of(reduced, grammar)
    and are_kept(grammar, tokens, kept, grammar.productions.size)
    and reduced.productions.size == kept.size
    and every at, id in kept { reduced.productions[at] == grammar.productions[id] }
}

// The same derivation, by the original's ids.
spec fn widened(kept: [ProductionId], derivation: Derivation) -> Derivation {
  :join(join) = derivation else return derivation
  id = kept.get(Int(join.production)) else return derivation
  joined(id, widened(kept, join.left), widened(kept, join.right))
}

// The reverse of that.
spec fn narrowed(kept: [ProductionId], derivation: Derivation) -> Derivation {
  :join(join) = derivation else return derivation
  at = kept.find_where(id => id == join.production) else return derivation
  if at > max_ids { return derivation }
  joined(ProductionId(at), narrowed(kept, join.left), narrowed(kept, join.right))
}

proof fn widened_derives(
  reduced: BinaryGrammar,
  grammar: BinaryGrammar,
  tokens: Set<Text>,
  kept: [ProductionId],
  part: PartId,
  derivation: Derivation,
) {
  spec wide = widened(kept, derivation)

  require is_reduced(reduced, grammar, tokens, kept), derives(reduced, part, derivation)

  claim derives(grammar, part, wide) and narrowed(kept, wide) == derivation
  claim spelling(wide) == spelling(derivation)
  claim parses_of(grammar, wide) == parses_of(reduced, derivation)

  if derivation is :join(join) {
    production = reduced.productions[join.production]
    widened_derives(reduced, grammar, tokens, kept, production.left, join.left)
    widened_derives(reduced, grammar, tokens, kept, production.right, join.right)
  }
}

proof fn narrowed_derives(
  reduced: BinaryGrammar,
  grammar: BinaryGrammar,
  tokens: Set<Text>,
  kept: [ProductionId],
  part: PartId,
  derivation: Derivation,
) {
  require is_reduced(reduced, grammar, tokens, kept), derives(grammar, part, derivation)
  require every token in spelling(derivation) { not is_one_of(grammar, token, tokens) }
  claim not is_one_of(grammar, part, tokens)
  claim derives(reduced, part, narrowed(kept, derivation))
  claim widened(kept, narrowed(kept, derivation)) == derivation

  if derivation is :join(join) {
    production = grammar.productions[join.production]
    narrowed_derives(reduced, grammar, tokens, kept, production.left, join.left)
    narrowed_derives(reduced, grammar, tokens, kept, production.right, join.right)
    prove kept.has(join.production)
  }
}

proof fn reduced_is_faithful(
  reduced: BinaryGrammar,
  grammar: BinaryGrammar,
  tokens: Set<Text>,
  kept: [ProductionId],
) {
  require is_reduced(reduced, grammar, tokens, kept), is_faithful(grammar)
  claim is_faithful(reduced)

  prove every one: Derivation {
    every other: Derivation {
      if are_clashing(reduced, one, other) { read_back_as_ambiguity(reduced, one, other) }
    }
  } by {
    widened_derives(reduced, grammar, tokens, kept, reduced.start, one)
    widened_derives(reduced, grammar, tokens, kept, reduced.start, other)
    clash_is_ambiguity(grammar, widened(kept, one), widened(kept, other))
  }
}

proof fn reduced_passes_over(
  reduced: BinaryGrammar,
  grammar: BinaryGrammar,
  tokens: Set<Text>,
  kept: [ProductionId],
) {
  require is_reduced(reduced, grammar, tokens, kept), is_faithful(grammar)
  claim passes_over(reduced, grammar, tokens)

  start = grammar.start
  prove every derivation: Derivation {
    if derives(reduced, start, derivation) { is_derived(grammar, parse_of(reduced, derivation)) }
  } by {
    widened_derives(reduced, grammar, tokens, kept, start, derivation)
  }

  prove every derivation: Derivation {
    if derives(grammar, start, derivation) and avoids(parse_of(grammar, derivation), tokens) {
      is_derived(reduced, parse_of(grammar, derivation))
    }
  } by {
    spells_its_leaves(grammar, start, derivation)
    narrowed_derives(reduced, grammar, tokens, kept, start, derivation)
    widened_derives(reduced, grammar, tokens, kept, start, narrowed(kept, derivation))
  }
}

// A grammar counts as reduced from itself, so this serves a search with no groups too.
pub proof fn all_clear_settles(
  reduced: BinaryGrammar,
  grammar: BinaryGrammar,
  declarations: Declarations,
  tokens: Set<Text>,
  max_length: Size,
) {
  require derives_what_stands(grammar, declarations, max_length)
  require passes_over(reduced, grammar, tokens)
  require hide_nothing(grammar.source, declarations, tokens, max_length)
  claim every length in 0..=max_length + 1 {
    if derives_once_below(reduced, length) {
      is_settled_below(grammar.source, declarations, length)
    }
  } by {
    prove every one: Derivation {
      every other: Derivation {
        if derives(reduced, reduced.start, one)
            and derives(reduced, reduced.start, other)
            and leaves(parse_of(reduced, one)) == leaves(parse_of(reduced, other))
            and leaves(parse_of(reduced, one)).size < length {
          one == other
        }
      }
    } by {
      same_leaves_have_one_spelling(reduced, one, other)
    }

    prove is_settled_without(grammar.source, declarations, tokens, length)
  }
}

proof fn same_leaves_have_one_spelling(grammar: BinaryGrammar, one: Derivation, other: Derivation) {
  spec tokens = leaves(parse_of(grammar, one))

  require grammar.has_each_token_once(), grammar.parts[grammar.start] is :rule(_)
  require derives(grammar, grammar.start, one), derives(grammar, grammar.start, other)
  require leaves(parse_of(grammar, other)) == tokens

  claim spelling(one) == spelling(other) and spelling(one).size == tokens.size

  spells_its_leaves(grammar, grammar.start, one)
  spells_its_leaves(grammar, grammar.start, other)
}
