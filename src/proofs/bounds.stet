// What it means for the bounds to be right. Lengths are *least* if no production gives a smaller
// one, and *reached* if each is the length of a real phrase or context. While a search is under
// way, a length is *covered* if one that's no greater is settled or on offer.
part of bounds

pub spec fn Bounds.describe(self, grammar: BinaryGrammar, max_length: Size) -> Bool {
  lengths_are_least(grammar, @lengths, [], max_length)
    and lengths_are_reached(grammar, @shortest, @lengths, max_length)
    and contexts_are_least(grammar, @lengths, @contexts, [], max_length)
    and contexts_are_reached(grammar, @lengths, @contexts, max_length)
    and are_in_order(grammar, @used)
    and (every at, production in grammar.productions {
      @used.has(ProductionId(at)) == (least_total(production, @lengths, @contexts) <= max_length)
    })
    and lists_uses(grammar, @uses, @used)
}

// They're productions of the grammar, in its order, once each.
pub spec fn are_in_order(grammar: BinaryGrammar, productions: [ProductionId]) -> Bool {
  productions.size <= grammar.productions.size and every j, id in productions {
    grammar.has_production(id) and every i in 0..j { Int(productions[i]) < Int(id) }
  }
}

// Stands for the length of what doesn't exist. It's greater than any maximum.
spec fn too_long() -> Int { 1 << 57 }

pub spec fn inside(lengths: Lengths, part: PartId) -> Int {
  if Int(part) < lengths.size and lengths[part] is some(length) { length } else { too_long() }
}

pub spec fn outside(contexts: Contexts, part: PartId) -> Int {
  if Int(part) < contexts.size and contexts[part] is some(context) {
    context.length
  } else {
    too_long()
  }
}

// The length of the shortest complete input that uses a production.
spec fn least_total(production: Production, lengths: Lengths, contexts: Contexts) -> Int {
  outside(contexts, production.head)
    + inside(lengths, production.left)
    + inside(lengths, production.right)
}

spec fn lengths_are_least(
  grammar: BinaryGrammar,
  lengths: Lengths,
  offers: [Shortest],
  max_length: Size,
) -> Bool {
  lengths.size == grammar.parts.size
    and (every at in 0..grammar.parts.size {
      leaf_is_covered(grammar, lengths, offers, at, max_length)
    })
    and every production in grammar.productions {
      join_is_covered(production, lengths, offers, max_length)
    }
}

spec fn leaf_is_covered(
  grammar: BinaryGrammar,
  lengths: Lengths,
  offers: [Shortest],
  at: Int,
  max_length: Size,
) -> Bool {
  kind = grammar.parts.get(at) else return true
  not kind.is_leaf()
    or kind.leaf_length() > max_length
    or length_is_covered(lengths, offers, PartId(at), kind.leaf_length())
}

spec fn join_is_covered(
  production: Production,
  lengths: Lengths,
  offers: [Shortest],
  max_length: Size,
) -> Bool {
  length = inside(lengths, production.left) + inside(lengths, production.right)
  length > max_length or length_is_covered(lengths, offers, production.head, length)
}

spec fn length_is_covered(lengths: Lengths, offers: [Shortest], part: PartId, length: Int) -> Bool {
  inside(lengths, part) <= length
    or any offer in offers { offer.part == part and offer.length <= length }
}

// Each part that has a length has a phrase in the list, after the ones that it's made from.
spec fn lengths_are_reached(
  grammar: BinaryGrammar,
  found: [Shortest],
  lengths: Lengths,
  max_length: Size,
) -> Bool {
  (every at, length in lengths.items {
    if length is not none { is_among(found, found.size, at) }
  })
    and every at, shortest in found {
      inside(lengths, shortest.part) == shortest.length
        and shortest.is_reached(grammar, lengths, max_length)
        and if shortest.production is some(id) {
          is_among(found, at, Int(grammar.productions[id].left))
            and is_among(found, at, Int(grammar.productions[id].right))
        }
    }
}

spec fn is_among(found: [Shortest], count: Int, part: Int) -> Bool {
  any at, shortest in found { at < count and Int(shortest.part) == part }
}

spec fn Shortest.is_reached(
  self,
  grammar: BinaryGrammar,
  lengths: Lengths,
  max_length: Size,
) -> Bool {
  if not grammar.has_part(@part) or @length > max_length { return false }
  id = @production
    else return grammar.parts[@part].is_leaf() and @length == grammar.parts[@part].leaf_length()
  grammar.has_production(id)
    and grammar.productions[id].head == @part
    and @length
      == inside(lengths, grammar.productions[id].left)
        + inside(lengths, grammar.productions[id].right)
}

spec fn contexts_are_least(
  grammar: BinaryGrammar,
  lengths: Lengths,
  contexts: Contexts,
  offers: [Context],
  max_length: Size,
) -> Bool {
  contexts.size == grammar.parts.size
    and (inside(lengths, grammar.start) > max_length
      or context_is_covered(contexts, offers, grammar.start, 0))
    and every production in grammar.productions {
      sides_are_covered(production, lengths, contexts, offers, max_length)
    }
}

spec fn sides_are_covered(
  production: Production,
  lengths: Lengths,
  contexts: Contexts,
  offers: [Context],
  max_length: Size,
) -> Bool {
  if least_total(production, lengths, contexts) > max_length { return true }
  around = outside(contexts, production.head)
  context_is_covered(contexts, offers, production.left, around + inside(lengths, production.right))
    and context_is_covered(
      contexts,
      offers,
      production.right,
      around + inside(lengths, production.left),
    )
}

spec fn context_is_covered(
  contexts: Contexts,
  offers: [Context],
  part: PartId,
  length: Int,
) -> Bool {
  outside(contexts, part) <= length
    or any offer in offers { offer.part == part and offer.length <= length }
}

spec fn contexts_are_reached(
  grammar: BinaryGrammar,
  lengths: Lengths,
  contexts: Contexts,
  max_length: Size,
) -> Bool {
  every at, known in contexts.items {
    if known is some(context) {
      Int(context.part) == at and context.is_reached(grammar, lengths, contexts, max_length)
    }
  }
}

spec fn Context.is_reached(
  self,
  grammar: BinaryGrammar,
  lengths: Lengths,
  contexts: Contexts,
  max_length: Size,
) -> Bool {
  if @length + inside(lengths, @part) > max_length { return false }
  use = @use else return @part == grammar.start and @length == 0
  production = grammar.productions.get(Int(use.production)) else return false
  @part == production.part_on(use.side)
    and @length
      == outside(contexts, production.head) + inside(lengths, production.part_opposite(use.side))
    and contexts.get(production.head) is some(some(outer))
    and outer.enclosing.size < @enclosing.size
}

// The table has just the first `count` productions, each under its head.
spec fn lists_heads(
  grammar: BinaryGrammar,
  by_head: SideTable<PartId, List<ProductionId>>,
  count: Int,
) -> Bool {
  by_head.size == grammar.parts.size
    and (every head, ids in by_head.items {
      every id in ids {
        grammar.has_production(id) and Int(grammar.productions[id].head) == head
      }
    })
    and every at, production in grammar.productions {
      if at < count { by_head[production.head].has(ProductionId(at)) }
    }
}

// The table has just the two uses of each of these productions, each once under its part.
spec fn lists_uses(grammar: BinaryGrammar, uses: Uses, productions: [ProductionId]) -> Bool {
  uses.size == grammar.parts.size
    and (every part, listed in uses.items {
      every use in listed {
        listed.count_of(use) == 1
          and grammar.has_production(use.production)
          and productions.has(use.production)
          and Int(grammar.productions[use.production].part_on(use.side)) == part
      }
    })
    and every id in productions {
      grammar.has_production(id)
        and uses[grammar.productions[id].left].has(Use { production: id, side: :left })
        and uses[grammar.productions[id].right].has(Use { production: id, side: :right })
    }
}

// A derivation is no shorter than its part's shortest phrase.
pub proof fn is_no_shorter(
  grammar: BinaryGrammar,
  bounds: Bounds,
  max_length: Size,
  part: PartId,
  derivation: Derivation,
) {
  require bounds.describe(grammar, max_length)
  require derives(grammar, part, derivation), spelling(derivation).size <= max_length
  claim inside(bounds.lengths, part) <= spelling(derivation).size

  if derivation is :join(join) {
    is_no_shorter(grammar, bounds, max_length, grammar.productions[join.production].left, join.left)
    is_no_shorter(
      grammar,
      bounds,
      max_length,
      grammar.productions[join.production].right,
      join.right,
    )
  }
}

// A part's shortest phrase, if that's among the first `count` that were found.
pub spec fn shortest_derivation(
  grammar: BinaryGrammar,
  bounds: Bounds,
  count: Int,
  part: PartId,
) -> Derivation {
  decreases count

  at = bounds.shortest.find_where(shortest => shortest.part == part) else return :nothing(part)
  id = bounds.shortest[at].production else return leaf_derivation(grammar, part)
  if at >= count or not grammar.has_production(id) { return :nothing(part) }
  joined(
    id,
    shortest_derivation(grammar, bounds, at, grammar.productions[id].left),
    shortest_derivation(grammar, bounds, at, grammar.productions[id].right),
  )
}

pub proof fn shortest_is_derived(
  grammar: BinaryGrammar,
  bounds: Bounds,
  max_length: Size,
  count: Int,
  part: PartId,
) {
  spec phrase = shortest_derivation(grammar, bounds, count, part)

  require lengths_are_reached(grammar, bounds.shortest, bounds.lengths, max_length),
    is_among(bounds.shortest, count, Int(part))
  decreases count

  claim derives(grammar, part, phrase) and spelling(phrase).size == inside(bounds.lengths, part)

  if bounds.shortest.find_where(shortest => shortest.part == part) is some(at)
      and bounds.shortest[at].production is some(id) {
    shortest_is_derived(grammar, bounds, max_length, at, grammar.productions[id].left)
    shortest_is_derived(grammar, bounds, max_length, at, grammar.productions[id].right)
  }
}
