// What holds of the catalog and the stand-ins once the unlike tokens are dropped.
part of likeness

spec fn Numbering.spells(self, numbers: [Size], symbols: [Symbol]) -> Bool {
  numbers.size == symbols.size and every k, number in numbers { @symbols.get(number) == symbols[k] }
}

// Each is from a token that's among a group's rest, to one that's a group's first.
spec fn are_from_groups(groups: [Group], numbering: Numbering, stand_ins: StandIns) -> Bool {
  every number, first in stand_ins {
    numbering.symbols.get(number) is some(:token(token))
      and numbering.symbols.get(first) is some(:token(stand_in))
      and (any group in groups {
        any k in 1..group.size { group[k] == token }
      })
      and any group in groups { group.size > 0 and group[0] == stand_in }
  }
}

// Each is from a token to a token, which has no stand-in of its own.
spec fn Numbering.has_stand_ins(self, stand_ins: StandIns) -> Bool {
  every number, first in stand_ins {
    @symbols.get(number) is some(:token(_))
      and @symbols.get(first) is some(:token(_))
      and not stand_ins.has(first)
  }
}

proof fn firsts_are_not_passed_over(
  grammar: Grammar,
  groups: [Group],
  numbering: Numbering,
  stand_ins: StandIns,
) {
  require are_valid_groups(grammar, groups), are_from_groups(groups, numbering, stand_ins)
  claim numbering.has_stand_ins(stand_ins)
}

spec fn Numbering.are_passed_over(self, tokens: Set<Text>, stand_ins: StandIns) -> Bool {
  every token in tokens {
    @numbers.get(:token(token)) is some(number) and stand_ins.has(number)
  }
}

spec fn is_part_of(some_of: StandIns, all: StandIns) -> Bool {
  every number, first in some_of { all.get(number) == first }
}

// Each pattern has alternatives, and they're written as it says.
spec fn are_written(grammar: Grammar, numbering: Numbering, alternatives: Alternatives) -> Bool {
  every pattern, numbers in alternatives {
    numbers.size > 0 and pattern.rule < grammar.rules.size and every number in numbers {
      number < grammar.rules[pattern.rule].alternatives.size
        and numbering.spells(pattern.symbols, grammar.rules[pattern.rule].alternatives[number])
    }
  }
}

spec fn Catalog.fits(self, rulebook: Rulebook) -> Bool {
  rulebook.are_all_shorts(@shorts) and every pattern, numbers in @alternatives {
    numbers.size > 0 and rulebook.has(pattern.rule, numbers[0])
  }
}

spec fn Pattern.becomes(self, other: Pattern, stand_ins: StandIns) -> Bool {
  other.rule == @rule
    and other.symbols.size == @symbols.size
    and every k, symbol in @symbols { other.symbols[k] == (stand_ins.get(symbol) else symbol) }
}

spec fn Catalog.is_twinned(
  self,
  rulebook: Rulebook,
  pattern: Pattern,
  stand_ins: StandIns,
) -> Bool {
  if not pattern.has_any(stand_ins) { return true }
  originals = @alternatives.get(pattern) else return false
  originals.size == 1 and any other, twins in @alternatives {
    pattern.becomes(other, stand_ins)
      and twins.size > 0
      and rulebook.can_replace(pattern.rule, twins[0], originals[0])
  }
}

// Its one token is either dropped, or still has the same stand-in.
proof fn simple_pattern_stays_twinned(
  catalog: Catalog,
  rulebook: Rulebook,
  pattern: Pattern,
  before: StandIns,
  after: StandIns,
) {
  require not pattern.is_mixed(before), is_part_of(after, before)
  require catalog.is_twinned(rulebook, pattern, before) or not pattern.has_any(after)
  claim catalog.is_twinned(rulebook, pattern, after)
}

spec fn lists(alternatives: Alternatives, rule: Int, number: Int) -> Bool {
  any pattern, numbers in alternatives {
    pattern.rule == rule and any listed in numbers { listed == number }
  }
}

// They include the alternative of each of the parse's nodes.
spec fn cover(grammar: Grammar, alternatives: Alternatives, parse: Parse) -> Bool {
  :branch(node) = parse else return true
  lists(alternatives, position_of(grammar, node.rule), node.alternative)
    and every child in node.children { cover(grammar, alternatives, child) }
}

spec fn list_enough(grammar: Grammar, alternatives: Alternatives, max_length: Size) -> Bool {
  opaque
  every parse: Parse {
    if is_parse_of(grammar, leaves(parse), parse) and leaves(parse).size <= max_length {
      cover(grammar, alternatives, parse)
    }
  }
}

spec fn list_used(
  binary: BinaryGrammar,
  alternatives: Alternatives,
  bounds: Bounds,
  max_length: Size,
  count: Int,
) -> Bool {
  every at, production in binary.productions {
    if at < count
        and binary.parts[production.head] is :rule(_)
        and least_total(production, bounds.lengths, bounds.contexts) <= max_length {
      lists(alternatives, Int(production.head), production.alternative)
    }
  }
}

proof fn used_is_enough(
  binary: BinaryGrammar,
  alternatives: Alternatives,
  bounds: Bounds,
  max_length: Size,
) {
  require binary.is_complete(), bounds.describe(binary, max_length)
  require list_used(binary, alternatives, bounds, max_length, binary.productions.size)
  claim list_enough(binary.source, alternatives, max_length)

  start = binary.start
  prove every parse: Parse {
    if is_parse_of(binary.source, leaves(parse), parse) and leaves(parse).size <= max_length {
      cover(binary.source, alternatives, parse)
    }
  } by {
    reads_back(binary, start, [parse])
    spells_its_leaves(binary, start, derivation_of(binary, start, [parse]))
    is_no_shorter(binary, bounds, max_length, start, derivation_of(binary, start, [parse]))
    short_derivation_is_covered(
      binary,
      alternatives,
      bounds,
      max_length,
      start,
      derivation_of(binary, start, [parse]),
    )
  }
}

proof fn short_derivation_is_covered(
  binary: BinaryGrammar,
  alternatives: Alternatives,
  bounds: Bounds,
  max_length: Size,
  part: PartId,
  derivation: Derivation,
) {
  require binary.is_complete(), bounds.describe(binary, max_length)
  require list_used(binary, alternatives, bounds, max_length, binary.productions.size)
  require derives(binary, part, derivation),
    outside(bounds.contexts, part) + spelling(derivation).size <= max_length
  claim every parse in parses_of(binary, derivation) { cover(binary.source, alternatives, parse) }

  if derivation is :join(join) {
    production = binary.productions[join.production]
    (left, right) = (production.left, production.right)

    // Each half's context needs no more room than the other half takes.
    is_no_shorter(binary, bounds, max_length, left, join.left)
    is_no_shorter(binary, bounds, max_length, right, join.right)
    short_derivation_is_covered(binary, alternatives, bounds, max_length, left, join.left)
    short_derivation_is_covered(binary, alternatives, bounds, max_length, right, join.right)
    prove if binary.parts[part] is :rule(name) { position_of(binary.source, name) == Int(part) }
  }
}
