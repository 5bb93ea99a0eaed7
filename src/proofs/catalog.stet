// What holds of the catalog and the stand-ins once the unlike tokens are dropped.
part of likeness

spec fn Numbering.spells(self, numbers: [Size], symbols: [Symbol]) -> Bool {
  numbers.size == symbols.size and every k, number in numbers { @symbols.get(number) == symbols[k] }
}

// Each is from a token that's among a group's rest, to one that's a group's first.
spec fn are_from_groups(groups: [Group], numbering: Numbering, stand_ins: StandIns) -> Bool {
  every number, first in stand_ins {
    numbering.symbols.get(number) is some(:token(token))
      and numbering.symbols.get(first) is some(:token(stand_in))
      and (any group in groups {
        any k in 1..group.size { group[k] == token }
      })
      and any group in groups { group.size > 0 and group[0] == stand_in }
  }
}

// Each is from a token to a token, which has no stand-in of its own.
spec fn Numbering.has_stand_ins(self, stand_ins: StandIns) -> Bool {
  every number, first in stand_ins {
    @symbols.get(number) is some(:token(_))
      and @symbols.get(first) is some(:token(_))
      and not stand_ins.has(first)
  }
}

proof fn firsts_are_not_passed_over(
  grammar: Grammar,
  groups: [Group],
  numbering: Numbering,
  stand_ins: StandIns,
) {
  require are_valid_groups(grammar, groups), are_from_groups(groups, numbering, stand_ins)
  claim numbering.has_stand_ins(stand_ins)
}

spec fn Numbering.are_passed_over(self, tokens: Set<Text>, stand_ins: StandIns) -> Bool {
  every token in tokens {
    @numbers.get(:token(token)) is some(number) and stand_ins.has(number)
  }
}

spec fn is_part_of(some_of: StandIns, all: StandIns) -> Bool {
  every number, first in some_of { all.get(number) == first }
}

// Each pattern has alternatives, and they're written as it says.
spec fn are_written(grammar: Grammar, numbering: Numbering, alternatives: Alternatives) -> Bool {
  every pattern, numbers in alternatives {
    numbers.size > 0 and pattern.rule < grammar.rules.size and every number in numbers {
      number < grammar.rules[pattern.rule].alternatives.size
        and numbering.spells(pattern.symbols, grammar.rules[pattern.rule].alternatives[number])
    }
  }
}

spec fn Catalog.fits(self, rulebook: Rulebook) -> Bool {
  rulebook.are_all_shorts(@shorts) and every pattern, numbers in @alternatives {
    numbers.size > 0 and rulebook.has(pattern.rule, numbers[0])
  }
}

spec fn Pattern.becomes(self, other: Pattern, stand_ins: StandIns) -> Bool {
  other.rule == @rule
    and other.symbols.size == @symbols.size
    and every k, symbol in @symbols { other.symbols[k] == (stand_ins.get(symbol) else symbol) }
}

spec fn Catalog.is_twinned(
  self,
  rulebook: Rulebook,
  pattern: Pattern,
  stand_ins: StandIns,
) -> Bool {
  if not pattern.has_any(stand_ins) { return true }
  originals = @alternatives.get(pattern) else return false
  originals.size == 1 and any other, twins in @alternatives {
    pattern.becomes(other, stand_ins)
      and twins.size > 0
      and rulebook.can_replace(pattern.rule, twins[0], originals[0])
  }
}

// Its one token is either dropped, or still has the same stand-in.
proof fn simple_pattern_stays_twinned(
  catalog: Catalog,
  rulebook: Rulebook,
  pattern: Pattern,
  before: StandIns,
  after: StandIns,
) {
  require not pattern.is_mixed(before), is_part_of(after, before)
  require catalog.is_twinned(rulebook, pattern, before) or not pattern.has_any(after)
  claim catalog.is_twinned(rulebook, pattern, after)
}

spec fn lists(alternatives: Alternatives, rule: Int, number: Int) -> Bool {
  any pattern, numbers in alternatives {
    pattern.rule == rule and any listed in numbers { listed == number }
  }
}

// Each of the productions that's a whole alternative is listed.
spec fn are_cataloged(
  binary: BinaryGrammar,
  used: [ProductionId],
  alternatives: Alternatives,
) -> Bool {
  every id in used {
    if binary.productions.get(Int(id)) is some(production)
        and binary.parts[production.head] is :rule(_) {
      lists(alternatives, Int(production.head), production.alternative)
    }
  }
}
