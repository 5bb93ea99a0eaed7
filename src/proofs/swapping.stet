// Why swapping each alternative for its twin turns two standing trees of an input into two of
// another, which is just as long and has no token that's passed over.
part of likeness

spec data Swap {
  binary: BinaryGrammar,
  used: List<ProductionId>,
  catalog: Catalog,
  rulebook: Rulebook,
  numbering: Numbering,
  stand_ins: StandIns,
}

spec fn Swap.is_sound(self) -> Bool {
  opaque
  @binary.source == @rulebook.grammar
    and @numbering.has_stand_ins(@stand_ins)
    and are_written(@rulebook.grammar, @numbering, @catalog.alternatives)
    and are_cataloged(@binary, @used, @catalog.alternatives)
    and every pattern, _ in @catalog.alternatives {
      @catalog.is_twinned(@rulebook, pattern, @stand_ins)
    }
}

spec fn Swap.token(self, text: Text) -> Text {
  opaque
  number =
    @numbering.symbols.find_where(symbol => symbol is :token(own) and own == text) else return text
  first = @stand_ins.get(number) else return text
  if @numbering.symbols.get(first) is some(:token(stand_in)) { stand_in } else { text }
}

spec fn Swap.turns(self, symbol: Symbol, into: Symbol) -> Bool {
  if symbol is :token(text) { into is :token(own) and own == @token(text) } else { into == symbol }
}

spec fn Swap.pattern_of(self, rule: Int, number: Int) -> Pattern? {
  @catalog.alternatives.keys().first_where(pattern => {
    pattern.rule == rule
      and @catalog.alternatives.get(pattern) is some(numbers)
      and any listed in numbers { listed == number }
  })
}

spec fn Swap.twin(self, rule: Int, number: Int) -> Int {
  opaque
  pattern = @pattern_of(rule, number) else return number
  if not pattern.has_any(@stand_ins) { return number }
  other = @catalog.alternatives.keys().first_where(each => pattern.becomes(each, @stand_ins))
    else return number
  twins = @catalog.alternatives.get(other) else return number
  if twins.size > 0 { twins[0] } else { number }
}

spec fn Swap.parse(self, parse: Parse) -> Parse {
  match parse {
    :leaf(text) => :leaf(@token(text))
    :branch(node) => :branch(Branch {
      rule: node.rule,
      alternative: @twin(position_of(@rulebook.grammar, node.rule), node.alternative),
      children: node.children.map(child => @parse(child)),
    })
  }
}

// The parse follows the grammar, by alternatives that are in the catalog.
spec fn Swap.applies_to(self, parse: Parse) -> Bool {
  follows(@rulebook.grammar, parse) and is_written_with(@binary, @used, parse)
}

proof fn numbers_swap_as_symbols(swap: Swap, number: Size) {
  spec symbols = swap.numbering.symbols

  require swap.numbering.has_stand_ins(swap.stand_ins), number < symbols.size

  claim symbols.get(swap.stand_ins.get(number) else number) is some(into)
    and swap.turns(symbols[number], into)
}

proof fn twin_has_swapped_symbols(swap: Swap, rule: Int, number: Int) {
  spec rules = swap.rulebook.grammar.rules
  spec twin = swap.twin(rule, number)

  require swap.is_sound(), lists(swap.catalog.alternatives, rule, number)

  claim 0 <= rule < rules.size
    and 0 <= number < rules[rule].alternatives.size
    and 0 <= twin < rules[rule].alternatives.size
    and rules[rule].alternatives[twin].size == rules[rule].alternatives[number].size
    and (every k, symbol in rules[rule].alternatives[number] {
      swap.turns(symbol, rules[rule].alternatives[twin][k])
    })
    and (twin == number or swap.rulebook.can_replace(rule, twin, number))

  if swap.pattern_of(rule, number) is some(pattern) {
    prove swap.catalog.is_twinned(swap.rulebook, pattern, swap.stand_ins)
    prove every each in pattern.symbols {
      each < swap.numbering.symbols.size
        and swap.numbering.symbols.get(swap.stand_ins.get(each) else each) is some(into)
        and swap.turns(swap.numbering.symbols[each], into)
    } by {
      numbers_swap_as_symbols(swap, each)
    }

    prove every one, _ in swap.catalog.alternatives {
      every other, _ in swap.catalog.alternatives {
        if pattern.becomes(one, swap.stand_ins) and pattern.becomes(other, swap.stand_ins) {
          one == other
        }
      }
    }
  }
}

// Two alternatives with the same symbols have no token to pass over, and so are their own twins.
proof fn duplicates_stay_apart(swap: Swap, rule: Int, one: Int, other: Int) {
  spec rules = swap.rulebook.grammar.rules

  require swap.is_sound(), one != other
  require lists(swap.catalog.alternatives, rule, one), lists(swap.catalog.alternatives, rule, other)
  require rules.get(rule) is some(written)
    and written.alternatives.get(one) == written.alternatives.get(other)

  claim swap.twin(rule, one) == one and swap.twin(rule, other) == other

  if swap.pattern_of(rule, one) is some(first) and swap.pattern_of(rule, other) is some(second) {
    prove first == second
    prove swap.catalog.is_twinned(swap.rulebook, first, swap.stand_ins)
  }
}

proof fn swapped_has_stand_ins(swap: Swap, parse: Parse) {
  claim leaves(swap.parse(parse)) == leaves(parse).map(text => swap.token(text))

  if parse is :branch(node) {
    prove every child in node.children {
      leaves(swap.parse(child)) == leaves(child).map(text => swap.token(text))
    } by {
      swapped_has_stand_ins(swap, child)
    }

    rows_have_stand_ins(swap, node.children)
  }
}

proof fn rows_have_stand_ins(swap: Swap, parses: [Parse]) {
  require every parse in parses {
    leaves(swap.parse(parse)) == leaves(parse).map(text => swap.token(text))
  }

  claim parses.map(parse => swap.parse(parse)).flat_map(parse => leaves(parse))
    == parses.flat_map(parse => leaves(parse)).map(text => swap.token(text))

  if parses.size > 0 { rows_have_stand_ins(swap, parses[..parses.size - 1]) }
}

proof fn swapped_node_is_a_use(swap: Swap, node: Branch, swapped: Branch) {
  spec grammar = swap.rulebook.grammar
  spec rule = position_of(grammar, node.rule)

  require swap.is_sound(), swap.applies_to(:branch(node))
  require swap.parse(:branch(node)) == :branch(swapped)

  claim rule >= 0 and applies(grammar.rules[rule], node) and applies(grammar.rules[rule], swapped)

  twin_has_swapped_symbols(swap, rule, node.alternative)
}

proof fn swapped_stands(swap: Swap, loose: Limits, tight: Limits, parse: Parse) {
  spec rulebook = swap.rulebook

  require swap.is_sound(), swap.applies_to(parse)
  require rulebook.are_no_tighter(loose, tight), rulebook.stands_within(tight, parse)

  claim follows(rulebook.grammar, swap.parse(parse))
  claim rulebook.stands_within(loose, swap.parse(parse))

  if parse is :branch(node) and swap.parse(parse) is :branch(swapped) {
    rule = position_of(rulebook.grammar, node.rule)
    swapped_node_is_a_use(swap, node, swapped)
    twin_has_swapped_symbols(swap, rule, node.alternative)
    node_stands(rulebook, tight, node, rule, node.alternative)
    twin_is_allowed(rulebook, loose, tight, rule, swapped.alternative, node.alternative)
    prove every k, child in node.children {
      follows(rulebook.grammar, swap.parse(child))
        and rulebook.stands_within(
          rulebook.pass_down(loose, Prefix { rule, alternative: swapped.alternative, size: k + 1 }),
          swap.parse(child),
        )
    } by {
      swapped_stands(
        swap,
        rulebook.pass_down(loose, Prefix { rule, alternative: swapped.alternative, size: k + 1 }),
        rulebook.pass_down(tight, Prefix { rule, alternative: node.alternative, size: k + 1 }),
        child,
      )
    }

    node_stands(rulebook, loose, swapped, rule, swapped.alternative)
  }
}

// Two rows that cut the same tokens in the same places give each of their parses the same ones.
proof fn same_cuts_give_same_leaves(ones: [Parse], others: [Parse]) {
  require ones.size == others.size
  require ones.flat_map(parse => leaves(parse)) == others.flat_map(parse => leaves(parse))
  require every k in 0..ones.size { leaves(ones[k]).size == leaves(others[k]).size }
  claim every k in 0..ones.size { leaves(ones[k]) == leaves(others[k]) }

  if ones.size > 0 {
    same_cuts_give_same_leaves(ones[..ones.size - 1], others[..ones.size - 1])
  }
}

proof fn swapped_rivals_differ(swap: Swap, one: Parse, other: Parse) {
  require swap.is_sound(), swap.applies_to(one), swap.applies_to(other)
  require leaves(one) == leaves(other), swap.parse(one) == swap.parse(other)
  claim one == other

  if one is :branch(first) and other is :branch(second) {
    prove first.children.size == second.children.size
    prove every k, child in first.children {
      swap.parse(child) == swap.parse(second.children[k])
        and leaves(child).size == leaves(second.children[k]).size
    } by {
      swapped_has_stand_ins(swap, child)
      swapped_has_stand_ins(swap, second.children[k])
    }

    same_cuts_give_same_leaves(first.children, second.children)
    prove every k, child in first.children { child == second.children[k] } by {
      swapped_rivals_differ(swap, child, second.children[k])
    }

    if first.alternative != second.alternative {
      rule = position_of(swap.rulebook.grammar, first.rule)
      duplicates_stay_apart(swap, rule, first.alternative, second.alternative)
    }
  }
}

proof fn swapped_is_a_standing_parse(swap: Swap, tokens: Set<Text>, parse: Parse) {
  spec grammar = swap.rulebook.grammar
  spec swapped = swap.parse(parse)

  require swap.is_sound(), swap.applies_to(parse), is_parse_of(grammar, leaves(parse), parse)
  require stands(grammar, swap.rulebook.declarations, parse)
  require swap.numbering.are_passed_over(tokens, swap.stand_ins)

  claim is_parse_of(grammar, leaves(parse).map(text => swap.token(text)), swapped)
  claim stands(grammar, swap.rulebook.declarations, swapped) and avoids(swapped, tokens)

  swapped_stands(swap, Limits {}, Limits {}, parse)
  swapped_has_stand_ins(swap, parse)
  prove every text: Text { not tokens.has(swap.token(text)) }
}

proof fn twins_hide_nothing(swap: Swap, tokens: Set<Text>, max_length: Size) {
  spec grammar = swap.rulebook.grammar
  spec declarations = swap.rulebook.declarations

  require swap.is_sound(), are_enough(swap.binary, swap.used, max_length)
  require swap.numbering.are_passed_over(tokens, swap.stand_ins)

  claim hide_nothing(grammar, declarations, tokens, max_length)

  prove every length in 0..=max_length + 1 {
    if is_settled_without(grammar, declarations, tokens, length) {
      is_settled_below(grammar, declarations, length)
    }
  } by {
    prove every one: Parse {
      every other: Parse {
        if are_standing_rivals(grammar, declarations, one, other) and leaves(one).size < length {
          one == other
        }
      }
    } by {
      swapped_is_a_standing_parse(swap, tokens, one)
      swapped_is_a_standing_parse(swap, tokens, other)
      swapped_rivals_differ(swap, one, other)
    }
  }
}

proof fn no_tokens_hide_nothing(
  grammar: Grammar,
  declarations: Declarations,
  tokens: Set<Text>,
  max_length: Size,
) {
  require tokens.is_empty()
  claim hide_nothing(grammar, declarations, tokens, max_length)
}
