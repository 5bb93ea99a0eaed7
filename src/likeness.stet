// Works out which of the groups' tokens the search can pass over. A caller only thinks of a group
// as one class, and passing over a token that isn't like its first could hide an ambiguity.
//
// Tokens can be passed over if each alternative that has any of them has a *twin*: an alternative
// of the same rule that has their groups' firsts in their places, and that stands wherever the
// original does. Swapping each for its twin then turns two standing trees of one input into two of
// another, which is just as long and has none of those tokens.
import ./binary { BinaryGrammar, Prefix, ProductionId }
import ./bounds { are_in_order }
import ./budget { Budget, OutOfBudget }
import ./declarations { Declarations }
import ./grammar { Grammar, Symbol, position_of }
import ./groups { Group, are_valid_groups }
import ./limits { Limits, Rulebook, node_stands, twin_is_allowed }
import ./proofs/fitting { are_enough, is_written_with }
import ./spec/meaning { Branch, Parse, applies, follows, is_parse_of, leaves }
import ./spec/standing { are_standing_rivals, is_settled_below, stands }
import ./usage { used_productions }

part proofs/catalog, proofs/swapping

// Comparing alternatives by their symbols' numbers never copies or reads a first token, which may
// be far longer than those that it stands in for.
type Numbering { symbols: List<Symbol> = [], numbers: Map<Symbol, Size> = Map() }
  claim every number, symbol in @symbols { @numbers.get(symbol) == number }
  claim every symbol, number in @numbers { @symbols.get(number) == symbol }

// The number of the token that stands in for each that's to be passed over.
type StandIns = Map<Size, Size>

// How an alternative is written.
data Pattern { rule: Size, symbols: List<Size> }

// The numbers of the alternatives that are written each way.
type Alternatives = Map<Pattern, List<Size>>

type Catalog {
  // Just those that are in some complete parse.
  alternatives: Alternatives,
  shorts: Set<(Size, Int)>,
}

// Up to the maximum length, clearing the inputs that have none of these tokens clears them all.
pub spec fn hide_nothing(
  grammar: Grammar,
  declarations: Declarations,
  tokens: Set<Text>,
  max_length: Size,
) -> Bool {
  opaque
  every length in 0..=max_length + 1 {
    if is_settled_without(grammar, declarations, tokens, length) {
      is_settled_below(grammar, declarations, length)
    }
  }
}

// No input of fewer than `length` tokens has two standing parses, unless it has one of `tokens`.
pub spec fn is_settled_without(
  grammar: Grammar,
  declarations: Declarations,
  tokens: Set<Text>,
  length: Int,
) -> Bool {
  opaque
  every one: Parse {
    every other: Parse {
      if are_standing_rivals(grammar, declarations, one, other)
          and leaves(one).size < length
          and avoids(one, tokens) {
        one == other
      }
    }
  }
}

pub spec fn avoids(parse: Parse, tokens: Set<Text>) -> Bool {
  every token in leaves(parse) { not tokens.has(token) }
}

// Returns the tokens that are like their groups' firsts, and so can be passed over. Comparing each
// alternative once is part of reading the grammar, so it's free.
pub fn alike_tokens(
  grammar: Grammar,
  binary: BinaryGrammar,
  rulebook: Rulebook,
  groups: [Group],
  max_length: Size,
  edit budget: Budget,
) -> Set<Text> fails OutOfBudget {
  proved require binary.is_complete(), binary.source == grammar, rulebook.grammar == grammar
  proved require are_valid_groups(grammar, groups)
  claim if succeeds {
    hide_nothing(grammar, rulebook.declarations, result, max_length)
  }

  claim budget.steps_left <= (old budget).steps_left

  var numbering = Numbering {}
  var stand_ins = stand_ins_of(groups, edit numbering)
  proof firsts_are_not_passed_over(grammar, groups, numbering, stand_ins)
  if stand_ins.is_empty() {
    proof no_tokens_hide_nothing(grammar, rulebook.declarations, Set(), max_length)
    return Set()
  }

  used = used_productions(binary, max_length)
  catalog = Catalog {
    alternatives: used_alternatives(grammar, binary, used, edit numbering),
    shorts: rulebook.all_shorts(),
  }

  // The simple ones go first, since a missing twin is then known to be that one token's fault.
  patterns = catalog.alternatives.keys()
  simple = patterns.filter(pattern => not pattern.is_mixed(stand_ins))
  mixed = patterns.filter(pattern => pattern.is_mixed(stand_ins))
  spec at_first = stand_ins
  _ = catalog.drop_unlike(rulebook, simple, edit stand_ins)
  spec after_simple = stand_ins

  // Once one of its tokens is dropped, a mixed pattern needs a different twin for the others.
  while catalog.drop_unlike(rulebook, mixed, edit stand_ins) {
    invariant is_part_of(stand_ins, after_simple)
    decreases budget.steps_left

    budget.spend(1)
    for pattern in mixed { catalog.pay_to_compare(rulebook, pattern, edit budget) }
  }

  prove every pattern in simple { catalog.is_twinned(rulebook, pattern, stand_ins) } by {
    simple_pattern_stays_twinned(catalog, rulebook, pattern, at_first, stand_ins)
  }

  tokens = numbering.tokens_of(stand_ins)
  spec swap = Swap { binary, used, catalog, rulebook, numbering, stand_ins }
  proof twins_hide_nothing(swap, tokens, max_length)
  tokens
}

fn stand_ins_of(groups: [Group], edit numbering: Numbering) -> StandIns {
  claim are_from_groups(groups, numbering, result)

  var stand_ins = StandIns()
  for group in groups {
    invariant are_from_groups(groups, numbering, stand_ins)

    first = numbering.number(:token(group.first() else continue))
    for token in group[1..] { stand_ins[numbering.number(:token(token))] = first }
  }

  stand_ins
}

// An alternative that's in no complete parse is left out, so that it can't make a token unlike its
// first.
fn used_alternatives(
  grammar: Grammar,
  binary: BinaryGrammar,
  used: [ProductionId],
  edit numbering: Numbering,
) -> Alternatives {
  proved require binary.is_complete(), binary.source == grammar, are_in_order(binary, used)
  claim (old numbering).symbols.is_prefix_of(numbering.symbols)
  claim are_written(grammar, numbering, result) and are_cataloged(binary, used, result)

  var alternatives = Alternatives()
  for at, id in used {
    invariant (old numbering).symbols.is_prefix_of(numbering.symbols)
    invariant are_written(grammar, numbering, alternatives)
    invariant are_cataloged(binary, used[..at], alternatives)

    production = binary.productions[id]
    if binary.parts[production.head] is not :rule(_) { continue }
    rule = Int(production.head)
    symbols = numbering.number_all(grammar.rules[rule].alternatives[production.alternative])
    alternatives.get_or_insert(Pattern { rule, symbols }, []).push(production.alternative)
  }

  alternatives
}

// Drops the tokens of each pattern that lacks its twin, and returns whether there were any. It
// compares them all first, so that their order doesn't matter.
fn Catalog.drop_unlike(
  self,
  rulebook: Rulebook,
  patterns: [Pattern],
  edit stand_ins: StandIns,
) -> Bool {
  proved require @fits(rulebook), every pattern in patterns { @alternatives.has(pattern) }
  claim is_part_of(stand_ins, old stand_ins)
  claim every pattern in patterns {
    @is_twinned(rulebook, pattern, old stand_ins) or (result and not pattern.has_any(stand_ins))
  }

  claim result or identical(stand_ins, old stand_ins)

  misfits = patterns.filter(pattern => not @has_twin(rulebook, pattern, stand_ins))
  prove every pattern in patterns {
    @is_twinned(rulebook, pattern, stand_ins) or misfits.has(pattern)
  }

  for at, pattern in misfits {
    invariant every done in 0..at { not misfits[done].has_any(stand_ins) }

    for symbol in pattern.symbols { stand_ins.swap_remove(symbol) }
  }

  not misfits.is_empty()
}

// A pattern that has no token to pass over is its own twin.
fn Catalog.has_twin(self, rulebook: Rulebook, pattern: Pattern, stand_ins: StandIns) -> Bool {
  proved require @fits(rulebook), @alternatives.has(pattern)
  claim if result { @is_twinned(rulebook, pattern, stand_ins) }

  if not pattern.has_any(stand_ins) { return true }

  // Two that have the same symbols are ambiguous, but would have just one twin.
  [original] = @alternatives[pattern] else return false
  twin = (@alternatives.get(pattern.replaced(stand_ins)) else return false)[0]

  // A long starts with its short's own tokens, so it can't be paired with the original too.
  not @shorts.has((pattern.rule, twin)) and rulebook.is_no_stricter(pattern.rule, twin, original)
}

fn Catalog.pay_to_compare(self, rulebook: Rulebook, pattern: Pattern, edit budget: Budget)
    fails OutOfBudget {
  proved require @fits(rulebook), @alternatives.has(pattern)
  claim budget.steps_left <= (old budget).steps_left

  budget.spend(pattern.symbols.size)
  alternative = @alternatives[pattern][0]
  for size in 0..pattern.symbols.size {
    budget.spend(rulebook.pair_count(Prefix { rule: pattern.rule, alternative, size }))
  }
}

fn Pattern.has_any(self, stand_ins: StandIns) -> Bool {
  @symbols.any(symbol => stand_ins.has(symbol))
}

fn Pattern.replaced(self, stand_ins: StandIns) -> Pattern {
  claim @becomes(result, stand_ins)

  Pattern { rule: @rule, symbols: @symbols.map(symbol => stand_ins.get(symbol) else symbol) }
}

// It has two different tokens that are to be passed over.
fn Pattern.is_mixed(self, stand_ins: StandIns) -> Bool {
  first = @symbols.first_where(symbol => stand_ins.has(symbol)) else return false
  @symbols.any(symbol => symbol != first and stand_ins.has(symbol))
}

fn Numbering.number(edit self, symbol: Symbol) -> Size {
  claim (old @symbols).is_prefix_of(@symbols) and @symbols.get(result) == symbol

  if @numbers.get(symbol) is some(known) { return known }

  number = @symbols.size
  @numbers[symbol] = number
  @symbols.push(symbol)
  number
}

fn Numbering.number_all(edit self, symbols: [Symbol]) -> List<Size> {
  claim (old @symbols).is_prefix_of(@symbols) and @spells(result, symbols)

  var numbers = List<Size>()
  for symbol in symbols { numbers.push(@number(symbol)) }

  numbers
}

fn Numbering.tokens_of(self, stand_ins: StandIns) -> Set<Text> {
  proved require @has_stand_ins(stand_ins)
  claim @are_passed_over(result, stand_ins)

  var tokens = Set<Text>()
  for number, _ in stand_ins {
    if @symbols[number] is :token(text) { tokens.add(text) }
  }

  tokens
}
