// Works out which of the groups' tokens the search can pass over. A caller only thinks of a group
// as one class, and passing over a token that isn't like its first could hide an ambiguity.
//
// Tokens can be passed over if each alternative that has any of them has a *twin*: an alternative
// of the same rule that has their groups' firsts in their places, and that stands wherever the
// original does. Swapping each for its twin then turns two standing trees of one input into two of
// another, which is just as long and has none of those tokens.
import ./binary { BinaryGrammar, Prefix }
import ./bounds { is_used, measure }
import ./budget { Budget, OutOfBudget }
import ./grammar { Grammar, Symbol }
import ./groups { Group, are_valid_groups }
import ./limits { Rulebook }

// Comparing alternatives by their symbols' numbers never copies or reads a first token, which may
// be far longer than those that it stands in for.
type Numbering { symbols: List<Symbol> = [], numbers: Map<Symbol, Size> = Map() }

// The number of the token that stands in for each that's to be passed over.
type StandIns = Map<Size, Size>

// How an alternative is written.
data Pattern { rule: Size, symbols: List<Size> }

type Catalog {
  // The alternatives that are written each way, of those that are in some complete parse.
  alternatives: Map<Pattern, List<Size>>,
  shorts: Set<(Size, Int)>,
}

// Returns those of the groups' tokens that no shortest example needs. Comparing each alternative
// once is part of reading the grammar, so it's free.
pub fn alike_tokens(
  grammar: Grammar,
  binary: BinaryGrammar,
  rulebook: Rulebook,
  groups: [Group],
  max_length: Size,
  edit budget: Budget,
) -> Set<Text> fails OutOfBudget {
  var numbering = Numbering {}
  var stand_ins = stand_ins_of(groups, edit numbering)
  if stand_ins.is_empty() { return Set() }

  catalog = Catalog {
    alternatives: used_alternatives(grammar, binary, max_length, edit numbering),
    shorts: rulebook.all_shorts(),
  }

  // The simple ones go first, since a missing twin is then known to be that one token's fault.
  patterns = catalog.alternatives.keys()
  simple = patterns.filter(pattern => not pattern.is_mixed(stand_ins))
  mixed = patterns.filter(pattern => pattern.is_mixed(stand_ins))
  _ = catalog.drop_unlike(rulebook, simple, edit stand_ins)

  // Once one of its tokens is dropped, a mixed pattern needs a different twin for the others.
  while catalog.drop_unlike(rulebook, mixed, edit stand_ins) {
    decreases budget.steps_left

    budget.spend(1)
    for pattern in mixed { catalog.pay_to_compare(rulebook, pattern, edit budget) }
  }

  numbering.tokens_of(stand_ins)
}

fn stand_ins_of(groups: [Group], edit numbering: Numbering) -> StandIns {
  var stand_ins = StandIns()
  for group in groups {
    first = numbering.number(:token(group.first() else continue))
    for token in group[1..] { stand_ins[numbering.number(:token(token))] = first }
  }

  stand_ins
}

// The others are left out so that they can't make a token unlike its first.
fn used_alternatives(
  grammar: Grammar,
  binary: BinaryGrammar,
  max_length: Size,
  edit numbering: Numbering,
) -> Map<Pattern, List<Size>> {
  bounds = measure(binary, max_length)
  var alternatives = Map<Pattern, List<Size>>()
  for production in binary.productions {
    if binary.parts[production.head] is not :rule(_) { continue }
    if not is_used(production, bounds.lengths, bounds.contexts, max_length) { continue }
    rule = Int(production.head)
    symbols = numbering.number_all(grammar.rules[rule].alternatives[production.alternative])
    alternatives.get_or_insert(Pattern { rule, symbols }, []).push(production.alternative)
  }

  alternatives
}

// Drops the tokens of each pattern that lacks its twin, and returns whether there were any. It
// compares them all first, so that their order doesn't matter.
fn Catalog.drop_unlike(
  self,
  rulebook: Rulebook,
  patterns: [Pattern],
  edit stand_ins: StandIns,
) -> Bool {
  misfits = patterns.filter(pattern => not @has_twin(rulebook, pattern, stand_ins))
  for pattern in misfits {
    for symbol in pattern.symbols { stand_ins.swap_remove(symbol) }
  }

  not misfits.is_empty()
}

// A pattern that has no token to pass over is its own twin.
fn Catalog.has_twin(self, rulebook: Rulebook, pattern: Pattern, stand_ins: StandIns) -> Bool {
  replaced = pattern.replaced(stand_ins)
  if replaced == pattern { return true }

  // Two that are written alike are ambiguous, but would have just one twin.
  [original] = @alternatives[pattern] else return false
  twin = (@alternatives.get(replaced) else return false)[0]

  // A long starts with its short's own tokens, so it can't be paired with the original too.
  not @shorts.has((pattern.rule, twin)) and rulebook.is_no_stricter(pattern.rule, twin, original)
}

fn Catalog.pay_to_compare(self, rulebook: Rulebook, pattern: Pattern, edit budget: Budget)
    fails OutOfBudget {
  claim budget.steps_left <= (old budget).steps_left

  budget.spend(pattern.symbols.size)
  alternative = @alternatives[pattern][0]
  for size in 0..pattern.symbols.size {
    budget.spend(rulebook.pair_count(Prefix { rule: pattern.rule, alternative, size }))
  }
}

fn Pattern.replaced(self, stand_ins: StandIns) -> Pattern {
  Pattern { rule: @rule, symbols: @symbols.map(symbol => stand_ins.get(symbol) else symbol) }
}

// It has two different tokens that are to be passed over.
fn Pattern.is_mixed(self, stand_ins: StandIns) -> Bool {
  first = @symbols.first_where(symbol => stand_ins.has(symbol)) else return false
  @symbols.any(symbol => symbol != first and stand_ins.has(symbol))
}

fn Numbering.number(edit self, symbol: Symbol) -> Size {
  if @numbers.get(symbol) is some(known) { return known }

  number = @symbols.size
  @numbers[symbol] = number
  @symbols.push(symbol)
  number
}

fn Numbering.number_all(edit self, symbols: [Symbol]) -> List<Size> {
  var numbers = List<Size>()
  for symbol in symbols { numbers.push(@number(symbol)) }

  numbers
}

fn Numbering.tokens_of(self, stand_ins: StandIns) -> Set<Text> {
  var tokens = Set<Text>()
  for number, _ in stand_ins {
    if @symbols[number] is :token(text) { tokens.add(text) }
  }

  tokens
}
