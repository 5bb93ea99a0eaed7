// What a designer may declare to rule some trees out, and the mistakes that it's refused for.
import ./grammar {
  Grammar, Rule, Symbol, are_positions, defines, is_valid, position_of, rule_positions, symbols_of,
}
import ./starts { Starts }

// Whether `a - b - c` means `(a - b) - c` or `a - (b - c)`. With `neither`, it has no meaning.
pub type Grouping = left | right | neither

// Alternatives of one rule that bind equally tightly. They're counted from 0.
pub data Level { rule: Text, alternatives: List<Int>, grouping: Grouping }

// The alternative `long` is `short` with more symbols after it, such as an `else` and its branch.
// Those belong to the nearest node that could take them.
pub data NearestPair { rule: Text, short: Int, long: Int }

// A rule's levels are listed loosest first. Those of other rules may come between them.
pub data Declarations { levels: List<Level> = [], pairs: List<NearestPair> = [] }

pub type DeclarationError =
  | unknown_rule(Text)
  | unknown_alternative(Alternative)
  | listed_twice(Alternative)
  | not_open(Alternative)
  | mismatched_pair(NearestPair)

pub data Alternative { rule: Text, number: Int }

DeclarationError is Shown {
  fn text(self) -> Text {
    match self {
      :unknown_rule(name) => "a declaration names the rule {name}, which isn't defined"
      :unknown_alternative(named) => "a declaration names {named.label()}, which doesn't exist"
      :listed_twice(named) => "{named.label()} is listed twice among the levels"
      :not_open(named) => "{named.label()} has a level, but is open on neither side"
      :mismatched_pair(pair) => "{pair.rule} #{pair.short} and #{pair.long} aren't a pair: "
        + "the short has to end in a rule, and the long has to be the short with more after it"
    }
  }
}

fn Alternative.label(self) -> Text { "{@rule} #{@number}" }

pub spec fn fit_grammar(grammar: Grammar, declarations: Declarations) -> Bool {
  (every at in 0..declarations.levels.size { is_valid_level(grammar, declarations.levels, at) })
    and every pair in declarations.pairs { is_valid_pair(grammar, pair) }
}

// The declarations have the mistake that the error describes, where it says.
pub spec fn declarations_have_fault(
  grammar: Grammar,
  declarations: Declarations,
  error: DeclarationError,
) -> Bool {
  levels_have_fault(grammar, declarations.levels, error)
    or any pair in declarations.pairs { pair_has_fault(grammar, pair, error) }
}

spec fn levels_have_fault(grammar: Grammar, levels: [Level], error: DeclarationError) -> Bool {
  any at, level in levels {
    match error {
      :unknown_rule(name) => level.rule == name and not defines(grammar, name)
      :unknown_alternative(named) => level.lists(named.rule, named.number)
        and symbols_of(grammar, named.rule, named.number) is none
      :listed_twice(named) => level.rule == named.rule and any k, number in level.alternatives {
        number == named.number and is_listed_before(levels, at, k, named.rule, number)
      }
      :not_open(named) => level.lists(named.rule, named.number)
        and symbols_of(grammar, named.rule, named.number) is some(symbols)
        and not is_open(named.rule, symbols)
      :mismatched_pair(_) => false
    }
  }
}

spec fn pair_has_fault(grammar: Grammar, pair: NearestPair, error: DeclarationError) -> Bool {
  match error {
    :unknown_rule(name) => pair.rule == name and not defines(grammar, name)
    :unknown_alternative(named) => pair.rule == named.rule
      and (pair.short == named.number or pair.long == named.number)
      and symbols_of(grammar, named.rule, named.number) is none
    :mismatched_pair(named) => pair == named and not is_valid_pair(grammar, pair)
    :listed_twice(_) | :not_open(_) => false
  }
}

pub spec fn is_valid_level(grammar: Grammar, levels: [Level], at: Int) -> Bool {
  level = levels.get(at) else return false
  defines(grammar, level.rule)
    and every k in 0..level.alternatives.size { is_valid_entry(grammar, levels, at, k) }
}

spec fn is_valid_entry(grammar: Grammar, levels: [Level], at: Int, k: Int) -> Bool {
  level = levels.get(at) else return false
  number = level.alternatives.get(k) else return false
  symbols = symbols_of(grammar, level.rule, number) else return false
  is_open(level.rule, symbols) and not is_listed_before(levels, at, k, level.rule, number)
}

pub spec fn is_valid_pair(grammar: Grammar, pair: NearestPair) -> Bool {
  short = symbols_of(grammar, pair.rule, pair.short) else return false
  long = symbols_of(grammar, pair.rule, pair.long) else return false
  short.last() is some(:rule(_)) and short.size < long.size and long[..short.size] == short
}

pub spec fn Level.lists(self, rule: Str, number: Int) -> Bool {
  @rule == rule and @alternatives.has(number)
}

// An earlier level than `levels[at]` lists the alternative, or that level's first k entries do.
spec fn is_listed_before(levels: [Level], at: Int, k: Int, rule: Str, number: Int) -> Bool {
  any i, level in levels {
    level.rule == rule and any j, listed in level.alternatives {
      listed == number and (i < at or (i == at and j < k))
    }
  }
}

spec fn is_open(rule: Str, symbols: [Symbol]) -> Bool {
  symbols.size >= 2 and (symbols.first() == :rule(rule) or symbols.last() == :rule(rule))
}

// An alternative of two or more symbols is open on a side if it has its own rule there.
pub data Shape { size: Size, is_left_open: Bool, is_right_open: Bool }

pub fn shape_of(rule: Str, symbols: [Symbol]) -> Shape {
  size = symbols.size
  Shape {
    size,
    is_left_open: size >= 2 and symbols[0] is :rule(first) and first == rule,
    is_right_open: size >= 2 and symbols[size - 1] is :rule(last) and last == rule,
  }
}

// This isn't paid for, so it takes no longer than reading the grammar and the declarations.
pub fn validate_declarations(grammar: Grammar, declarations: Declarations) fails DeclarationError {
  proved require is_valid(grammar)
  claim succeeds == fit_grammar(grammar, declarations)
  claim if fails DeclarationError(error) { declarations_have_fault(grammar, declarations, error) }
  claim never panics

  positions = rule_positions(grammar)
  validate_levels(grammar, positions, declarations.levels)
  validate_pairs(grammar, positions, declarations.pairs)
}

fn validate_levels(grammar: Grammar, positions: Map<Text, Size>, levels: [Level])
    fails DeclarationError {
  proved require are_positions(grammar, positions)
  claim succeeds == every at in 0..levels.size { is_valid_level(grammar, levels, at) }
  claim if fails DeclarationError(error) { levels_have_fault(grammar, levels, error) }

  var listed = Set<(Size, Int)>()
  for at, level in levels {
    invariant every done in 0..at { is_valid_level(grammar, levels, done) }
    invariant has_listed(grammar, listed, levels, at, 0)

    position = positions.get(level.rule) else fail :unknown_rule(level.rule)
    for k, number in level.alternatives {
      invariant every done in 0..k { is_valid_entry(grammar, levels, at, done) }
      invariant has_listed(grammar, listed, levels, at, k)

      shape = shape_of(level.rule, symbols_at(grammar.rules[position], number))
      if not shape.is_left_open and not shape.is_right_open {
        fail :not_open(Alternative { rule: level.rule, number })
      }

      if not listed.add((position, number)) {
        fail :listed_twice(Alternative { rule: level.rule, number })
      }
    }
  }
}

// The set has just the alternatives that are listed before that place.
spec fn has_listed(
  grammar: Grammar,
  listed: Set<(Size, Int)>,
  levels: [Level],
  at: Int,
  k: Int,
) -> Bool {
  every rule: Text {
    every number: Int {
      if position_of(grammar, rule) >= 0 {
        listed.has((position_of(grammar, rule), number))
          == is_listed_before(levels, at, k, rule, number)
      }
    }
  }
}

fn validate_pairs(grammar: Grammar, positions: Map<Text, Size>, pairs: [NearestPair])
    fails DeclarationError {
  proved require are_positions(grammar, positions)
  claim succeeds == every pair in pairs { is_valid_pair(grammar, pair) }
  claim if fails DeclarationError(error) {
    any pair in pairs { pair_has_fault(grammar, pair, error) }
  }

  starts = grammar.rules.map(rule => Starts.of(rule.alternatives))
  for pair in pairs {
    position = positions.get(pair.rule) else fail :unknown_rule(pair.rule)
    short = symbols_at(grammar.rules[position], pair.short)
    long = symbols_at(grammar.rules[position], pair.long)
    is_pair = short.last() is some(:rule(_))
      and short.size < long.size
      and starts[position].have_same_start(pair.short, pair.long, short.size)
    if not is_pair { fail :mismatched_pair(pair) }
  }
}

fn symbols_at(rule: Rule, number: Int) -> [Symbol] fails DeclarationError {
  if not 0 <= number < rule.alternatives.size {
    fail :unknown_alternative(Alternative { rule: rule.name, number })
  }

  rule.alternatives[number]
}
