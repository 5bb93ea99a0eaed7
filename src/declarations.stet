// What a designer may declare to rule some trees out, and the mistakes that it's refused for.
import ./grammar { Grammar, Rule, Symbol, rule_positions }
import ./starts { Starts }

// Whether `a - b - c` means `(a - b) - c` or `a - (b - c)`. With `neither`, it has no meaning.
pub type Grouping = left | right | neither

// Alternatives of one rule that bind equally tightly. They're counted from 0.
pub data Level { rule: Text, alternatives: List<Int>, grouping: Grouping }

// The alternative `long` is `short` with more symbols after it, such as an `else` and its branch.
// Those belong to the nearest node that could take them.
pub data NearestPair { rule: Text, short: Int, long: Int }

// A rule's levels are listed loosest first. Those of other rules may come between them.
pub data Declarations { levels: List<Level> = [], pairs: List<NearestPair> = [] }

pub type DeclarationError =
  | unknown_rule(Text)
  | unknown_alternative(Alternative)
  | listed_twice(Alternative)
  | not_open(Alternative)
  | mismatched_pair(NearestPair)

pub data Alternative { rule: Text, number: Int }

DeclarationError is Shown {
  fn text(self) -> Text {
    match self {
      :unknown_rule(name) => "a declaration names the rule {name}, which isn't defined"
      :unknown_alternative(named) => "a declaration names {named.label()}, which doesn't exist"
      :listed_twice(named) => "{named.label()} is listed twice among the levels"
      :not_open(named) => "{named.label()} has a level, but is open on neither side"
      :mismatched_pair(pair) => "{pair.rule} #{pair.short} and #{pair.long} aren't a pair: "
        + "the short has to end in a rule, and the long has to be the short with more after it"
    }
  }
}

fn Alternative.label(self) -> Text { "{@rule} #{@number}" }

// An alternative of two or more symbols is open on a side if it has its own rule there.
pub data Shape { size: Size, is_left_open: Bool, is_right_open: Bool }

pub fn shape_of(rule: Str, symbols: [Symbol]) -> Shape {
  size = symbols.size
  Shape {
    size,
    is_left_open: size >= 2 and symbols[0] is :rule(first) and first == rule,
    is_right_open: size >= 2 and symbols[size - 1] is :rule(last) and last == rule,
  }
}

// The grammar has to be valid. This isn't paid for, so it takes no longer than reading them both.
pub fn validate_declarations(grammar: Grammar, declarations: Declarations) fails DeclarationError {
  positions = rule_positions(grammar)
  validate_levels(grammar, positions, declarations.levels)
  validate_pairs(grammar, positions, declarations.pairs)
}

fn validate_levels(grammar: Grammar, positions: Map<Text, Size>, levels: [Level])
    fails DeclarationError {
  var listed = Set<(Size, Int)>()
  for level in levels {
    position = positions.get(level.rule) else fail :unknown_rule(level.rule)
    for number in level.alternatives {
      shape = shape_of(level.rule, symbols_at(grammar.rules[position], number))
      if not shape.is_left_open and not shape.is_right_open {
        fail :not_open(Alternative { rule: level.rule, number })
      }

      if not listed.add((position, number)) {
        fail :listed_twice(Alternative { rule: level.rule, number })
      }
    }
  }
}

fn validate_pairs(grammar: Grammar, positions: Map<Text, Size>, pairs: [NearestPair])
    fails DeclarationError {
  starts = grammar.rules.map(rule => Starts.of(rule.alternatives))
  for pair in pairs {
    position = positions.get(pair.rule) else fail :unknown_rule(pair.rule)
    short = symbols_at(grammar.rules[position], pair.short)
    long = symbols_at(grammar.rules[position], pair.long)
    is_pair = short.last() is some(:rule(_))
      and short.size < long.size
      and starts[position].are_alike(pair.short, pair.long, short.size)
    if not is_pair { fail :mismatched_pair(pair) }
  }
}

fn symbols_at(rule: Rule, number: Int) -> [Symbol] fails DeclarationError {
  if not 0 <= number < rule.alternatives.size {
    fail :unknown_alternative(Alternative { rule: rule.name, number })
  }

  rule.alternatives[number]
}
