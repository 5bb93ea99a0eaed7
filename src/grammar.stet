// A context-free grammar as its author writes it, and the mistakes that it's refused for.

// A token stands for itself, and a rule for any of the alternatives of the rule with that name.
pub type Symbol = token(Text) | rule(Text)

// Each alternative is a sequence of symbols. An empty one derives the empty input.
pub data Rule { name: Text, alternatives: List<List<Symbol>> }

// A complete parse is one of the rule that `start` names.
pub data Grammar { start: Text, rules: List<Rule> }

pub type GrammarError =
  | undefined_start(Text)
  | undefined_rule(Reference)
  | duplicate_rule(Text)
  | empty_token(Text)

// The rule `used_in` mentions the rule `name`.
pub data Reference { name: Text, used_in: Text }

GrammarError is Shown {
  fn text(self) -> Text {
    match self {
      :undefined_start(name) => "the start rule, {name}, isn't defined"
      :undefined_rule(use) => "the rule {use.used_in} uses {use.name}, which isn't defined"
      :duplicate_rule(name) => "the rule {name} is defined twice"
      :empty_token(name) => "the rule {name} has an empty token (use [] for an empty alternative)"
    }
  }
}

pub spec fn is_valid(grammar: Grammar) -> Bool {
  has_distinct_names(grammar, grammar.rules.size)
    and defines(grammar, grammar.start)
    and every rule in grammar.rules {
      every symbols in rule.alternatives {
        every symbol in symbols { is_valid_symbol(grammar, symbol) }
      }
    }
}

// The grammar has the mistake that the error describes, in the rule that it names.
pub spec fn grammar_has_fault(grammar: Grammar, error: GrammarError) -> Bool {
  match error {
    :undefined_start(name) => name == grammar.start and not defines(grammar, name)
    :undefined_rule(use) =>
      mentions(grammar, use.used_in, :rule(use.name)) and not defines(grammar, use.name)
    :duplicate_rule(name) => any j, rule in grammar.rules {
      rule.name == name and any i in 0..j { grammar.rules[i].name == name }
    }
    :empty_token(name) => mentions(grammar, name, :token(""))
  }
}

spec fn mentions(grammar: Grammar, name: Str, symbol: Symbol) -> Bool {
  any rule in grammar.rules {
    rule.name == name and any symbols in rule.alternatives { symbols.has(symbol) }
  }
}

// No two of the first `count` rules have one name.
spec fn has_distinct_names(grammar: Grammar, count: Int) -> Bool {
  every j in 0..min(count, grammar.rules.size) {
    every i in 0..j { grammar.rules[i].name != grammar.rules[j].name }
  }
}

pub spec fn defines(grammar: Grammar, name: Str) -> Bool {
  any rule in grammar.rules { rule.name == name }
}

pub spec fn is_valid_symbol(grammar: Grammar, symbol: Symbol) -> Bool {
  match symbol {
    :token(text) => text.size > 0
    :rule(name) => defines(grammar, name)
  }
}

// Refuses a grammar that may not say what its author meant, since searching it could give a false
// all-clear.
pub fn validate(grammar: Grammar) fails GrammarError {
  claim succeeds == is_valid(grammar)
  claim if fails GrammarError(error) { grammar_has_fault(grammar, error) }
  claim never panics

  var names = Set<Str>()
  for position, rule in grammar.rules {
    invariant every name in names {
      any i in 0..position { grammar.rules[i].name == name }
    }

    // A second definition might be meant to add to the first, or to replace it.
    if not names.add(rule.name) { fail :duplicate_rule(rule.name) }
  }

  if not names.has(grammar.start) { fail :undefined_start(grammar.start) }
  for rule in grammar.rules {
    for alternative in rule.alternatives {
      for symbol in alternative { validate_symbol(symbol, rule.name, names) }
    }
  }
}

fn validate_symbol(symbol: Symbol, used_in: Str, names: Set<Str>) fails GrammarError {
  match symbol {
    // "" is likely to mean "nothing", but it would be searched as a token like any other.
    :token(text) => if text.is_empty() { fail :empty_token(used_in) }
    :rule(name) => if not names.has(name) { fail :undefined_rule(Reference { name, used_in }) }
  }
}

// Returns each rule's position in `grammar.rules`, by its name.
pub fn rule_positions(grammar: Grammar) -> Map<Text, Size> {
  claim every rule in grammar.rules { result.has(rule.name) }
  claim every name, position in result {
    position < grammar.rules.size and grammar.rules[position].name == name
  }

  var positions = Map<Text, Size>()
  for position, rule in grammar.rules { positions[rule.name] = position }
  positions
}

// It's -1 for a rule that isn't defined.
pub spec fn position_of(grammar: Grammar, name: Str) -> Int {
  claim -1 <= result < grammar.rules.size
  claim if result >= 0 { grammar.rules[result].name == name } else { not defines(grammar, name) }

  grammar.rules.find_where(rule => rule.name == name) else -1
}

pub spec fn are_positions(grammar: Grammar, positions: Map<Text, Size>) -> Bool {
  (every rule in grammar.rules { positions.has(rule.name) })
    and every name, position in positions { position == position_of(grammar, name) }
}

// The symbols of an alternative, if the grammar has it.
pub spec fn symbols_of(grammar: Grammar, rule: Str, number: Int) -> [Symbol]? {
  (try grammar.rules.get(position_of(grammar, rule))).alternatives.get(number)
}
