// Works out how far a budget can go, by counting a grammar's strings without building them. It's
// for unambiguous grammars with no useless rules, and calls nothing of the package's.
import ambiguity { Grammar, Symbol }

const horizon = 32

// How many strings there are of each length below the horizon. Floats are exact far beyond any
// budget, and don't overflow.
type Counts = List<F64>

// Returns the longest length whose inputs need at most `budget` strings to be built. Those are the
// strings of each alternative, and of each start of one that has two or more symbols.
pub fn affordable_length(grammar: Grammar, budget: Int) -> Int {
  counts = rule_counts(grammar)
  contexts = context_lengths(grammar, counts)
  var built = List.filled(horizon, 0.0)
  for rule in grammar.rules {
    for symbols in rule.alternatives {
      for size in min(2, symbols.size)..=symbols.size {
        around = contexts[rule.name] + shortest(symbols[size..], counts)
        strings = count(symbols[..size], counts)
        for total in around..horizon { built[total] += strings[total - around] }
      }
    }
  }

  for length in 0..horizon {
    if built[..=length].sum() > F64(budget) { return length - 1 }
  }

  panic("the budget runs out before the horizon")
}

fn rule_counts(grammar: Grammar) -> Map<Text, Counts> {
  var counts = Map.of(grammar.rules, rule => (rule.name, List.filled(horizon, 0.0)))
  for _ in 0..horizon * grammar.rules.size {
    for rule in grammar.rules {
      alternatives = rule.alternatives.map(symbols => count(symbols, counts))
      counts[rule.name] = List.filled_by(horizon, length => alternatives.sum(each => each[length]))
    }
  }

  counts
}

// The fewest tokens that surround each rule in a complete input.
fn context_lengths(grammar: Grammar, counts: Map<Text, Counts>) -> Map<Text, Int> {
  var contexts = Map.of(grammar.rules, rule => (rule.name, horizon))
  contexts[grammar.start] = 0
  for _ in grammar.rules {
    for rule in grammar.rules {
      for symbols in rule.alternatives {
        for at, symbol in symbols {
          :rule(name) = symbol else continue
          beside = shortest(symbols[..at], counts) + shortest(symbols[at + 1..], counts)
          contexts[name] = min(contexts[name], contexts[rule.name] + beside)
        }
      }
    }
  }

  contexts
}

fn shortest(symbols: [Symbol], counts: Map<Text, Counts>) -> Int {
  count(symbols, counts).find_where(strings => strings > 0.0) else panic("no rule is useless")
}

fn count(symbols: [Symbol], counts: Map<Text, Counts>) -> Counts {
  var strings = one_string(0)
  for symbol in symbols {
    strings = join(strings, if symbol is :rule(name) { copy counts[name] } else { one_string(1) })
  }

  strings
}

fn join(starts: Counts, ends: Counts) -> Counts {
  List.filled_by(horizon, length => {
    List.filled_by(length + 1, cut => starts[cut] * ends[length - cut]).sum()
  })
}

fn one_string(length: Int) -> Counts {
  List.filled_by(horizon, each => if each == length { 1.0 } else { 0.0 })
}
