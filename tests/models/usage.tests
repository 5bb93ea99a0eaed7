// A plain model of which rules a complete parse can use. It calls nothing of the package's.
import ambiguity { Grammar, Symbol }

// All that the model keeps of a parse.
data Summary { length: Int, has_target: Bool }

// Collects the summaries of each rule's parses, until there are no more.
pub fn is_used(grammar: Grammar, target: Str, max_length: Size) -> Bool {
  var parses = Map.of(grammar.rules, rule => (rule.name, Set<Summary>())), has_grown = true
  while has_grown {
    has_grown = false
    for rule in grammar.rules {
      for symbols in rule.alternatives {
        for found in summaries_of(symbols, parses, max_length) {
          summary = Summary { ..found, has_target: found.has_target or rule.name == target }
          if parses[rule.name].add(summary) { has_grown = true }
        }
      }
    }
  }

  parses[grammar.start].any(summary => summary.has_target)
}

fn summaries_of(
  symbols: [Symbol],
  parses: Map<Text, Set<Summary>>,
  max_length: Size,
) -> Set<Summary> {
  [symbol, ..] = symbols else return Set.of([Summary { length: 0, has_target: false }])
  starts = match symbol {
    :token(_) => Set.of([Summary { length: 1, has_target: false }])
    :rule(name) => copy parses[name]
  }

  var summaries = Set<Summary>()
  for end in summaries_of(symbols[1..], parses, max_length) {
    for start in starts {
      length = start.length + end.length
      if length > max_length { continue }
      summaries.add(Summary { length, has_target: start.has_target or end.has_target })
    }
  }

  summaries
}
