// A slow, plain model: it tries every input, and counts its parse trees. It calls nothing of the
// package's.
import ambiguity { Grammar, Symbol }

// How many trees a rule has for some tokens. A 2 stands for two or more, even endlessly many.
type Counts = Map<(Text, List<Text>), Int>

// Returns the shortest inputs of at most `max_length` tokens that have two parse trees.
pub fn shortest_ambiguous(grammar: Grammar, max_length: Size) -> List<List<Text>> {
  var counts = Counts(), inputs: List<List<Text>> = [[]]
  for _ in 0..=max_length {
    for input in inputs { count_trees(grammar, input, edit counts) }
    ambiguous = inputs.filter(input => counts.get((grammar.start, input)) == 2)
    if not ambiguous.is_empty() { return ambiguous }
    inputs = inputs.flat_map(input => alphabet(grammar).map(token => input + [token]))
  }

  []
}

fn alphabet(grammar: Grammar) -> List<Text> {
  var tokens = List<Text>()
  for rule in grammar.rules {
    for symbol in rule.alternatives.flat_map(symbols => symbols) {
      if symbol is :token(text) { tokens.push_unique(text) }
    }
  }

  tokens
}

// All shorter inputs have been counted. A rule's count can depend on another's for this same input,
// or on its own, so this repeats until none grows.
fn count_trees(grammar: Grammar, input: List<Text>, edit counts: Counts) {
  var has_grown = true
  while has_grown {
    has_grown = false
    for rule in grammar.rules {
      count = min(2, rule.alternatives.sum(symbols => ways(symbols, input, counts)))
      if count > (counts.get((rule.name, input)) else 0) {
        counts[(rule.name, input)] = count
        has_grown = true
      }
    }
  }
}

fn ways(symbols: [Symbol], input: [Text], counts: Counts) -> Int {
  [symbol, ..] = symbols else return if input.is_empty() { 1 } else { 0 }
  var total = 0
  for cut in 0..=input.size {
    trees = match symbol {
      :token(text) => if cut == 1 and input[0] == text { 1 } else { 0 }
      :rule(name) => counts.get((name, copy input[..cut])) else 0
    }

    if trees > 0 { total += trees * ways(symbols[1..], input[cut..], counts) }
  }

  min(2, total)
}
