// A second plain model, for grammars with too many tokens to try every input. It lists the strings
// that each rule derives, a length at a time. It calls nothing of the package's.
import ambiguity { Grammar, Symbol }

// How many trees each string has. A 2 stands for two or more, even endlessly many.
type Strings = Map<List<Text>, Int>

// The strings of each rule and length.
type Languages = Map<(Text, Int), Strings>

// The model looked at inputs of up to `length` tokens, and these are the ones with two trees.
pub data Survey { length: Size, ambiguous: List<List<Text>> }

// Stops at the first length that has an ambiguous input, or that brings it to `max_strings`.
pub fn survey(grammar: Grammar, max_length: Size, max_strings: Size) -> Survey {
  var languages = Languages(), length: Size = 0
  loop {
    add_length(grammar, length, edit languages)
    inputs = languages[(grammar.start, length)]
    ambiguous = inputs.keys().filter(input => inputs[input] == 2)
    is_full = languages.map((_, strings) => strings.size).sum() >= max_strings
    if not ambiguous.is_empty() or length == max_length or is_full {
      return Survey { length, ambiguous }
    }

    length += 1
  }
}

// A rule's strings can depend on others of the same length, so this repeats until none changes.
fn add_length(grammar: Grammar, length: Int, edit languages: Languages) {
  for rule in grammar.rules { languages[(rule.name, length)] = Strings() }

  var has_grown = true
  while has_grown {
    has_grown = false
    for rule in grammar.rules {
      var strings = Strings()
      for symbols in rule.alternatives { add_strings(symbols, length, languages, edit strings) }
      if strings != languages[(rule.name, length)] { has_grown = true }
      languages[(rule.name, length)] = strings
    }
  }
}

// Adds the strings of this length that the symbols derive.
fn add_strings(symbols: [Symbol], length: Int, languages: Languages, edit strings: Strings) {
  [symbol, ..] = symbols else {
    if length == 0 { add_trees([], 1, edit strings) }
    return
  }

  for cut in 0..=length {
    starts = match symbol {
      :token(text) => if cut == 1 { Strings.of_pairs([([text], 1)]) } else { continue }
      :rule(name) => copy languages[(name, cut)]
    }

    if starts.is_empty() { continue }
    var ends = Strings()
    add_strings(symbols[1..], length - cut, languages, edit ends)
    for start, start_trees in starts {
      for end, end_trees in ends {
        add_trees(start + end, start_trees * end_trees, edit strings)
      }
    }
  }
}

fn add_trees(string: List<Text>, trees: Int, edit strings: Strings) {
  strings[string] = min(2, trees + (strings.get(string) else 0))
}
