// Makes grammars at random.
import ambiguity { Grammar, Rule, Symbol }
import random { Rng }

// Has up to four rules over the tokens a and b. Empty and one-symbol alternatives are kept rare,
// or nearly every grammar would be ambiguous at once.
pub fn random_grammar(edit rng: Rng) -> Grammar {
  names = List.filled_by(1 + rng.below(4), number => "R{number}")
  rules = names.map(name => Rule {
    name,
    alternatives: List.filled_by(1 + rng.below(3), _ => random_symbols(edit rng, names)),
  })

  Grammar { start: names[rng.below(names.size)], rules }
}

fn random_symbols(edit rng: Rng, names: [Text]) -> List<Symbol> {
  size = [0, 1, 1, 2, 2, 2, 3, 3, 4][rng.below(9)]
  List.filled_by(size, _ => match rng.below(4) {
    0 => Symbol.token("a")
    1 => Symbol.token("b")
    else => Symbol.rule(names[rng.below(names.size)])
  })
}

const keywords: List<Text> = ["if", "do", "let", "(", ")", "[", "]", ",", ";", "=", "+", "name"]

// Has 8 to 24 rules over 12 tokens. Like a real notation, it's designed to be unambiguous, and then
// gets a few careless additions, whose clashes often need a long input.
pub fn random_notation(edit rng: Rng) -> Grammar {
  names = List.filled_by(8 + rng.below(17), number => "R{number}")
  var rules = List.filled_by(names.size, at => keyword_rule(edit rng, names, at))
  for _ in 0..rng.below(4) {
    at = rng.below(rules.size)
    addition: List<Symbol> = match rng.below(6) {
      0 => []
      1 => [:rule(names[rng.below(names.size)])]
      2 => [:rule(names[at]), random_keyword(edit rng), :rule(names[rng.below(names.size)])]
      else => special_case(edit rng, rules, names[at], 1 + rng.below(3))
    }

    rules[at].alternatives.push(addition)
  }

  rng.shuffle(edit rules)
  Grammar { start: "R0", rules }
}

// Each alternative starts with a keyword of its own. The first only uses the next few rules, so
// every rule derives something.
fn keyword_rule(edit rng: Rng, names: [Text], at: Size) -> Rule {
  var starts = copy keywords
  rng.shuffle(edit starts)
  alternatives = List.filled_by(1 + rng.below(3), number => {
    usable = if number == 0 { names[at + 1..].first_items(4) } else { names }
    [Symbol.token(starts[number])] + List.filled_by(rng.below(4), _ => {
      if rng.below(3) > 0 and rng.choice(usable) is some(name) { return Symbol.rule(name) }
      random_keyword(edit rng)
    })
  })

  Rule { name: names[at], alternatives }
}

fn random_keyword(edit rng: Rng) -> Symbol { :token(keywords[rng.below(keywords.size)]) }

// Returns symbols that the rule already derives, by expanding it up to `depth` levels.
fn special_case(edit rng: Rng, rules: [Rule], name: Str, depth: Int) -> List<Symbol> {
  if depth == 0 { return [:rule(name)] }
  rule = rules.first_where(each => each.name == name) else panic("every rule is defined")
  rule.alternatives[rng.below(rule.alternatives.size)].flat_map(symbol => match symbol {
    :rule(inner) => special_case(edit rng, rules, inner, rng.below(depth))
    :token(_) => [symbol]
  })
}

// Has two inputs of 2^depth tokens. At each level, A and B are different pairs of the next level's
// A and B, so the inputs differ, but in a regular pattern.
pub fn random_substitutions(edit rng: Rng, depth: Size) -> Grammar {
  var rules: List<Rule> = [
    Rule { name: "S", alternatives: [[:rule("A0")], [:rule("B0")]] },
    Rule { name: "A{depth}", alternatives: [[:token("a")]] },
    Rule { name: "B{depth}", alternatives: [[:token("b")]] },
  ]

  for level in 0..depth {
    (a, b) = (Symbol.rule("A{level + 1}"), Symbol.rule("B{level + 1}"))
    var pairs: List<List<Symbol>> = [[a, a], [a, b], [b, a], [b, b]]
    rng.shuffle(edit pairs)
    rules.push(Rule { name: "A{level}", alternatives: [pairs[0]] })
    rules.push(Rule { name: "B{level}", alternatives: [pairs[1]] })
  }

  Grammar { start: "S", rules }
}
