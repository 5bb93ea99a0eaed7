// Makes grammars and declarations at random.
import ambiguity { Declarations, Grammar, Grouping, Level, NearestPair, Rule, Symbol }
import random { Rng }

// Has up to four rules over the tokens a and b. Empty and one-symbol alternatives are kept rare,
// or nearly every grammar would be ambiguous at once.
pub fn random_grammar(edit rng: Rng) -> Grammar {
  names = List.filled_by(1 + rng.below(4), number => "R{number}")
  rules = names.map(name => Rule {
    name,
    alternatives: List.filled_by(1 + rng.below(3), _ => random_symbols(edit rng, names)),
  })

  Grammar { start: names[rng.below(names.size)], rules }
}

fn random_symbols(edit rng: Rng, names: [Text]) -> List<Symbol> {
  size = [0, 1, 1, 2, 2, 2, 3, 3, 4][rng.below(9)]
  List.filled_by(size, _ => match rng.below(4) {
    0 => Symbol.token("a")
    1 => Symbol.token("b")
    else => Symbol.rule(names[rng.below(names.size)])
  })
}

const keywords: List<Text> = ["if", "do", "let", "(", ")", "[", "]", ",", ";", "=", "+", "name"]

// Has 8 to 24 rules over 12 tokens. Like a real notation, it's designed to be unambiguous, and then
// gets a few careless additions, whose clashes often need a long input.
pub fn random_notation(edit rng: Rng) -> Grammar {
  names = List.filled_by(8 + rng.below(17), number => "R{number}")
  var rules = List.filled_by(names.size, at => keyword_rule(edit rng, names, at))
  for _ in 0..rng.below(4) {
    at = rng.below(rules.size)
    addition: List<Symbol> = match rng.below(6) {
      0 => []
      1 => [:rule(names[rng.below(names.size)])]
      2 => [:rule(names[at]), random_keyword(edit rng), :rule(names[rng.below(names.size)])]
      else => special_case(edit rng, rules, names[at], 1 + rng.below(3))
    }

    rules[at].alternatives.push(addition)
  }

  rng.shuffle(edit rules)
  Grammar { start: "R0", rules }
}

// Each alternative starts with a keyword of its own. The first only uses the next few rules, so
// every rule derives something.
fn keyword_rule(edit rng: Rng, names: [Text], at: Size) -> Rule {
  var starts = copy keywords
  rng.shuffle(edit starts)
  alternatives = List.filled_by(1 + rng.below(3), number => {
    usable = if number == 0 { names[at + 1..].first_items(4) } else { names }
    [Symbol.token(starts[number])] + List.filled_by(rng.below(4), _ => {
      if rng.below(3) > 0 and rng.choice(usable) is some(name) { return Symbol.rule(name) }
      random_keyword(edit rng)
    })
  })

  Rule { name: names[at], alternatives }
}

fn random_keyword(edit rng: Rng) -> Symbol { :token(keywords[rng.below(keywords.size)]) }

// Returns symbols that the rule already derives, by expanding it up to `depth` levels.
fn special_case(edit rng: Rng, rules: [Rule], name: Str, depth: Int) -> List<Symbol> {
  if depth == 0 { return [:rule(name)] }
  rule = rules.first_where(each => each.name == name) else panic("every rule is defined")
  rule.alternatives[rng.below(rule.alternatives.size)].flat_map(symbol => match symbol {
    :rule(inner) => special_case(edit rng, rules, inner, rng.below(depth))
    :token(_) => [symbol]
  })
}

// Has two inputs of 2^depth tokens. At each level, A and B are different pairs of the next level's
// A and B, so the inputs differ, but in a regular pattern.
pub fn random_substitutions(edit rng: Rng, depth: Size) -> Grammar {
  var rules: List<Rule> = [
    Rule { name: "S", alternatives: [[:rule("A0")], [:rule("B0")]] },
    Rule { name: "A{depth}", alternatives: [[:token("a")]] },
    Rule { name: "B{depth}", alternatives: [[:token("b")]] },
  ]

  for level in 0..depth {
    (a, b) = (Symbol.rule("A{level + 1}"), Symbol.rule("B{level + 1}"))
    var pairs: List<List<Symbol>> = [[a, a], [a, b], [b, a], [b, b]]
    rng.shuffle(edit pairs)
    rules.push(Rule { name: "A{level}", alternatives: [pairs[0]] })
    rules.push(Rule { name: "B{level}", alternatives: [pairs[1]] })
  }

  Grammar { start: "S", rules }
}

// Has up to three rules of infix, prefix and postfix operators, some of which go on from others.
// Most operators have a token of their own, so that declarations can settle them.
pub fn random_operators(edit rng: Rng) -> Grammar {
  names = List.filled_by(1 + rng.below(3), number => "R{number}")
  var rules = List<Rule>()
  for name in names {
    own = Symbol.rule(name)
    var alternatives: List<List<Symbol>> = [[:token("n")]]
    for _ in 0..1 + rng.below(4) {
      sign = Symbol.token("o{rng.below(30)}")
      other = Symbol.rule(names[rng.below(names.size)])
      earlier = alternatives[rng.below(alternatives.size)]
      alternatives.push(match rng.below(14) {
        0..=2 => [own, sign, own]
        3..=4 => [sign, own]
        5 => [own, sign]
        6 => [sign, other]
        7 => [own, sign, other]
        8 => if rng.below(2) == 0 { [own, other] } else { [other] }
        9 => earlier + [sign]
        else => earlier + [sign, other]
      })
    }

    rng.shuffle(edit alternatives)
    rules.push(Rule { name, alternatives })
  }

  Grammar { start: names[rng.below(names.size)], rules }
}

// Declares most of what can be declared, with the levels of different rules mixed together.
pub fn random_declarations(edit rng: Rng, grammar: Grammar) -> Declarations {
  var declarations = Declarations {}
  for rule in grammar.rules {
    var levels = List.filled_by(1 + rng.below(4), _ => Level {
      rule: rule.name,
      alternatives: [],
      grouping: Grouping.all[rng.below(3)],
    })

    for number, symbols in rule.alternatives {
      own = Symbol.rule(rule.name)
      is_open = symbols.size >= 2 and (symbols.first() == own or symbols.last() == own)
      if is_open and rng.below(8) > 0 { levels[rng.below(levels.size)].alternatives.push(number) }

      for long, longer in rule.alternatives {
        goes_on = symbols.size < longer.size and longer[..symbols.size] == symbols
        if goes_on and symbols.last() is some(:rule(_)) and rng.below(5) > 0 {
          declarations.pairs.push(NearestPair { rule: rule.name, short: number, long })
        }
      }
    }

    declarations.levels.append(levels)
  }

  rng.shuffle(edit declarations.levels)
  declarations
}

// Returns an input that the grammar derives, or none if the choices run on for too long.
pub fn random_input(edit rng: Rng, grammar: Grammar) -> List<Text>? {
  var tokens = List<Text>(), pending: List<Symbol> = [:rule(grammar.start)]
  for _ in 0..20 {
    next = pending.pop() else return tokens
    match next {
      :token(text) => tokens.push(text)
      :rule(name) => {
        rule = grammar.rules.first_where(each => each.name == name) else panic("it's defined")
        pending.append(rule.alternatives[rng.below(rule.alternatives.size)].reversed())
      }
    }
  }

  none
}
