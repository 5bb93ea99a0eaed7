// Makes grammars at random.
import ambiguity { Grammar, Rule, Symbol }
import random { Rng }

// Has up to four rules over the tokens a and b. Empty and one-symbol alternatives are kept rare,
// or nearly every grammar would be ambiguous at once.
pub fn random_grammar(edit rng: Rng) -> Grammar {
  names = List.filled_by(1 + rng.below(4), number => "R{number}")
  rules = names.map(name => Rule {
    name,
    alternatives: List.filled_by(1 + rng.below(3), _ => random_symbols(edit rng, names)),
  })

  Grammar { start: names[rng.below(names.size)], rules }
}

fn random_symbols(edit rng: Rng, names: [Text]) -> List<Symbol> {
  size = [0, 1, 1, 2, 2, 2, 3, 3, 4][rng.below(9)]
  List.filled_by(size, _ => match rng.below(4) {
    0 => Symbol.token("a")
    1 => Symbol.token("b")
    else => Symbol.rule(names[rng.below(names.size)])
  })
}
