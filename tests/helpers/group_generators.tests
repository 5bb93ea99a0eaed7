// Makes grammars that have declarations and groups, at random.
import ambiguity { Grammar, Group, NearestPair, Outcome, Symbol, find_grouped }
import random { Rng }
import ../models/standing { Model }
import ./generators { random_declarations, random_grammar, random_operators }

pub data Case { model: Model, groups: List<Group> = [] }

pub fn Case.search(self, max_length: Size, budget: Size) -> Outcome {
  find_grouped(@model.grammar, @model.declarations, @groups, max_length, budget)
}

pub fn tokens_in(grammar: Grammar) -> List<Text> {
  symbols = grammar.rules.flat_map(rule => rule.alternatives.flat_map(each => each))
  Set.of(symbols.filter_map(symbol => if symbol is :token(text) { copy text } else { none })).keys()
}

// Gives a token a new one that can go wherever it can. Each alternative that has it gets a copy
// with the new one, which has the same level, and is the long of the same shorts if it still fits
// them. If `is_careless`, about one in four of those things is left out or done twice.
pub fn Case.add_group(edit self, edit rng: Rng, token: Str, is_careless: Bool) {
  (old_symbol, new_symbol) = (Symbol.token(token), Symbol.token("{token}'"))
  for edit rule in @model.grammar.rules {
    for number, symbols in copy rule.alternatives {
      if not symbols.has(old_symbol) { continue }
      like = symbols.map(symbol => if symbol == old_symbol { new_symbol } else { symbol })
      for _ in 0..if slips(edit rng, is_careless) { 2 * rng.below(2) } else { 1 } {
        added = rule.alternatives.size
        rule.alternatives.push(like)
        for edit level in @model.declarations.levels {
          if level.rule != rule.name or not level.alternatives.has(number) { continue }
          if not slips(edit rng, is_careless) { level.alternatives.push(added) }
        }

        for pair in copy @model.declarations.pairs {
          if pair.rule != rule.name or pair.long != number { continue }
          if rule.alternatives[pair.short].has(old_symbol) { continue }
          if slips(edit rng, is_careless) { continue }
          @model.declarations.pairs.push(NearestPair { ..pair, long: added })
        }
      }
    }
  }

  if tokens_in(@model.grammar).has("{token}'") { @groups.push([token, "{token}'"]) }
}

fn slips(edit rng: Rng, is_careless: Bool) -> Bool { is_careless and rng.below(4) == 0 }

// Its groups are alike, or nearly so, or are just any of its tokens.
pub fn random_case(edit rng: Rng) -> Case {
  grammar = if rng.below(4) == 0 { random_grammar(edit rng) } else { random_operators(edit rng) }
  var case = Case { model: Model { declarations: random_declarations(edit rng, grammar), grammar } }
  var tokens = tokens_in(case.model.grammar)
  rng.shuffle(edit tokens)
  if rng.below(4) == 0 {
    case.groups = tokens.chunks(2 + rng.below(2)).map(group => copy group)
    return case
  }

  for token in tokens.first_items(1 + rng.below(3)) {
    case.add_group(edit rng, token, is_careless: rng.below(2) == 0)
  }

  for edit group in case.groups {
    if rng.below(4) == 0 { group.reverse() }
  }

  case
}
