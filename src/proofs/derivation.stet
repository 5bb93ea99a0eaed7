// What a parse is in a binary grammar. These definitions are only for claims, and are never
// compiled.
import ../binary { BinaryGrammar, PartId, ProductionId, Use }

pub spec type Derivation = nothing(PartId) | token(PartId) | join(Joined)
pub spec data Joined { production: ProductionId, left: Derivation, right: Derivation }

pub spec fn joined(production: ProductionId, left: Derivation, right: Derivation) -> Derivation {
  :join(Joined { production, left, right })
}

pub spec fn beside(use: Use, used: Derivation, sibling: Derivation) -> Derivation {
  match use.side {
    :left => joined(use.production, used, sibling)
    :right => joined(use.production, sibling, used)
  }
}

pub spec fn leaf_derivation(grammar: BinaryGrammar, leaf: PartId) -> Derivation {
  if grammar.parts.get(Int(leaf)) is some(:token(_)) { :token(leaf) } else { :nothing(leaf) }
}

pub spec fn spelling(derivation: Derivation) -> [PartId] {
  match derivation {
    :nothing(_) => []
    :token(token) => [token]
    :join(join) => spelling(join.left) + spelling(join.right)
  }
}

pub spec fn part_of(grammar: BinaryGrammar, derivation: Derivation) -> PartId {
  match derivation {
    :nothing(leaf) | :token(leaf) => leaf
    :join(join) => if grammar.has_production(join.production) {
      grammar.productions[join.production].head
    } else {
      grammar.start
    }
  }
}

pub spec fn derives(grammar: BinaryGrammar, part: PartId, derivation: Derivation) -> Bool {
  match derivation {
    :nothing(leaf) => leaf == part and grammar.has_part(part) and grammar.parts[part] is :nothing
    :token(leaf) => leaf == part and grammar.has_part(part) and grammar.parts[part] is :token(_)
    :join(join) => grammar.has_production(join.production)
      and grammar.productions[join.production].head == part
      and derives(grammar, grammar.productions[join.production].left, join.left)
      and derives(grammar, grammar.productions[join.production].right, join.right)
  }
}

// No input of fewer than `length` tokens has two derivations.
pub spec fn derives_once_below(grammar: BinaryGrammar, length: Int) -> Bool {
  opaque
  every one: Derivation {
    every other: Derivation {
      if derives(grammar, grammar.start, one)
          and derives(grammar, grammar.start, other)
          and spelling(one) == spelling(other)
          and spelling(one).size < length {
        one == other
      }
    }
  }
}
