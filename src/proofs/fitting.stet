// Why a complete parse within the maximum length needs only the productions that the bounds call
// used: every piece of it fits the bounds.
import ../binary { BinaryGrammar, PartId, ProductionId }
import ../bounds { Bounds, is_no_shorter, outside }
import ../grammar { position_of }
import ../spec/meaning { Parse, is_parse_of, leaves }
import ./derivation { Derivation, derives, spelling }
import ./translation { derivation_of, parses_of, reads_back, spells_its_leaves }

// No complete parse within the maximum length needs any other production.
pub spec fn are_enough(grammar: BinaryGrammar, used: [ProductionId], max_length: Size) -> Bool {
  opaque
  every parse: Parse {
    if is_parse_of(grammar.source, leaves(parse), parse) and leaves(parse).size <= max_length {
      joins_only_by(used, derivation_of(grammar, grammar.start, [parse]))
        and is_written_with(grammar, used, parse)
    }
  }
}

pub spec fn joins_only_by(used: [ProductionId], derivation: Derivation) -> Bool {
  :join(join) = derivation else return true
  used.has(join.production) and joins_only_by(used, join.left) and joins_only_by(used, join.right)
}

// The productions include the alternative of each of the parse's nodes.
pub spec fn is_written_with(grammar: BinaryGrammar, used: [ProductionId], parse: Parse) -> Bool {
  :branch(node) = parse else return true
  include_alternative(grammar, used, position_of(grammar.source, node.rule), node.alternative)
    and every child in node.children { is_written_with(grammar, used, child) }
}

spec fn include_alternative(
  grammar: BinaryGrammar,
  used: [ProductionId],
  rule: Int,
  number: Int,
) -> Bool {
  grammar.parts.get(rule) is some(:rule(_)) and any id in used {
    grammar.productions.get(Int(id)) is some(production)
      and Int(production.head) == rule
      and production.alternative == number
  }
}

pub proof fn used_is_enough(grammar: BinaryGrammar, bounds: Bounds, max_length: Size) {
  require grammar.is_complete(), bounds.describe(grammar, max_length)
  claim are_enough(grammar, bounds.used, max_length)

  start = grammar.start
  prove every parse: Parse {
    if is_parse_of(grammar.source, leaves(parse), parse) and leaves(parse).size <= max_length {
      joins_only_by(bounds.used, derivation_of(grammar, start, [parse]))
        and is_written_with(grammar, bounds.used, parse)
    }
  } by {
    reads_back(grammar, start, [parse])
    spells_its_leaves(grammar, start, derivation_of(grammar, start, [parse]))
    is_no_shorter(grammar, bounds, max_length, start, derivation_of(grammar, start, [parse]))
    every_piece_fits(grammar, bounds, max_length, start, derivation_of(grammar, start, [parse]))
  }
}

// By induction from the top: each half of a derivation that fits in its part's context fits too.
proof fn every_piece_fits(
  grammar: BinaryGrammar,
  bounds: Bounds,
  max_length: Size,
  part: PartId,
  derivation: Derivation,
) {
  require grammar.is_complete(), bounds.describe(grammar, max_length)
  require derives(grammar, part, derivation),
    outside(bounds.contexts, part) + spelling(derivation).size <= max_length
  claim joins_only_by(bounds.used, derivation)
  claim every parse in parses_of(grammar, derivation) {
    is_written_with(grammar, bounds.used, parse)
  }

  if derivation is :join(join) {
    production = grammar.productions[join.production]

    // Each half's context needs no more room than the other half takes.
    is_no_shorter(grammar, bounds, max_length, production.left, join.left)
    is_no_shorter(grammar, bounds, max_length, production.right, join.right)
    every_piece_fits(grammar, bounds, max_length, production.left, join.left)
    every_piece_fits(grammar, bounds, max_length, production.right, join.right)
  }
}
