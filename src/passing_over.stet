// Takes the alternatives that have certain tokens out of a binary grammar.
import ./binary { BinaryGrammar, PartId, ProductionId, max_ids }
import ./declarations { Declarations }
import ./likeness { avoids, hide_nothing, is_settled_without }
import ./proofs/derivation { Derivation, derives, derives_once_below, joined, spelling }
import ./proofs/reading_back {
  are_clashing, clash_is_ambiguity, is_derived, is_faithful, parse_of, read_back_as_ambiguity,
}
import ./proofs/translation { parses_of, spells_its_leaves }
import ./restriction { derives_what_stands }
import ./spec/meaning { Parse, leaves }
import ./spec/standing { is_settled_below }

part proofs/passing_over

// It derives nothing new, and loses only parses that have one of the tokens.
pub spec fn passes_over(reduced: BinaryGrammar, grammar: BinaryGrammar, tokens: Set<Text>) -> Bool {
  opaque
  has_parts_of(reduced, grammar) and every parse: Parse {
    if not is_derived(grammar, parse) {
      not is_derived(reduced, parse)
    } else if avoids(parse, tokens) {
      is_derived(reduced, parse)
    }
  }
}

// Only the productions that have those tokens go. The search finds that the rest of each
// alternative is then in no complete parse, and spends nothing on it.
pub fn pass_over(grammar: BinaryGrammar, tokens: Set<Text>) -> BinaryGrammar {
  proved require is_faithful(grammar)
  claim result.source == grammar.source and is_faithful(result)
  claim passes_over(result, grammar, tokens)

  is_passed = grammar.parts.map(part => part is :token(text) and tokens.has(text))
  var kept = List<ProductionId>()
  for id: ProductionId, production in grammar.productions {
    invariant are_kept(grammar, tokens, kept, Int(id))

    if not is_passed[Int(production.left)] and not is_passed[Int(production.right)] {
      kept.push(id)
    }
  }

  parts = List.filled_by(grammar.parts.size, at => PartId(at))
  reduced = grammar.rebuilt(parts, kept.map(id => grammar.productions[id]))
  proof reduced_is_faithful(reduced, grammar, tokens, kept)
  proof reduced_passes_over(reduced, grammar, tokens, kept)
  reduced
}
