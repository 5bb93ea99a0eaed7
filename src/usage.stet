// Finds the productions and rules that can take part in a complete parse. A search never looks at
// the others.
import ./binary { BinaryGrammar, PartId, ProductionId }
import ./bounds { Bounds, are_in_order, measure, outside, shortest_derivation, shortest_is_derived }
import ./proofs/derivation { Derivation, beside, derives, spelling }
import ./proofs/fitting { are_enough, is_written_with, used_is_enough }
import ./proofs/reading_back { follows_the_source }
import ./proofs/translation { parses_of, spells_its_leaves }
import ./spec/meaning { Parse, is_parse_of, is_used_within, leaves, uses_rule }

part proofs/usage

// Returns the productions that are in some complete parse within the maximum length.
pub fn used_productions(grammar: BinaryGrammar, max_length: Size) -> List<ProductionId> {
  proved require grammar.is_complete()
  claim are_in_order(grammar, result) and are_enough(grammar, result, max_length)

  bounds = measure(grammar, max_length)
  proof used_is_enough(grammar, bounds, max_length)
  bounds.used
}

// Returns the names of the rules that are in some complete parse within the maximum length.
pub fn used_rules(grammar: BinaryGrammar, max_length: Size) -> Set<Text> {
  proved require grammar.is_complete()
  claim every name: Text {
    result.has(name) == is_used_within(grammar.source, name, max_length)
  }

  bounds = measure(grammar, max_length)
  var names = Set<Text>()
  for part: PartId, kind in grammar.parts {
    invariant every name: Text {
      names.has(name) == has_context(grammar, bounds, name, Int(part))
    }

    if kind is :rule(name) and bounds.contexts[part] is not none { names.add(name) }
  }

  prove every name: Text {
    has_context(grammar, bounds, name, grammar.parts.size)
      == is_used_within(grammar.source, name, max_length)
  } by {
    contexts_show_use(grammar, bounds, max_length, name)
  }

  names
}
