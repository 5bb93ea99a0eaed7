// Finds the rules that can take part in a complete parse. A search never looks at the others.
import ./binary { BinaryGrammar, PartId }
import ./bounds { measure }

// Returns the names of the rules that are in some complete parse within the maximum length.
pub fn used_rules(grammar: BinaryGrammar, max_length: Size) -> Set<Text> {
  bounds = measure(grammar, max_length)
  var names = Set<Text>()
  for part: PartId, kind in grammar.parts {
    if kind is :rule(name) and bounds.contexts[part] is not none { names.add(name) }
  }

  names
}
