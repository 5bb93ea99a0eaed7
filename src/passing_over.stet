// Takes the alternatives that have certain tokens out of a binary grammar.
import ./binary { BinaryGrammar, PartId, ProductionId }

// Only the productions that have those tokens go. The search finds that the rest of each
// alternative is then in no complete parse, and spends nothing on it.
pub fn pass_over(grammar: BinaryGrammar, tokens: Set<Text>) -> BinaryGrammar {
  is_passed = grammar.parts.map(part => part is :token(text) and tokens.has(text))
  var kept = List<ProductionId>()
  for id: ProductionId, production in grammar.productions {
    if not is_passed[Int(production.left)] and not is_passed[Int(production.right)] {
      kept.push(id)
    }
  }

  parts = List.filled_by(grammar.parts.size, at => PartId(at))
  grammar.rebuilt(parts, kept.map(id => grammar.productions[id]))
}
