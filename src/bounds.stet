// Works out, for each part, the fewest tokens that it can derive, and the fewest that have to
// surround it in a complete input. That says which productions can take part in a complete parse
// within the maximum length, and how to extend any phrase to a shortest complete input.
//
// Both are shortest-path searches, so their time depends only on the size of the grammar.
import ./binary { BinaryGrammar, PartId, ProductionId, Use }

// A part's shortest phrase joins the shortest phrases of this production's two parts. A leaf has no
// production.
pub data Shortest { part: PartId, length: Size, production: ProductionId? }

// In a part's shortest context, it's at this use, inside the shortest context of that production's
// head. The start rule has no use, since nothing surrounds it.
pub data Context { part: PartId, length: Size, use: Use? }

pub data Bounds {
  // Each comes after the ones that it's made from.
  shortest: List<Shortest>,
  // A part has none if it's in no complete parse within the maximum length.
  contexts: SideTable<PartId, Context?>,
  // Leaves out the productions that are in no such parse.
  uses: SideTable<PartId, List<Use>>,
}

pub fn measure(grammar: BinaryGrammar, max_length: Size) -> Bounds {
  shortest = shortest_phrases(grammar, max_length)
  var lengths = SideTable<PartId, Size?>.filled(grammar.parts, none)
  for each in shortest { lengths[each.part] = each.length }

  contexts = shortest_contexts(grammar, lengths, max_length)
  uses = uses_where(grammar, id => {
    production = grammar.productions[id]
    around = contexts[production.head] else return false
    left = lengths[production.left] else return false
    right = lengths[production.right] else return false
    around.length + left + right <= max_length
  })

  Bounds { shortest, contexts, uses }
}

// The part has to be in some complete parse.
pub fn Bounds.context_of(self, part: PartId) -> Context {
  @contexts[part] else panic("the head of a production that's used has a context")
}

// Leaves out a part that derives nothing within the maximum length. That also keeps lengths from
// overflowing, though each rule can double the one before.
fn shortest_phrases(grammar: BinaryGrammar, max_length: Size) -> List<Shortest> {
  uses = uses_where(grammar, _ => true)
  var lengths = SideTable<PartId, Size?>.filled(grammar.parts, none)
  var found = List<Shortest>(), offers = Heap<Shortest>()
  for part: PartId, kind in grammar.parts {
    length = if kind is :token(_) { 1 } else { 0 }
    if kind.is_leaf() and length <= max_length {
      offers.push(Shortest { part, length, production: none }, is_shorter)
    }
  }

  while offers.pop(is_shorter) is some(best) {
    decreases (lengths.items.count(length => length is none), offers.size)

    if lengths[best.part] is not none { continue }
    lengths[best.part] = best.length
    found.push(best)
    for use in uses[best.part] {
      length = best.length + (lengths[grammar.sibling(use)] else continue)
      if length > max_length { continue }
      part = grammar.productions[use.production].head
      offers.push(Shortest { part, length, production: use.production }, is_shorter)
    }
  }

  found
}

fn shortest_contexts(
  grammar: BinaryGrammar,
  lengths: SideTable<PartId, Size?>,
  max_length: Size,
) -> SideTable<PartId, Context?> {
  var by_head = SideTable<PartId, List<ProductionId>>.filled(grammar.parts, [])
  for id: ProductionId, production in grammar.productions { by_head[production.head].push(id) }

  var contexts = SideTable<PartId, Context?>.filled(grammar.parts, none), offers = Heap<Context>()
  if lengths[grammar.start] is not none {
    offers.push(Context { part: grammar.start, length: 0, use: none }, is_tighter)
  }

  while offers.pop(is_tighter) is some(best) {
    decreases (contexts.items.count(context => context is none), offers.size)

    if contexts[best.part] is not none { continue }
    contexts[best.part] = best
    for id in by_head[best.part] {
      production = grammar.productions[id]
      left = lengths[production.left] else continue
      right = lengths[production.right] else continue
      if best.length + left + right > max_length { continue }
      on_left = Use { production: id, side: :left }
      on_right = Use { production: id, side: :right }
      offers.push(
        Context { part: production.left, length: best.length + right, use: on_left },
        is_tighter,
      )
      offers.push(
        Context { part: production.right, length: best.length + left, use: on_right },
        is_tighter,
      )
    }
  }

  contexts
}

fn uses_where(
  grammar: BinaryGrammar,
  is_wanted: fn(ProductionId) -> Bool,
) -> SideTable<PartId, List<Use>> {
  var uses = SideTable<PartId, List<Use>>.filled(grammar.parts, [])
  for id: ProductionId, production in grammar.productions {
    if not is_wanted(id) { continue }
    uses[production.left].push(Use { production: id, side: :left })
    uses[production.right].push(Use { production: id, side: :right })
  }

  uses
}

// Ties go by production, so that rules that are never used can't change which example is found.
fn is_shorter(a: Shortest, b: Shortest) -> Bool { a.rank() < b.rank() }

fn is_tighter(a: Context, b: Context) -> Bool { a.rank() < b.rank() }

fn Shortest.rank(self) -> (Size, Int) {
  (@length, if @production is some(id) { Int(id) } else { -1 })
}

fn Context.rank(self) -> (Size, Int, Bool) {
  use = @use else return (@length, -1, false)
  (@length, Int(use.production), use.side == :right)
}
