// Works out, for each part, the fewest tokens that it can derive, and the fewest that have to
// surround it in a complete input. That says which productions can take part in a complete parse
// within the maximum length, and how to extend any phrase to a shortest complete input.
//
// Both are shortest-path searches, so their time depends only on the size of the grammar.
import ./binary { BinaryGrammar, PartId, Production, ProductionId, Use }
import ./proofs/derivation { Derivation, derives, joined, leaf_derivation, spelling }

part proofs/bounds

// A part's shortest phrase joins the shortest phrases of this production's two parts. A leaf has no
// production.
pub data Shortest { part: PartId, length: Size, production: ProductionId? }

// In a part's shortest context, it's at this use, inside the shortest context of that production's
// head. The start rule has no use, since nothing surrounds it.
pub data Context {
  part: PartId,
  length: Size,
  use: Use?,
  // The parts that it's inside, from the start rule down. This shows that the uses have no cycle.
  enclosing: ProofOnly<List<PartId>>,
}

pub type Lengths = SideTable<PartId, Size?>
pub type Contexts = SideTable<PartId, Context?>
pub type Uses = SideTable<PartId, List<Use>>

pub data Bounds {
  // Each comes after the ones that it's made from.
  shortest: List<Shortest>,
  // The lengths of those phrases. A part has none if it derives nothing within the maximum length.
  lengths: Lengths,
  // A part has none if it's in no complete parse within the maximum length.
  contexts: Contexts,
  // The productions that are in some such parse, in order, and where each part appears in them.
  used: List<ProductionId>,
  uses: Uses,
}

pub fn measure(grammar: BinaryGrammar, max_length: Size) -> Bounds {
  claim result.describe(grammar, max_length)
  claim never panics

  (shortest, lengths) = shortest_phrases(grammar, max_length)
  contexts = shortest_contexts(grammar, lengths, max_length)
  used = all_productions(grammar)
    .filter(id => is_used(grammar.productions[id], lengths, contexts, max_length))
  Bounds { shortest, lengths, contexts, uses: uses_in(grammar, used), used }
}

// Whether a production is in some complete parse within the maximum length.
fn is_used(production: Production, lengths: Lengths, contexts: Contexts, max_length: Size) -> Bool {
  around = contexts[production.head] else return false
  left = lengths[production.left] else return false
  right = lengths[production.right] else return false
  around.length + left + right <= max_length
}

// The part has to be in some complete parse.
pub fn Bounds.context_of(self, part: PartId) -> Context {
  @contexts[part] else panic("the head of a production that's used has a context")
}

// Leaves out a part that derives nothing within the maximum length. That also keeps lengths from
// overflowing, though each rule can double the one before.
fn shortest_phrases(grammar: BinaryGrammar, max_length: Size) -> (List<Shortest>, Lengths) {
  claim lengths_are_least(grammar, result.1, [], max_length)
  claim lengths_are_reached(grammar, result.0, result.1, max_length)

  uses = uses_in(grammar, all_productions(grammar))
  var lengths = Lengths.filled(grammar.parts, none)
  var found = List<Shortest>(), offers = Heap<Shortest>()
  for part: PartId, kind in grammar.parts {
    invariant is_heap(offers.items(), is_shorter)
    invariant every at in 0..Int(part) {
      leaf_is_covered(grammar, lengths, offers.items(), at, max_length)
    }

    length = kind.leaf_length()
    if kind.is_leaf() and length <= max_length {
      offers.push(Shortest { part, length, production: none }, is_shorter)
    }
  }

  // This count lets `stet add`, which proves no claims, see that the loop ends.
  var unsettled: Size = grammar.parts.size
  spec var reached = 0
  while offers.pop(is_shorter) is some(best) {
    invariant is_heap(offers.items(), is_shorter)
    invariant every offer in offers.items() {
      offer.is_reached(grammar, lengths, max_length) and reached <= offer.length
    }

    invariant every known in lengths.items {
      if known is some(length) { length <= reached }
    }

    invariant lengths_are_least(grammar, lengths, offers.items(), max_length)
    invariant lengths_are_reached(grammar, found, lengths, max_length)
    invariant unsettled == lengths.items.count(length => length is none)
    decreases (unsettled, offers.size)

    spec reached = best.length
    if lengths[best.part] is not none { continue }
    unsettled -= 1
    spec before = lengths
    spec waiting = offers.items()
    lengths[best.part] = best.length
    found.push(best)
    for at, use in uses[best.part] {
      invariant is_heap(offers.items(), is_shorter)
      invariant every offer in offers.items() {
        offer.is_reached(grammar, lengths, max_length) and reached <= offer.length
      }

      invariant every offer in waiting { offers.items().has(offer) }
      invariant every done in 0..at {
        join_is_covered(
          grammar.productions[uses[best.part][done].production],
          lengths,
          offers.items(),
          max_length,
        )
      }

      length = best.length + (lengths[grammar.sibling(use)] else continue)
      if length > max_length { continue }
      part = grammar.productions[use.production].head
      offers.push(Shortest { part, length, production: use.production }, is_shorter)
    }
  }

  (found, lengths)
}

fn shortest_contexts(grammar: BinaryGrammar, lengths: Lengths, max_length: Size) -> Contexts {
  proved require lengths.size == grammar.parts.size, (lengths[grammar.start] else 0) <= max_length
  claim contexts_are_least(grammar, lengths, result, [], max_length)
  claim contexts_are_reached(grammar, lengths, result, max_length)

  by_head = productions_by_head(grammar)
  var contexts = Contexts.filled(grammar.parts, none), offers = Heap<Context>()
  if lengths[grammar.start] is not none {
    offers.push(
      Context { part: grammar.start, length: 0, use: none, enclosing: proof_only([]) },
      is_tighter,
    )
  }

  var unsettled: Size = grammar.parts.size
  spec var reached = 0
  while offers.pop(is_tighter) is some(best) {
    invariant is_heap(offers.items(), is_tighter)
    invariant every offer in offers.items() {
      offer.is_reached(grammar, lengths, contexts, max_length) and reached <= offer.length
    }

    invariant every known in contexts.items {
      if known is some(context) { context.length <= reached }
    }

    invariant contexts_are_least(grammar, lengths, contexts, offers.items(), max_length)
    invariant contexts_are_reached(grammar, lengths, contexts, max_length)
    invariant unsettled == contexts.items.count(context => context is none)
    decreases (unsettled, offers.size)

    spec reached = best.length
    if contexts[best.part] is not none { continue }
    unsettled -= 1
    spec waiting = offers.items()
    contexts[best.part] = best
    for at, id in by_head[best.part] {
      // This is why the next offer to be popped is the tightest.
      invariant is_heap(offers.items(), is_tighter)
      invariant every offer in offers.items() {
        offer.is_reached(grammar, lengths, contexts, max_length) and reached <= offer.length
      }

      invariant every offer in waiting { offers.items().has(offer) }
      invariant every done in 0..at {
        sides_are_covered(
          grammar.productions[by_head[best.part][done]],
          lengths,
          contexts,
          offers.items(),
          max_length,
        )
      }

      production = grammar.productions[id]
      left = lengths[production.left] else continue
      right = lengths[production.right] else continue
      if best.length + left + right > max_length { continue }
      spec enclosing = best.enclosing + [best.part]
      on_left = Use { production: id, side: :left }
      on_right = Use { production: id, side: :right }
      offers.push(
        Context {
          part: production.left,
          length: best.length + right,
          use: on_left,
          enclosing: proof_only(enclosing),
        },
        is_tighter,
      )
      offers.push(
        Context {
          part: production.right,
          length: best.length + left,
          use: on_right,
          enclosing: proof_only(enclosing),
        },
        is_tighter,
      )
    }
  }

  contexts
}

fn productions_by_head(grammar: BinaryGrammar) -> SideTable<PartId, List<ProductionId>> {
  claim lists_heads(grammar, result, grammar.productions.size)

  var by_head = SideTable<PartId, List<ProductionId>>.filled(grammar.parts, [])
  for id: ProductionId, production in grammar.productions { by_head[production.head].push(id) }

  by_head
}

fn all_productions(grammar: BinaryGrammar) -> List<ProductionId> {
  List.filled_by(grammar.productions.size, at => ProductionId(at))
}

fn uses_in(grammar: BinaryGrammar, productions: [ProductionId]) -> Uses {
  proved require are_in_order(grammar, productions)
  claim lists_uses(grammar, result, productions)

  var uses = Uses.filled(grammar.parts, [])
  for at, id in productions {
    invariant lists_uses(grammar, uses, productions[..at])

    production = grammar.productions[id]
    uses[production.left].push(Use { production: id, side: :left })
    uses[production.right].push(Use { production: id, side: :right })
  }

  uses
}

// Ties go by production, so that rules that are never used can't change which example is found.
fn is_shorter(a: Shortest, b: Shortest) -> Bool { a.rank() < b.rank() }

fn is_tighter(a: Context, b: Context) -> Bool { a.rank() < b.rank() }

fn Shortest.rank(self) -> (Size, Int) {
  (@length, if @production is some(id) { Int(id) } else { -1 })
}

fn Context.rank(self) -> (Size, Int, Bool) {
  use = @use else return (@length, -1, false)
  (@length, Int(use.production), use.side == :right)
}
