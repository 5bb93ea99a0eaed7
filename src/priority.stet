// Ranks the parts, to settle which batch goes first among those of one total, magnitude and length.
// `Batch.rank` has the whole order.
//
// This doesn't affect whether an answer is right, only its cost. A part that went before one that
// it's made from would get its phrases in many stretches, and every pair of those needs a batch.
import ./binary { BinaryGrammar, PartId }
import ./bounds { Bounds }

pub type Priorities = SideTable<PartId, Size>

type Visit { part: PartId, is_leaving: Bool = false }

// A part *feeds* a head if its sibling can be empty, so that the head gets its phrases at the same
// length. Each part has a higher priority than the heads that it feeds. Parts that feed each other
// can't all have that, but their first phrase leads to a clash.
pub fn prioritize(grammar: BinaryGrammar, bounds: Bounds) -> Priorities {
  proved require are_for(bounds, grammar)
  claim result.size == grammar.parts.size

  var priorities = Priorities.filled(grammar.parts, 0)
  for priority, part in postorder(grammar, bounds) { priorities[part] = priority }
  priorities
}

// Lists each part after those that it feeds. Leaves are left out, since no batch builds them. The
// package `graph` has this search, but it can't be proved never to panic.
fn postorder(grammar: BinaryGrammar, bounds: Bounds) -> List<PartId> {
  proved require are_for(bounds, grammar)
  claim every part in result { grammar.has_part(part) }

  var order = List<PartId>(), pending = List<Visit>()
  for part: PartId, kind in reverse grammar.parts {
    if not kind.is_leaf() { pending.push(Visit { part }) }
  }

  var is_entered = SideTable<PartId, Bool>.filled(grammar.parts, false)
  var unentered: Size = grammar.parts.size
  while pending.pop() is some(visit) {
    invariant unentered == is_entered.items.count(each => not each)
    decreases (unentered, pending.size)

    if visit.is_leaving {
      order.push(visit.part)
    } else if not is_entered[visit.part] {
      is_entered[visit.part] = true
      unentered -= 1
      pending.push(Visit { ..visit, is_leaving: true })
      for use in bounds.uses[visit.part] {
        if bounds.lengths[grammar.sibling(use)] != 0 { continue }
        pending.push(Visit { part: grammar.productions[use.production].head })
      }
    }
  }

  order
}

spec fn are_for(bounds: Bounds, grammar: BinaryGrammar) -> Bool {
  bounds.lengths.size == grammar.parts.size
    and bounds.uses.size == grammar.parts.size
    and every uses in bounds.uses.items {
      every use in uses { grammar.has_production(use.production) }
    }
}
