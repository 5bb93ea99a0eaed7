// Why each pair of stretches that fits within the maximum length is joined exactly once.
part of search

spec fn one_if(condition: Bool) -> Int {
  if condition { 1 } else { 0 }
}

// The batch joins two published stretches, and is within the maximum length.
spec fn Search.is_due(self, batch: Batch) -> Bool {
  production = @grammar.productions.get(Int(batch.production)) else return false
  left = @stretches_of(production.left).get(batch.left) else return false
  right = @stretches_of(production.right).get(batch.right) else return false
  batch.head == production.head
    and batch.priority == @priorities[batch.head]
    and batch.magnitude == magnitude_of(left, right)
    and batch.length == left.length + right.length
    and batch.total == outside(@bounds.contexts, batch.head) + batch.length
    and batch.total <= @max_length
}

spec fn Search.has_each_batch_once(self) -> Bool {
  every batch: Batch {
    @taken.count_of(batch) + @batches.items().count_of(batch) == one_if(@is_due(batch))
  }
}

spec fn Search.has_ordered_batches(self) -> Bool {
  is_heap(@batches.items(), is_sooner) and every batch in @batches.items() { @total <= batch.total }
}

// If the batch is due and has the part's newest stretch, this is the use at which it's scheduled.
spec fn Search.use_that_schedules(self, batch: Batch, part: PartId) -> Use? {
  if not @is_due(batch) { return none }
  production = @grammar.productions[batch.production]
  newest = @stretches_of(part).size - 1
  if production.right == part and batch.right == newest {
    return Use { production: batch.production, side: :right }
  }

  if production.left == part and batch.left == newest {
    return Use { production: batch.production, side: :left }
  }

  none
}

spec fn Batch.stretch_opposite(self, use: Use) -> Int {
  if use.side == :left { @right } else { @left }
}

spec fn Search.product_for(self, batch: Batch) -> [Derivation] {
  if not @is_due(batch) { return [] }
  production = @grammar.productions[batch.production]
  product_of(
    batch.production,
    @forest.members(@stretches[production.left][batch.left]),
    @forest.members(@stretches[production.right][batch.right]),
  )
}

spec fn Search.has_built_taken_batches(self) -> Bool {
  @has_leaves_below(@grammar.parts.size)
    and (every batch in @taken {
      every derivation in @product_for(batch) { @forest.derivations.has(derivation) }
    })
    and every derivation in @forest.derivations {
      if derivation is :join(_) {
        any batch in @taken { @product_for(batch).has(derivation) }
      }
    }
}

spec fn Search.has_no_phrase_twice(self) -> Bool { are_distinct(@forest.derivations) }

spec fn are_distinct(derivations: [Derivation]) -> Bool {
  every j in 0..derivations.size {
    every i in 0..j { derivations[i] != derivations[j] }
  }
}

spec fn Search.has_leaves_below(self, position: Int) -> Bool {
  every at, part in @grammar.parts {
    if at < position and part.is_leaf() {
      @forest.derivations.has(leaf_derivation(@grammar, PartId(at)))
    }
  }
}

proof fn first_batch_is_soonest(batches: [Batch]) {
  require is_heap(batches, is_sooner)
  claim every at in 0..batches.size { batches[0].total <= batches[at].total }
}

proof fn new_stretch_has_its_batches(
  before: Search,
  after: Search,
  part: PartId,
  stretch: Stretch,
) {
  require after.adds_stretch(before, part, stretch),
    before.has_each_batch_once(),
    after.has_ordered_stretches()
  require every batch: Batch {
    after.batches.items().count_of(batch)
      == before.batches.items().count_of(batch)
        + if after.use_that_schedules(batch, part) is some(own) {
          after.bounds.uses[part].count_of(own)
        } else {
          0
        }
  }

  claim after.has_each_batch_once()

  prove every batch: Batch {
    if after.use_that_schedules(batch, part) is some(own) {
      after.bounds.uses[part].count_of(own) == 1
    }
  }
}

proof fn new_stretch_keeps_products(before: Search, after: Search, part: PartId, stretch: Stretch) {
  require after.adds_stretch(before, part, stretch),
    before.has_each_batch_once(),
    before.has_built_taken_batches()
  claim after.has_built_taken_batches()

  prove every batch in before.taken {
    before.is_due(batch) and after.product_for(batch) == before.product_for(batch)
  }
}

proof fn product_is_valid(state: Search, batch: Batch) {
  require state.has_valid_phrases(), state.has_ordered_stretches(), state.is_due(batch)
  claim every derivation in state.product_for(batch) {
    derives(state.grammar, batch.head, derivation) and state.part_of(derivation) == batch.head
  }

  claim inside(state.bounds.lengths, batch.head) <= batch.length
}

proof fn product_is_added(before: Search, after: Search, batch: Batch) {
  require after.adds_phrases(before),
    before.has_ordered_stretches(),
    before.has_built_taken_batches()
  require after.taken == before.taken + [batch],
    after.forest.derivations == before.forest.derivations + before.product_for(batch)
  claim after.has_built_taken_batches()

  prove every each in after.taken { after.product_for(each) == before.product_for(each) }
}

// The batch for the stretches of two phrases was due, and is too soon to be in the queue still.
proof fn pair_was_joined(state: Search, total: Int, id: ProductionId, left: Int, right: Int) {
  spec derivations = state.forest.derivations

  require state.has_finished_below(total), state.grammar.has_production(id)
  require 0 <= left < derivations.size,
    state.part_of(derivations[left]) == state.grammar.productions[id].left
  require 0 <= right < derivations.size,
    state.part_of(derivations[right]) == state.grammar.productions[id].right
  require state.total_of(joined(id, derivations[left], derivations[right])) < total

  claim derivations.has(joined(id, derivations[left], derivations[right]))

  production = state.grammar.productions[id]
  if state.stretches[production.left].find_where(stretch => stretch.covers(left)) is some(i)
      and state.stretches[production.right].find_where(stretch => stretch.covers(right))
        is some(j) {
    lefts = state.stretches[production.left][i]
    rights = state.stretches[production.right][j]
    length = lefts.length + rights.length
    batch = Batch {
      total: outside(state.bounds.contexts, production.head) + length,
      magnitude: magnitude_of(lefts, rights),
      length,
      head: production.head,
      priority: state.priorities[production.head],
      production: id,
      left: i,
      right: j,
    }

    prove state.is_due(batch) and state.taken.has(batch)
    product_has_pair(
      id,
      state.forest.members(lefts),
      state.forest.members(rights),
      left - lefts.first,
      right - rights.first,
    )
  }
}

proof fn product_is_new(state: Search, batch: Batch) {
  require state.is_in_order(), state.has_built_taken_batches(), state.has_no_phrase_twice()
  require state.is_due(batch), not state.taken.has(batch)
  claim are_distinct(state.forest.derivations + state.product_for(batch))

  product = state.product_for(batch)
  prove every other: Batch {
    every i in 0..product.size {
      every j in 0..state.product_for(other).size {
        if product[i] == state.product_for(other)[j] { batch == other and i == j }
      }
    }
  } by {
    has_one_origin(state, batch, i, other, j)
  }

  // Each phrase so far came from a batch that was taken, and this one wasn't.
  prove every derivation in product { not state.forest.derivations.has(derivation) }
}

// Each half of a derivation is one phrase, which is in one stretch.
proof fn has_one_origin(state: Search, batch: Batch, i: Int, other: Batch, j: Int) {
  require state.has_ordered_stretches(), state.has_no_phrase_twice()
  require 0 <= i < state.product_for(batch).size, 0 <= j < state.product_for(other).size
  require state.product_for(batch)[i] == state.product_for(other)[j]
  claim batch == other and i == j

  production = state.grammar.productions[batch.production]
  width = state.stretches[production.right][batch.right].count
  other_width = state.stretches[production.right][other.right].count
  has_one_place(state, production.left, batch.left, i / width, other.left, j / other_width)
  has_one_place(state, production.right, batch.right, i % width, other.right, j % other_width)
}

proof fn has_one_place(state: Search, part: PartId, stretch: Int, i: Int, other: Int, j: Int) {
  require state.has_ordered_stretches(), state.has_no_phrase_twice()
  require state.stretches_of(part).get(stretch) is some(first)
    and state.stretches_of(part).get(other) is some(second)
    and state.forest.members(first).get(i) is some(derivation)
    and state.forest.members(second).get(j) == derivation
  claim stretch == other and i == j
}
