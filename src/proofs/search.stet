// Why a search misses no ambiguity: by the time that it moves on from a total, it has built every
// derivation of that total, and compared it with all the others.
part of search

spec fn Search.phrase_count(self) -> Int { @forest.derivations.size }

spec fn Search.part_of(self, derivation: Derivation) -> PartId { part_of(@grammar, derivation) }

spec fn Search.total_of(self, derivation: Derivation) -> Int {
  outside(@bounds.contexts, @part_of(derivation)) + spelling(derivation).size
}

spec fn Search.is_new(self) -> Bool {
  @phrase_count() == 0 and @batches.size == 0 and @has_only_leaves_below(0)
}

spec fn Search.has_only_leaves_below(self, position: Int) -> Bool {
  @total == 0
    and @taken.size == 0
    and @seen.size == 0
    and (every derivation in @forest.derivations {
      derivation is not :join(_) and Int(@part_of(derivation)) < position
    })
    and @has_checked(@phrase_count())
    and every part, stretches in @stretches.items { part < position or stretches.size == 0 }
}

// What holds before each batch. The `earlier` phrases aren't published yet, since that batch adds
// more.
spec fn Search.is_between_batches(self, earlier: Stretch?) -> Bool {
  @is_in_order()
    and @has_built_taken_batches()
    and @has_checked(@phrase_count())
    and match earlier {
      none => @has_published(@phrase_count())
      some(stretch) => @has_published(stretch.first)
        and stretch.end() == @phrase_count()
        and @batches.size > 0
        and @batches.items()[0].total == @total
        and @is_of_this_total(@batches.items()[0].head, stretch)
    }
}

spec fn Search.is_in_order(self) -> Bool {
  @has_valid_phrases()
    and @has_ordered_stretches()
    and @has_ordered_batches()
    and @has_each_batch_once()
}

spec fn Search.has_valid_phrases(self) -> Bool {
  every derivation in @forest.derivations {
    derives(@grammar, @part_of(derivation), derivation)
      and (derivation is not :join(_) or @total_of(derivation) <= @total)
  }
}

spec fn Search.has_ordered_stretches(self) -> Bool {
  every part, stretches in @stretches.items {
    every j, stretch in stretches {
      @is_stretch_of(PartId(part), stretch) and every i in 0..j {
        stretches[i].end() <= stretch.first and stretches[i].length <= stretch.length
      }
    }
  }
}

spec fn Search.is_stretch_of(self, part: PartId, stretch: Stretch) -> Bool {
  @grammar.has_part(part)
    and @forest.has_stretch(stretch)
    and (every phrase in stretch.first..stretch.end() {
      @part_of(@forest.derivations[phrase]) == part
    })
    and (stretch.length >= inside(@bounds.lengths, part) or stretch.length > @max_length)
    and (@grammar.parts[part].is_leaf()
      or outside(@bounds.contexts, part) + stretch.length <= @total)
}

spec fn Search.is_of_this_total(self, part: PartId, stretch: Stretch) -> Bool {
  @is_stretch_of(part, stretch) and outside(@bounds.contexts, part) + stretch.length == @total
}

// The stretches have just the first `count` phrases.
spec fn Search.has_published(self, count: Int) -> Bool {
  (every stretches in @stretches.items {
    every stretch in stretches { stretch.end() <= count }
  })
    and every phrase, derivation in @forest.derivations {
      if phrase < count {
        any stretch in @stretches_of(@part_of(derivation)) { stretch.covers(phrase) }
      }
    }
}

spec fn Search.stretches_of(self, part: PartId) -> [Stretch] {
  if Int(part) < @stretches.size { @stretches[part] } else { [] }
}

spec fn Search.can_publish(self, part: PartId, stretch: Stretch) -> Bool {
  @is_stretch_of(part, stretch)
    and @total <= outside(@bounds.contexts, part) + stretch.length
    and every other in @stretches_of(part) { other.length <= stretch.length }
}

spec fn Search.is_phrase_of(self, part: PartId, stretch: Stretch) -> Bool {
  @forest.has_stretch(stretch)
    and stretch.count == 1
    and derives(@grammar, part, @forest.derivations[stretch.first])
}

// The two derivations differ, and have the total that's being built.
spec fn Search.is_clash(self, clash: Clash) -> Bool {
  @is_phrase_of(clash.part, clash.first)
    and @is_phrase_of(clash.part, clash.second)
    and @forest.derivations[clash.first.first] != @forest.derivations[clash.second.first]
    and spelling(@forest.derivations[clash.first.first])
      == spelling(@forest.derivations[clash.second.first])
    and outside(@bounds.contexts, clash.part) + clash.first.length == @total
}

spec fn Search.is_filler(self, part: PartId, stretch: Stretch) -> Bool {
  @is_phrase_of(part, stretch) and stretch.length == inside(@bounds.lengths, part)
}

spec fn Search.are_fillers(self, fillers: Map<PartId, Stretch>) -> Bool {
  every part, stretch in fillers { @is_filler(part, stretch) }
}

spec fn Search.has_inputs_of(self, before: Search) -> Bool {
  identical(@grammar, before.grammar)
    and identical(@bounds, before.bounds)
    and identical(@priorities, before.priorities)
    and @max_length == before.max_length
}

spec fn Search.adds_stretch(self, before: Search, part: PartId, stretch: Stretch) -> Bool {
  @has_inputs_of(before)
    and @total == before.total
    and identical(@forest, before.forest)
    and @taken == before.taken
    and Int(part) < before.stretches.size
    and @stretches.items
      == before.stretches.items.with_item_at(Int(part), before.stretches[part] + [stretch])
}

spec fn Search.adds_phrases(self, before: Search) -> Bool {
  @has_inputs_of(before)
    and @total == before.total
    and identical(@stretches, before.stretches)
    and identical(@seen, before.seen)
    and @forest.extends(before.forest)
}

proof fn new_phrases_keep_stretches(before: Search, after: Search, published: Int) {
  require after.adds_phrases(before),
    before.has_ordered_stretches(),
    before.has_published(published),
    published <= before.phrase_count()
  claim after.has_ordered_stretches() and after.has_published(published)
}

proof fn new_stretch_is_in_order(before: Search, after: Search, part: PartId, stretch: Stretch) {
  require after.adds_stretch(before, part, stretch),
    before.has_ordered_stretches(),
    before.has_published(stretch.first),
    before.can_publish(part, stretch)
  claim after.has_ordered_stretches() and after.has_published(stretch.end())
}

proof fn batch_is_built(
  before: Search,
  after: Search,
  earlier: Stretch?,
  batch: Batch,
  phrases: Stretch,
) {
  require before.is_between_batches(earlier), before.is_due(batch), batch.total == before.total
  require before.batches.size > 0, batch == before.batches.items()[0]
  require after.adds_phrases(before),
    after.taken == before.taken + [batch],
    after.forest.has_newest(before.forest, phrases)
  require after.forest.members(phrases) == before.product_for(batch), phrases.length == batch.length
  claim after.has_valid_phrases()
    and after.has_ordered_stretches()
    and after.has_built_taken_batches()
  claim after.has_no_phrase_twice()
  claim after.has_checked(phrases.first) and after.has_published((earlier else phrases).first)
  claim after.is_of_this_total(batch.head, phrases)
    and after.is_of_this_total(batch.head, earlier else phrases)

  new_phrases_keep_stretches(before, after, (earlier else phrases).first)
  prove after.forest.derivations == before.forest.derivations + before.product_for(batch)
  product_is_valid(before, batch)
  product_is_added(before, after, batch)
  product_is_new(before, batch)
  new_phrases_keep_checks(before, after)
}

spec fn Search.has_finished_below(self, total: Int) -> Bool {
  @is_between_batches(none)
    and total <= @max_length + 1
    and every batch in @batches.items() { total <= batch.total }
}

// By induction: a derivation's two halves have no greater totals, so they were built and published.
proof fn was_built(state: Search, total: Int, part: PartId, derivation: Derivation) {
  require state.has_finished_below(total),
    derives(state.grammar, part, derivation),
    state.total_of(derivation) < total
  claim state.forest.derivations.has(derivation)

  if derivation is :join(join) {
    production = state.grammar.productions[join.production]

    // The right half's context needs no more room than the left half takes, and the reverse.
    is_no_shorter(state.grammar, state.bounds, state.max_length, production.right, join.right)
    is_no_shorter(state.grammar, state.bounds, state.max_length, production.left, join.left)
    was_built(state, total, production.left, join.left)
    was_built(state, total, production.right, join.right)
    if state.forest.derivations.find_where(each => each == join.left) is some(left)
        and state.forest.derivations.find_where(each => each == join.right) is some(right) {
      pair_was_joined(state, total, join.production, left, right)
    }
  }
}

proof fn all_clear(state: Search, total: Int) {
  require state.has_finished_below(total)
  claim derives_once_below(state.grammar, total)

  start = state.grammar.start
  prove every derivation: Derivation {
    if derives(state.grammar, start, derivation) and spelling(derivation).size < total {
      state.forest.derivations.has(derivation)
    }
  } by {
    is_no_shorter(state.grammar, state.bounds, state.max_length, start, derivation)
    was_built(state, total, start, derivation)
  }

  unfold derives_once_below(state.grammar, total)
}
