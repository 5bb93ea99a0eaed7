// Why `seen` notices every string that a part reaches twice, however the fingerprints collide.
part of search

// Two phrases of one part that have the same tokens.
spec fn Search.are_rivals(self, one: Int, other: Int) -> Bool {
  derivations = @forest.derivations
  0 <= one < derivations.size
    and 0 <= other < derivations.size
    and @part_of(derivations[one]) == @part_of(derivations[other])
    and spelling(derivations[one]) == spelling(derivations[other])
}

// There's no clash among the first `count` phrases, and `seen` has those of this total.
spec fn Search.has_checked(self, count: Int) -> Bool {
  derivations = @forest.derivations
  count <= derivations.size
    and (every j in 0..count {
      every i in 0..j { not @are_rivals(i, j) }
    })
    and (every key, phrase in @seen { phrase < count and @part_of(derivations[phrase]) == key.0 })
    and every phrase in 0..count {
      if derivations[phrase] is :join(_) and @total_of(derivations[phrase]) == @total {
        any slot: u64 { @is_seen_at(phrase, slot) }
      }
    }
}

// A probe from the fingerprint meets the slot `one` before the slot `other`.
spec fn is_probed_before(fingerprint: u64, one: u64, other: u64) -> Bool {
  one -% fingerprint < other -% fingerprint
}

// The phrase is in this slot, and a probe meets no gap on the way there.
spec fn Search.is_seen_at(self, phrase: Int, slot: u64) -> Bool {
  if not 0 <= phrase < @phrase_count() { return false }
  part = @part_of(@forest.derivations[phrase])
  @seen.get((part, slot)) is some(known) and known == phrase and every other: u64 {
    if is_probed_before(@forest.fingerprints[phrase], other, slot) { @seen.has((part, other)) }
  }
}

spec fn Search.has_no_rival_before(self, phrase: Int, slot: u64) -> Bool {
  if not 0 <= phrase < @phrase_count() { return false }
  part = @part_of(@forest.derivations[phrase])
  every other: u64 {
    if is_probed_before(@forest.fingerprints[phrase], other, slot) {
      @seen.get((part, other)) is some(known) and not @are_rivals(known, phrase)
    }
  }
}

proof fn new_phrases_keep_checks(before: Search, after: Search) {
  require after.adds_phrases(before), before.has_checked(before.phrase_count())
  claim after.has_checked(before.phrase_count())
}

// A rival would have the same fingerprint, so the probe would have met it before a gap.
proof fn recorded_phrase_is_checked(before: Search, after: Search, phrase: Phrase, gap: u64) {
  require before.has_valid_phrases(),
    before.has_checked(phrase),
    before.has_no_rival_before(phrase, gap)

  spec part = before.part_of(before.forest.derivations[phrase])

  require before.total_of(before.forest.derivations[phrase]) == before.total,
    not before.seen.has((part, gap))
  require before.forest.derivations[phrase] is :join(_)
  require after.has_inputs_of(before),
    after.total == before.total,
    identical(after.forest, before.forest)
  require every key: (PartId, u64) {
    after.seen.get(key) == if key == (part, gap) { phrase } else { before.seen.get(key) }
  }

  claim after.has_checked(phrase + 1)

  prove every rival in 0..phrase {
    every slot: u64 {
      if before.is_seen_at(rival, slot) {
        after.is_seen_at(rival, slot) and not before.are_rivals(rival, phrase)
      }
    }
  }

  prove after.is_seen_at(phrase, gap)
}
