// Builds the phrases of every part, and watches for a part that reaches one string in two ways.
//
// A phrase's *total* is its own length plus that of its part's shortest context, which is the
// length of the shortest complete input that it's in. Phrases are built in order of their totals,
// and not of their own lengths, since a short clash deep in the grammar may need a longer input
// than a long clash near the start. A phrase's total is never less than those of the two that it
// joins, so:
// - when the first phrase of some total is built, every shorter input has at most one parse, and
// - the first clash, in its shortest context, is a shortest ambiguous input.
//
// Within a total, small batches go before large ones, so that a batch that uses up the budget can't
// hide a clash that's cheap to reach.
import ./binary { BinaryGrammar, PartId, ProductionId, Use }
import ./bounds { Bounds, inside, is_no_shorter, measure, outside }
import ./budget { Budget, OutOfBudget }
import ./example { Example, first_fork }
import ./forest { Forest, Phrase, Stretch, product_has_pair, product_of }
import ./outcome { Outcome }
import ./priority { Priorities, prioritize }
import ./proofs/derivation {
  Derivation, derives, derives_once_below, joined, leaf_derivation, part_of, spelling,
}
import ./proofs/layout { layout_reads_back }
import ./proofs/parting { is_well_made, parses_stay_in_step }
import ./proofs/reading_back { clash_is_ambiguity, has_derived_trees, is_faithful, parse_of }
import ./spec/meaning { fits_budget }

part proofs/search, proofs/batches, proofs/seen

// Phrases that are planned, and will be built together. They join a stretch of a production's left
// part to one of its right part. `left` and `right` are positions in those parts' stretches.
type Batch {
  total: Size,
  magnitude: u8,
  length: Size,
  head: PartId,
  priority: Size,
  production: ProductionId,
  left: Size,
  right: Size,
}

// Two phrases of one part that have the same tokens.
type Clash { part: PartId, first: Stretch, second: Stretch }

type Search {
  grammar: BinaryGrammar,
  bounds: Bounds,
  priorities: Priorities,
  max_length: Size,
  budget: Budget,
  forest: Forest,
  // The phrases that each part has so far, shortest first.
  stretches: SideTable<PartId, List<Stretch>>,
  batches: Heap<Batch> = Heap(),
  // The total that's being built. All smaller ones are finished.
  total: Size = 0,
  // The phrases of this total, by part and fingerprint. One of an earlier total can't clash with
  // them, since it's shorter or of another part.
  seen: Map<(PartId, u64), Phrase> = Map(),
  // The batches that have left the queue.
  taken: ProofOnly<List<Batch>> = proof_only([]),
}
  claim @total <= @max_length and every batch in @batches.items() { batch.total <= @max_length }
  claim derives_once_below(@grammar, @total)
  claim @bounds.describe(@grammar, @max_length) and @stretches.size == @grammar.parts.size
  claim @priorities.size == @grammar.parts.size

// The strings and batches that have been made, plus the steps that are left. This doesn't grow,
// even in a call that runs out, so each of them is paid for before it's made.
spec fn Search.allowance(self) -> Int {
  @phrase_count() + @taken.size + @batches.size + @budget.steps_left
}

// The forest has to be empty. It's a parameter so that a test can make fingerprints collide.
pub fn search(
  take grammar: BinaryGrammar,
  max_length: Size,
  edit budget: Budget,
  take forest: Forest = Forest.new(),
) -> Outcome {
  proved require is_faithful(grammar), forest.derivations.size == 0
  claim if result is :ambiguous(example) {
    example.tokens.size <= max_length
      and derives_once_below(grammar, example.tokens.size)
      and is_well_made(grammar.source, example)
      and has_derived_trees(grammar, example)
      and fits_budget(example, (old budget).steps_left)
  }

  claim if result is :none_up_to(length) {
    length == max_length and derives_once_below(grammar, length + 1)
  }

  claim if result is :out_of_budget(some(length)) {
    length < max_length and derives_once_below(grammar, length + 1)
  }

  claim budget.steps_left <= (old budget).steps_left

  var state = Search.new(grammar, max_length, budget.steps_left, forest)
  outcome = state.run() catch OutOfBudget(_) { :out_of_budget(Size.of(state.total - 1)) }
  budget = state.budget
  outcome
}

fn Search.new(
  take grammar: BinaryGrammar,
  max_length: Size,
  steps: Size,
  take forest: Forest,
) -> Search {
  claim result.budget.steps_left == steps

  bounds = measure(grammar, max_length)
  Search {
    priorities: prioritize(grammar, bounds),
    bounds,
    stretches: SideTable.filled(grammar.parts, []),
    grammar,
    max_length,
    budget: Budget.new(steps),
    forest,
  }
}

fn Search.run(edit self) -> Outcome fails OutOfBudget {
  proved require is_faithful(@grammar), @is_new()
  claim if succeeds { result is not :out_of_budget(_) }
  claim @budget.steps_left <= (old @budget).steps_left
  claim if succeeds and result is :ambiguous(example) {
    example.tokens.size == @total
      and is_well_made(@grammar.source, example)
      and has_derived_trees(@grammar, example)
      and fits_budget(example, old @budget.steps_left)
  }

  claim if succeeds and result is :none_up_to(length) {
    length == @max_length and derives_once_below(@grammar, length + 1)
  }

  @publish_leaves()
  clash = @first_clash() else return :none_up_to(@max_length)
  :ambiguous(@example_of(clash))
}

fn Search.publish_leaves(edit self) fails OutOfBudget {
  proved require @is_new()
  claim if succeeds { @is_between_batches(none) }
  claim @allowance() <= (old self).allowance() + @grammar.parts.size
  claim @budget.steps_left <= (old @budget).steps_left

  for position in 0..@grammar.parts.size {
    invariant @allowance() <= (old self).allowance() + position
    invariant @has_leaves_below(position) and @has_only_leaves_below(position)
    invariant @is_in_order() and @has_published(@phrase_count())

    part = PartId(position)
    if not @grammar.parts[part].is_leaf() { continue }
    spec before = self
    stretch = @forest.add_leaf(@grammar, part)
    proof new_phrases_keep_stretches(before, self, stretch.first)
    @publish(part, stretch)
  }
}

fn Search.first_clash(edit self) -> Clash? fails OutOfBudget {
  proved require @is_between_batches(none)
  claim if succeeds and result is some(clash) { @is_clash(clash) }
  claim if succeeds and result is none { derives_once_below(@grammar, @max_length + 1) }
  claim @allowance() <= (old self).allowance()
  claim @budget.steps_left <= (old @budget).steps_left

  // The phrases of the batches that share a stretch with the next one.
  var earlier: Stretch? = none
  while @batches.peek() is some(next) {
    invariant @is_between_batches(earlier)
    invariant @allowance() <= (old self).allowance()
    decreases @budget.steps_left

    if next.total > @total { @move_on_to(next.total) }
    spec ready = self
    batch = @take_batch()
    phrases = @build(batch)
    proof batch_is_built(ready, self, earlier, batch, phrases)
    if @find_clash(batch.head, phrases) is some(clash) { return clash }

    stretch = if earlier is some(start) { start.followed_by(phrases) } else { phrases }
    prove @is_stretch_of(batch.head, stretch)
    if @batches.peek() is some(later) and later.shares_stretch_with(batch) {
      earlier = stretch
    } else {
      earlier = none
      spec before = self
      @publish(batch.head, stretch)
      proof new_stretch_keeps_products(before, self, batch.head, stretch)
    }
  }

  proof all_clear(self, @max_length + 1)
  none
}

fn Search.move_on_to(edit self, total: Size) {
  proved require @is_between_batches(none),
    @batches.size > 0,
    @total < total,
    total == @batches.items()[0].total
  claim @is_between_batches(none) and @total == total

  proof first_batch_is_soonest(@batches.items())
  proof all_clear(self, total)
  @total = total
  @seen = Map()
}

fn Search.take_batch(edit self) -> Batch {
  proved require @is_in_order(), @batches.size > 0
  claim result == (old @batches).items()[0] and @taken == old @taken + [result]
  claim @is_in_order() and @is_due(result) and @batches.size == old @batches.size - 1

  batch = @batches.pop(is_sooner) else never
  @taken = proof_only(@taken + [batch])
  batch
}

fn Search.build(edit self, batch: Batch) -> Stretch fails OutOfBudget {
  proved require @is_in_order(), @is_due(batch), batch.total == @total
  claim if succeeds {
    @forest.extends(old @forest) and @forest.has_newest(old @forest, result)
  }

  claim if succeeds {
    @forest.members(result) == (old self).product_for(batch) and result.length == batch.length
  }

  claim @allowance() == (old self).allowance()
  claim if succeeds { @budget.steps_left < old @budget.steps_left }

  production = @grammar.productions[batch.production]
  left = @stretches[production.left][batch.left]
  right = @stretches[production.right][batch.right]
  @budget.spend_product(left.count, right.count)
  @forest.add_product(batch.production, left, right)
}

// Adds a stretch to its part, and schedules a batch for it with each stretch that it can be joined
// to. Each pair of stretches gets one batch, from whichever is published later.
fn Search.publish(edit self, part: PartId, stretch: Stretch) fails OutOfBudget {
  proved require @is_in_order(), @has_published(stretch.first), @can_publish(part, stretch)
  claim @adds_stretch(old self, part, stretch) and @allowance() <= (old self).allowance()
  claim @budget.steps_left <= (old @budget).steps_left
  claim if succeeds { @is_in_order() and @has_published(stretch.end()) }

  spec before = self
  @stretches[part].push(stretch)
  proof new_stretch_is_in_order(before, self, part, stretch)
  for at in 0..@bounds.uses[part].size {
    invariant every batch: Batch {
      @batches.items().count_of(batch)
        == before.batches.items().count_of(batch)
          + if @use_that_schedules(batch, part) is some(own) {
            @bounds.uses[part][..at].count_of(own)
          } else {
            0
          }
    }

    @schedule(part, @bounds.uses[part][at])
  }

  proof new_stretch_has_its_batches(before, self, part, stretch)
}

// Schedules the batches that have the part's newest stretch at one of its uses.
fn Search.schedule(edit self, part: PartId, use: Use) fails OutOfBudget {
  proved require @has_ordered_stretches(),
    @has_ordered_batches(),
    @grammar.has_part(part),
    @bounds.uses[part].has(use)
  proved require @stretches[part].last() is some(newest)
    and @total <= outside(@bounds.contexts, part) + newest.length
  claim @has_ordered_batches()
  claim @budget.steps_left <= (old @budget).steps_left

  // Looking at a use costs a step, even if it gives no batch.
  claim @allowance() <= (old self).allowance() - one_if(succeeds)
  claim if succeeds {
    every batch: Batch {
      @batches.items().count_of(batch)
        == (old @batches).items().count_of(batch) + one_if(@use_that_schedules(batch, part) == use)
    }
  }

  @budget.spend(1)
  stretch = @stretches[part].size - 1
  head = @grammar.productions[use.production].head
  priority = @priorities[head]
  around = @bounds.context_of(head).length
  beside = @grammar.sibling(use)
  for other, sibling in @stretches[beside] {
    invariant @allowance() < (old self).allowance()
    invariant @has_ordered_batches()
    invariant every batch: Batch {
      @batches.items().count_of(batch)
        == (old @batches).items().count_of(batch)
          + one_if(@use_that_schedules(batch, part) == use and batch.stretch_opposite(use) < other)
    }

    length = @stretches[part][stretch].length + sibling.length
    if around + length > @max_length { break }

    // A second batch would look like a clash, so for A → B B, only one side pairs a stretch with
    // itself.
    if use.side == :left and beside == part and other == stretch { break }
    @budget.spend(1)
    (left, right) = if use.side == :left { (stretch, other) } else { (other, stretch) }
    batch = Batch {
      total: around + length,
      magnitude: magnitude_of(@stretches[part][stretch], sibling),
      length,
      head,
      priority,
      production: use.production,
      left,
      right,
    }

    @batches.push(batch, is_sooner)
  }
}

// Only the order of totals affects whether the answer is right. No batch is smaller than those that
// made its stretches, so lengths and priorities put all the batches that can share a stretch in a
// row, however the rules are ordered. The rest settles ties.
fn is_sooner(a: Batch, b: Batch) -> Bool { a.rank() < b.rank() }

fn Batch.rank(self) -> (Size, u8, Size, Int, ProductionId, Size, Size) {
  (@total, @magnitude, @length, -@priority, @production, @left, @right)
}

// Sharing a stretch saves later batches, since each pair of stretches needs one.
fn Batch.shares_stretch_with(self, other: Batch) -> Bool {
  @total == other.total and @magnitude == other.magnitude and @head == other.head
}

// The number of binary digits in how many phrases two stretches make. Ranking by the exact number
// would give most batches a stretch of their own. A product that saturates is beyond any budget.
fn magnitude_of(one: Stretch, other: Stretch) -> u8 {
  u8(one.count.saturating_mul(other.count).bit_width())
}

// Records new phrases, and stops at the first whose tokens the part already has.
fn Search.find_clash(edit self, part: PartId, phrases: Stretch) -> Clash? fails OutOfBudget {
  proved require @has_valid_phrases(), @has_checked(phrases.first), @is_of_this_total(part, phrases)
  proved require not @grammar.parts[part].is_leaf(), @has_no_phrase_twice()
  claim if succeeds and result is some(clash) { @is_clash(clash) }
  claim if succeeds and result is none { @has_checked(phrases.end()) }
  claim @budget.steps_left <= (old @budget).steps_left

  for phrase in phrases.first..phrases.first + phrases.count {
    if @record(part, phrase) is some(known) {
      return Clash { part, first: phrases.only(known), second: phrases.only(phrase) }
    }
  }

  none
}

// Adds a phrase to `seen`, unless the part has one with the same tokens, which it then returns.
fn Search.record(edit self, part: PartId, phrase: Phrase) -> Phrase? fails OutOfBudget {
  proved require @has_valid_phrases(), @has_checked(phrase), phrase < @phrase_count()
  proved require @forest.derivations[phrase] is :join(_)
  proved require @part_of(@forest.derivations[phrase]) == part,
    @total_of(@forest.derivations[phrase]) == @total
  claim if succeeds and result is none { @has_checked(phrase + 1) }
  claim @budget.steps_left <= (old @budget).steps_left
  claim if succeeds and result is some(known) { known < phrase and @are_rivals(known, phrase) }

  spec before = self
  var fingerprint = @forest.fingerprints[phrase]
  loop {
    invariant identical(@seen, before.seen) and before.has_no_rival_before(phrase, fingerprint)
    decreases @budget.steps_left

    known = @seen.get_or_insert((part, fingerprint), phrase)
    if known == phrase {
      proof recorded_phrase_is_checked(before, self, phrase, fingerprint)
      return none
    }

    if @forest.spell(known, edit @budget) == @forest.spell(phrase, edit @budget) { return known }

    // Another string has this fingerprint, so try the next.
    fingerprint +%= 1
  }
}

fn Search.example_of(edit self, clash: Clash) -> Example fails OutOfBudget {
  proved require is_faithful(@grammar), @is_clash(clash)
  claim @budget.steps_left <= (old @budget).steps_left
  claim if succeeds {
    result.tokens.size == @total
      and is_well_made(@grammar.source, result)
      and has_derived_trees(@grammar, result)
      and fits_budget(result, old @budget.steps_left)
  }

  complete = @complete(clash)
  spec one = @forest.derivations[complete.first.first]
  spec other = @forest.derivations[complete.second.first]
  proof clash_is_ambiguity(@grammar, one, other)

  first = @forest.tree(@grammar, complete.first.first, edit @budget)
  second = @forest.tree(@grammar, complete.second.first, edit @budget)
  proof layout_reads_back(first, parse_of(@grammar, one))
  proof layout_reads_back(second, parse_of(@grammar, other))
  proof parses_stay_in_step(@grammar.source, parse_of(@grammar, one), parse_of(@grammar, other))

  Example {
    tokens: first.tokens(),
    fork: first_fork(first, second) else panic("no phrase is built twice"),
    first,
    second,
  }
}

// Extends both phrases of a clash to a complete input, by their part's shortest context.
fn Search.complete(edit self, clash: Clash) -> Clash fails OutOfBudget {
  proved require @is_clash(clash)
  claim @budget.steps_left <= (old @budget).steps_left
  claim if succeeds {
    @is_clash(result) and result.part == @grammar.start and result.first.length == @total
  }

  fillers = @add_shortest_phrases()
  var widened = clash
  while @bounds.context_of(widened.part).use is some(use) {
    invariant @is_clash(widened) and @are_fillers(fillers)
    decreases @budget.steps_left

    @budget.spend(1)
    widened = @widen(widened, use, fillers[@grammar.sibling(use)])
  }

  widened
}

fn Search.widen(edit self, clash: Clash, use: Use, filler: Stretch) -> Clash {
  proved require @is_clash(clash),
    @bounds.contexts[clash.part] is some(context) and context.use == use
  proved require @is_filler(@grammar.sibling(use), filler)
  claim @forest.extends(old @forest) and @is_clash(result)

  Clash {
    part: @grammar.productions[use.production].head,
    first: @forest.add_beside(use, clash.first, filler),
    second: @forest.add_beside(use, clash.second, filler),
  }
}

fn Search.add_shortest_phrases(edit self) -> Map<PartId, Stretch> {
  claim @forest.extends(old @forest) and @are_fillers(result)
  claim every shortest in @bounds.shortest { result.has(shortest.part) }

  var phrases = Map<PartId, Stretch>()
  for at, shortest in @bounds.shortest {
    invariant @forest.extends(old @forest) and @are_fillers(phrases)
    invariant every done in 0..at { phrases.has(@bounds.shortest[done].part) }

    phrases[shortest.part] = if shortest.production is some(id) {
      production = @grammar.productions[id]
      @forest.add_product(id, phrases[production.left], phrases[production.right])
    } else {
      @forest.add_leaf(@grammar, shortest.part)
    }
  }

  phrases
}
