// Builds the phrases of every part, and watches for a part that reaches one string in two ways.
//
// A phrase's *total* is its own length plus that of its part's shortest context, which is the
// length of the shortest complete input that it's in. Phrases are built in order of their totals,
// and not of their own lengths, since a short clash deep in the grammar may need a longer input
// than a long clash near the start. A phrase's total is never less than those of the two that it
// joins, so:
// - when the first phrase of some total is built, every shorter input has at most one parse, and
// - the first clash, in its shortest context, is a shortest ambiguous input.
import ./binary { BinaryGrammar, PartId, ProductionId, Side }
import ./bounds { Bounds, Context, measure }
import ./budget { Budget, OutOfBudget }
import ./example { Example, first_fork }
import ./forest { Forest, Phrase, Phrases }
import ./outcome { Outcome }

// Asks for a run of a production's left part to be joined to a run of its right part. `left` and
// `right` are positions in those parts' lists of runs.
type Job {
  total: Size,
  length: Size,
  head: PartId,
  production: ProductionId,
  left: Size,
  right: Size,
}

// Two phrases of one part that have the same tokens.
type Clash { part: PartId, first: Phrases, second: Phrases }

type Search {
  grammar: BinaryGrammar,
  bounds: Bounds,
  max_length: Size,
  budget: Budget,
  forest: Forest,
  // The phrases that each part has so far, shortest first.
  runs: SideTable<PartId, List<Phrases>>,
  jobs: Heap<Job> = Heap(),
  // The total that's being built. All smaller ones are finished.
  total: Size = 0,
  // The phrases of this total, by part and fingerprint. One of an earlier total can't clash with
  // them, since it's shorter or of another part.
  seen: Map<(PartId, u64), Phrase> = Map(),
}
  claim @total <= @max_length and every job in @jobs.items() { job.total <= @max_length }

// The forest has to be empty. It's a parameter so that a test can make fingerprints collide.
pub fn search(
  take grammar: BinaryGrammar,
  max_length: Size,
  steps: Size,
  take forest: Forest = Forest.new(),
) -> Outcome {
  var state = Search.new(grammar, max_length, steps, forest)
  state.run() catch OutOfBudget(_) { :out_of_budget(Size.of(state.total - 1)) }
}

fn Search.new(
  take grammar: BinaryGrammar,
  max_length: Size,
  steps: Size,
  take forest: Forest,
) -> Search {
  Search {
    bounds: measure(grammar, max_length),
    runs: SideTable.filled(grammar.parts, []),
    grammar,
    max_length,
    budget: Budget.new(steps),
    forest,
  }
}

fn Search.run(edit self) -> Outcome fails OutOfBudget {
  for position in 0..@grammar.parts.size {
    part = PartId(position)
    if @grammar.parts[part].is_leaf() { @publish(part, @forest.add_leaf(@grammar, part)) }
  }

  // Jobs in a row that make phrases of one part and length share a run, which saves later jobs.
  var earlier: Phrases? = none
  while @jobs.pop(is_sooner) is some(job) {
    decreases @budget.steps_left

    if job.total > @total {
      @total = job.total
      @seen = Map()
    }

    phrases = @build(job)
    if @find_clash(job.head, phrases) is some(clash) { return :ambiguous(@example_of(clash)) }

    run = if earlier is some(start) { start.followed_by(phrases) } else { phrases }
    if @jobs.peek() is some(next) and next.total == job.total and next.head == job.head {
      earlier = run
    } else {
      earlier = none
      @publish(job.head, run)
    }
  }

  :none_up_to(@max_length)
}

fn Search.build(edit self, job: Job) -> Phrases fails OutOfBudget {
  production = @grammar.productions[job.production]
  left = @runs[production.left][job.left]
  right = @runs[production.right][job.right]
  @budget.spend_product(left.count, right.count)
  @forest.add_product(job.production, left, right)
}

// Adds a run to its part, and schedules a job for it with each run that it can be joined to. Each
// pair of runs gets one job, from whichever is published later. A second job would look like a
// clash, so for A → B B, only the right side pairs a run with itself.
fn Search.publish(edit self, part: PartId, run: Phrases) fails OutOfBudget {
  @schedule(part, @runs[part].size, run.length, :left)
  @runs[part].push(run)
  @schedule(part, @runs[part].size - 1, run.length, :right)
}

fn Search.schedule(edit self, part: PartId, run: Size, run_length: Size, side: Side)
    fails OutOfBudget {
  for use in @bounds.uses[part] {
    if use.side != side { continue }
    @budget.spend(1)
    head = @grammar.productions[use.production].head
    around = @bounds.context_of(head).length
    for other, sibling in @runs[@grammar.sibling(use)] {
      length = run_length + sibling.length
      if around + length > @max_length { break }
      @budget.spend(1)
      (left, right) = if side == :left { (run, other) } else { (other, run) }
      job = Job { total: around + length, length, head, production: use.production, left, right }
      @jobs.push(job, is_sooner)
    }
  }
}

// Only the order of totals affects whether the answer is right. Later parts go first because rules
// tend to use the ones below them, and then fewer runs are split. The rest settles ties.
fn is_sooner(a: Job, b: Job) -> Bool { a.rank() < b.rank() }

fn Job.rank(self) -> (Size, Size, Int, ProductionId, Size, Size) {
  (@total, @length, -Int(@head), @production, @left, @right)
}

// Records new phrases, and stops at the first whose tokens the part already has.
fn Search.find_clash(edit self, part: PartId, phrases: Phrases) -> Clash? fails OutOfBudget {
  for phrase in phrases.first..phrases.first + phrases.count {
    var fingerprint = @forest.fingerprints[phrase]
    loop {
      decreases @budget.steps_left

      known = @seen.get_or_insert((part, fingerprint), phrase)
      if known == phrase { break }
      if @forest.spell(known, edit @budget) == @forest.spell(phrase, edit @budget) {
        return Clash { part, first: phrases.only(known), second: phrases.only(phrase) }
      }

      // Another string has this fingerprint, so try the next.
      fingerprint +%= 1
    }
  }

  none
}

// Extends both phrases of a clash to a complete input, by their part's shortest context.
fn Search.example_of(edit self, clash: Clash) -> Example fails OutOfBudget {
  fillers = @add_shortest_phrases()
  var part = clash.part, first = clash.first, second = clash.second
  while @bounds.context_of(part).use is some(use) {
    decreases @budget.steps_left

    @budget.spend(1)
    filler = fillers[@grammar.sibling(use)]
    first = @forest.add_beside(use, first, filler)
    second = @forest.add_beside(use, second, filler)
    part = @grammar.productions[use.production].head
  }

  first_tree = @forest.tree(@grammar, first.first, edit @budget)
  second_tree = @forest.tree(@grammar, second.first, edit @budget)
  Example {
    tokens: first_tree.tokens(),
    fork: first_fork(first_tree, second_tree) else panic("no phrase is built twice"),
    first: first_tree,
    second: second_tree,
  }
}

fn Search.add_shortest_phrases(edit self) -> Map<PartId, Phrases> {
  var phrases = Map<PartId, Phrases>()
  for shortest in @bounds.shortest {
    phrases[shortest.part] = if shortest.production is some(id) {
      production = @grammar.productions[id]
      @forest.add_product(id, phrases[production.left], phrases[production.right])
    } else {
      @forest.add_leaf(@grammar, shortest.part)
    }
  }

  phrases
}
