// Why each pair of stretches that fits within the maximum length is joined exactly once.
part of search

spec fn one_if(condition: Bool) -> Int {
  if condition { 1 } else { 0 }
}

// The job joins two published stretches, and is within the maximum length.
spec fn Search.is_due(self, job: Job) -> Bool {
  production = @grammar.productions.get(Int(job.production)) else return false
  left = @stretches_of(production.left).get(job.left) else return false
  right = @stretches_of(production.right).get(job.right) else return false
  job.head == production.head
    and job.priority == @priorities[job.head]
    and job.magnitude == magnitude_of(left, right)
    and job.length == left.length + right.length
    and job.total == outside(@bounds.contexts, job.head) + job.length
    and job.total <= @max_length
}

spec fn Search.has_each_job_once(self) -> Bool {
  every job: Job {
    @taken.count_of(job) + @jobs.items().count_of(job) == one_if(@is_due(job))
  }
}

spec fn Search.has_ordered_jobs(self) -> Bool {
  is_heap(@jobs.items(), is_sooner) and every job in @jobs.items() { @total <= job.total }
}

// If the job is due and has the part's newest stretch, this is the use at which it's scheduled.
spec fn Search.use_that_schedules(self, job: Job, part: PartId) -> Use? {
  if not @is_due(job) { return none }
  production = @grammar.productions[job.production]
  newest = @stretches_of(part).size - 1
  if production.right == part and job.right == newest {
    return Use { production: job.production, side: :right }
  }

  if production.left == part and job.left == newest {
    return Use { production: job.production, side: :left }
  }

  none
}

spec fn Job.stretch_opposite(self, use: Use) -> Int {
  if use.side == :left { @right } else { @left }
}

spec fn Search.product_for(self, job: Job) -> [Derivation] {
  if not @is_due(job) { return [] }
  production = @grammar.productions[job.production]
  product_of(
    job.production,
    @forest.members(@stretches[production.left][job.left]),
    @forest.members(@stretches[production.right][job.right]),
  )
}

spec fn Search.has_built_taken_jobs(self) -> Bool {
  @has_leaves_below(@grammar.parts.size)
    and (every job in @taken {
      every derivation in @product_for(job) { @forest.derivations.has(derivation) }
    })
    and every derivation in @forest.derivations {
      if derivation is :join(_) {
        any job in @taken { @product_for(job).has(derivation) }
      }
    }
}

spec fn Search.has_no_phrase_twice(self) -> Bool { are_distinct(@forest.derivations) }

spec fn are_distinct(derivations: [Derivation]) -> Bool {
  every j in 0..derivations.size {
    every i in 0..j { derivations[i] != derivations[j] }
  }
}

spec fn Search.has_leaves_below(self, position: Int) -> Bool {
  every at, part in @grammar.parts {
    if at < position and part.is_leaf() {
      @forest.derivations.has(leaf_derivation(@grammar, PartId(at)))
    }
  }
}

proof fn first_job_is_soonest(jobs: [Job]) {
  require is_heap(jobs, is_sooner)
  claim every at in 0..jobs.size { jobs[0].total <= jobs[at].total }
}

proof fn new_stretch_has_its_jobs(before: Search, after: Search, part: PartId, stretch: Stretch) {
  require after.adds_stretch(before, part, stretch),
    before.has_each_job_once(),
    after.has_ordered_stretches()
  require every job: Job {
    after.jobs.items().count_of(job)
      == before.jobs.items().count_of(job)
        + if after.use_that_schedules(job, part) is some(own) {
          after.bounds.uses[part].count_of(own)
        } else {
          0
        }
  }

  claim after.has_each_job_once()

  prove every job: Job {
    if after.use_that_schedules(job, part) is some(own) {
      after.bounds.uses[part].count_of(own) == 1
    }
  }
}

proof fn new_stretch_keeps_products(before: Search, after: Search, part: PartId, stretch: Stretch) {
  require after.adds_stretch(before, part, stretch),
    before.has_each_job_once(),
    before.has_built_taken_jobs()
  claim after.has_built_taken_jobs()

  prove every job in before.taken {
    before.is_due(job) and after.product_for(job) == before.product_for(job)
  }
}

proof fn product_is_valid(state: Search, job: Job) {
  require state.has_valid_phrases(), state.has_ordered_stretches(), state.is_due(job)
  claim every derivation in state.product_for(job) {
    derives(state.grammar, job.head, derivation) and state.part_of(derivation) == job.head
  }

  claim inside(state.bounds.lengths, job.head) <= job.length
}

proof fn product_is_added(before: Search, after: Search, job: Job) {
  require after.adds_phrases(before), before.has_ordered_stretches(), before.has_built_taken_jobs()
  require after.taken == before.taken + [job],
    after.forest.derivations == before.forest.derivations + before.product_for(job)
  claim after.has_built_taken_jobs()

  prove every each in after.taken { after.product_for(each) == before.product_for(each) }
}

// The job for the stretches of two phrases was due, and is too soon to be in the queue still.
proof fn pair_was_joined(state: Search, total: Int, id: ProductionId, left: Int, right: Int) {
  spec derivations = state.forest.derivations

  require state.has_finished_below(total), state.grammar.has_production(id)
  require 0 <= left < derivations.size,
    state.part_of(derivations[left]) == state.grammar.productions[id].left
  require 0 <= right < derivations.size,
    state.part_of(derivations[right]) == state.grammar.productions[id].right
  require state.total_of(joined(id, derivations[left], derivations[right])) < total

  claim derivations.has(joined(id, derivations[left], derivations[right]))

  production = state.grammar.productions[id]
  if state.stretches[production.left].find_where(stretch => stretch.covers(left)) is some(i)
      and state.stretches[production.right].find_where(stretch => stretch.covers(right))
        is some(j) {
    lefts = state.stretches[production.left][i]
    rights = state.stretches[production.right][j]
    length = lefts.length + rights.length
    job = Job {
      total: outside(state.bounds.contexts, production.head) + length,
      magnitude: magnitude_of(lefts, rights),
      length,
      head: production.head,
      priority: state.priorities[production.head],
      production: id,
      left: i,
      right: j,
    }

    prove state.is_due(job) and state.taken.has(job)
    product_has_pair(
      id,
      state.forest.members(lefts),
      state.forest.members(rights),
      left - lefts.first,
      right - rights.first,
    )
  }
}

proof fn product_is_new(state: Search, job: Job) {
  require state.is_in_order(), state.has_built_taken_jobs(), state.has_no_phrase_twice()
  require state.is_due(job), not state.taken.has(job)
  claim are_distinct(state.forest.derivations + state.product_for(job))

  product = state.product_for(job)
  prove every other: Job {
    every i in 0..product.size {
      every j in 0..state.product_for(other).size {
        if product[i] == state.product_for(other)[j] { job == other and i == j }
      }
    }
  } by {
    has_one_origin(state, job, i, other, j)
  }

  prove every derivation in product { not state.forest.derivations.has(derivation) }
}

// Each half of a derivation is one phrase, which is in one stretch.
proof fn has_one_origin(state: Search, job: Job, i: Int, other: Job, j: Int) {
  require state.has_ordered_stretches(), state.has_no_phrase_twice()
  require 0 <= i < state.product_for(job).size, 0 <= j < state.product_for(other).size
  require state.product_for(job)[i] == state.product_for(other)[j]
  claim job == other and i == j

  production = state.grammar.productions[job.production]
  width = state.stretches[production.right][job.right].count
  other_width = state.stretches[production.right][other.right].count
  has_one_place(state, production.left, job.left, i / width, other.left, j / other_width)
  has_one_place(state, production.right, job.right, i % width, other.right, j % other_width)
}

proof fn has_one_place(state: Search, part: PartId, stretch: Int, i: Int, other: Int, j: Int) {
  require state.has_ordered_stretches(), state.has_no_phrase_twice()
  require state.stretches_of(part).get(stretch) is some(first)
    and state.stretches_of(part).get(other) is some(second)
    and state.forest.members(first).get(i) is some(derivation)
    and state.forest.members(second).get(j) == derivation
  claim stretch == other and i == j
}
