// Counts the work that a search may still do. Each loop whose length isn't bounded by the size of
// the grammar pays here first, which limits both time and memory.

// About as much memory as a step of the search uses.
const bytes_per_step = 32

pub data OutOfBudget {}

pub type Budget { pub readonly steps_left: Size }

pub fn Budget.new(steps: Size) -> Budget { Budget { steps_left: steps } }

pub fn Budget.spend(edit self, steps: Size) fails OutOfBudget {
  claim fails == (steps > old @steps_left)
  claim @steps_left == if succeeds { old @steps_left - steps } else { old @steps_left }

  if steps > @steps_left { fail OutOfBudget {} }
  @steps_left -= steps
}

// Spends `a * b` steps, which may be more than a number can hold.
pub fn Budget.spend_product(edit self, a: Size, b: Size) fails OutOfBudget {
  claim fails == (a * b > old @steps_left)
  claim @steps_left == if succeeds { old @steps_left - a * b } else { old @steps_left }

  steps = Size.of(a.checked_mul(b) else fail OutOfBudget {}) else fail OutOfBudget {}
  @spend(steps)
}

// Pays for a copy of a name or a token. A short one is covered by the step for its node.
pub fn Budget.spend_on_text(edit self, text: Str) fails OutOfBudget {
  claim @steps_left <= old @steps_left

  @spend(text.size / bytes_per_step)
}
