// What a search can end with.
import ./example { Example }

pub type Outcome =
  // No shorter input has two parse trees.
  | ambiguous(Example)
  // No input of up to this many tokens has two parse trees. It's the maximum that was asked for.
  | none_up_to(Size)
  // The same, for the longest length that was finished, which is less than that maximum. It's none
  // if not even the empty input was finished.
  | out_of_budget(Size?)
