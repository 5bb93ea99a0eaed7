// What a search can end with.
import ./example { Example }

// The trees that *count* are all of them for `find`, and those that stand for the other searches.
pub type Outcome =
  // Both of the example's trees count, and no shorter input has two that do.
  | ambiguous(Example)
  // No input of up to this many tokens has two trees that count. It's the maximum length.
  | none_up_to(Size)
  // The same, for the longest length that was finished, which is less than that maximum. It's none
  // if not even the empty input was finished.
  | out_of_budget(Size?)

pub Outcome is Shown {
  fn text(self) -> Text {
    match self {
      :ambiguous(example) => "{example}"
      :none_up_to(length) => all_clear(length)
      :out_of_budget(some(length)) => "{all_clear(length)} The budget ran out after that."
      :out_of_budget(none) => "The budget ran out before any length was finished."
    }
  }
}

fn all_clear(length: Size) -> Text {
  "No input of up to {length.with_noun("token", "tokens")} has two parse trees."
}
