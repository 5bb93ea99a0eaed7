// What a search promises of its outcome. All three searches promise `is_valid_outcome`, and differ
// only in which trees they count. These definitions are only for claims, and are never compiled.
import ../declarations { Declarations }
import ../example { Example }
import ../grammar { Grammar }
import ../outcome { Outcome }
import ./meaning {
  fits_budget, has_bare_tokens, has_fork, has_no_earlier_fork, is_clear_below, is_in_preorder,
  shows_ambiguity, shows_fork,
}
import ./standing { has_standing_trees, is_settled_below }

// The outcome keeps to the caller's limits, and its example is real if it has one.
pub spec fn is_valid_outcome(
  grammar: Grammar,
  max_length: Size,
  budget: Size,
  outcome: Outcome,
) -> Bool {
  match outcome {
    :ambiguous(example) => is_real(grammar, example)
      and example.tokens.size <= max_length
      and fits_budget(example, budget)
    :none_up_to(length) => length == max_length
    :out_of_budget(some(length)) => length < max_length
    :out_of_budget(none) => true
  }
}

// Its trees are two parses of its tokens, and its fork is the first place where they part.
pub spec fn is_real(grammar: Grammar, example: Example) -> Bool {
  shows_ambiguity(grammar, example)
    and shows_fork(example)
    and has_no_earlier_fork(example)
    and every tree in [example.first, example.second] {
      is_in_preorder(tree) and has_fork(tree, example.fork) and has_bare_tokens(tree)
    }
}

// No input that the outcome clears has two trees.
pub spec fn counts_all_trees(grammar: Grammar, outcome: Outcome) -> Bool {
  is_clear_below(grammar, first_uncleared_length(outcome))
}

// No input that the outcome clears has two standing trees, and both trees of an example stand.
pub spec fn counts_standing_trees(
  grammar: Grammar,
  declarations: Declarations,
  outcome: Outcome,
) -> Bool {
  is_settled_below(grammar, declarations, first_uncleared_length(outcome))
    and if outcome is :ambiguous(example) { has_standing_trees(grammar, declarations, example) }
}

// An example is a shortest one, so it clears the lengths below its own.
pub spec fn first_uncleared_length(outcome: Outcome) -> Int {
  match outcome {
    :ambiguous(example) => example.tokens.size
    :none_up_to(length) | :out_of_budget(some(length)) => length + 1
    :out_of_budget(none) => 0
  }
}
