// Takes arguments that have no fault through the stages of a search, which share one budget.
import ./binary { BinaryGrammar }
import ./budget { Budget, OutOfBudget }
import ./check { is_genuine }
import ./declarations { Declarations, fit_grammar }
import ./grammar { Grammar }
import ./groups { Group, are_valid_groups, rest_of }
import ./likeness { alike_tokens }
import ./limits { Rulebook }
import ./outcome { Outcome }
import ./passing_over { all_clear_settles, pass_over }
import ./proofs/parting { is_well_made }
import ./proofs/reading_back { complete_is_faithful, has_derived_trees, is_faithful }
import ./proofs/translation { all_clear_carries_over }
import ./restriction { restrict }
import ./search { search }
import ./spec/meaning { fits_budget }
import ./spec/promises {
  counts_all_trees, counts_standing_trees, first_uncleared_length, is_valid_outcome,
}

pub fn search_all_trees(
  grammar: Grammar,
  take binary: BinaryGrammar,
  max_length: Size,
  steps: Size,
) -> Outcome {
  proved require binary.is_complete(), binary.source == grammar
  claim is_valid_outcome(grammar, max_length, steps, result) and counts_all_trees(grammar, result)

  spec searched = binary
  proof complete_is_faithful(searched)
  var budget = Budget.new(steps)
  outcome = search(binary, max_length, edit budget)
  proof all_clear_carries_over(searched, first_uncleared_length(outcome))

  confirm(grammar, outcome)
  outcome
}

pub fn search_standing_trees(
  grammar: Grammar,
  take binary: BinaryGrammar,
  declarations: Declarations,
  groups: [Group],
  max_length: Size,
  steps: Size,
) -> Outcome {
  proved require binary.is_complete(), binary.source == grammar
  proved require fit_grammar(grammar, declarations), are_valid_groups(grammar, groups)
  claim is_valid_outcome(grammar, max_length, steps, result)
  claim counts_standing_trees(grammar, declarations, result)

  var budget = Budget.new(steps)
  rulebook = Rulebook.new(grammar, declarations)
  (alike, restricted) = (
    alike_tokens(grammar, binary, rulebook, groups, max_length, edit budget),
    restrict(binary, rulebook, max_length, edit budget),
  ) catch OutOfBudget(_) {
    return :out_of_budget(none)
  }

  outcome = if groups.is_empty() {
    // Passing nothing over would still copy the grammar, which can be as large as the budget.
    proof all_clear_settles(restricted, restricted, declarations, alike, max_length)
    search(restricted, max_length, edit budget)
  } else {
    reduced = pass_over(restricted, alike)
    proof all_clear_settles(reduced, restricted, declarations, alike, max_length)
    found = search(reduced, max_length, edit budget)
    retry_with_firsts(found, restricted, groups, edit budget) else found
  }

  confirm(grammar, outcome)
  outcome
}

// A grouped token that had to be searched may be in an example, though one as short can do without
// it. Returns such an example, if one is needed and the rest of the budget finds it.
fn retry_with_firsts(
  outcome: Outcome,
  restricted: BinaryGrammar,
  groups: [Group],
  edit budget: Budget,
) -> Outcome? {
  proved require is_faithful(restricted)
  claim if result is some(retried) {
    outcome is :ambiguous(first)
      and retried is :ambiguous(second)
      and second.tokens.size <= first.tokens.size
      and is_well_made(restricted.source, second)
      and has_derived_trees(restricted, second)
      and fits_budget(second, (old budget).steps_left)
  }

  :ambiguous(example) = outcome else return none
  rest = rest_of(groups)
  if not example.tokens.any(token => rest.has(token)) { return none }

  retried = search(pass_over(restricted, rest), example.tokens.size, edit budget)
  if retried is :ambiguous(_) { retried } else { none }
}

// This is proved to pass. It stays as a second defense, which doesn't depend on the prover.
fn confirm(grammar: Grammar, outcome: Outcome) {
  if outcome is :ambiguous(example) and not is_genuine(grammar, example) {
    panic("the search made an example that isn't genuine")
  }
}
