// Searches a context-free grammar for a shortest input that has two different parse trees.

pub module

import ./src/binary { binarize, grammar_is_too_large }
import ./src/budget { Budget, OutOfBudget }
import ./src/check { is_genuine }
import ./src/declarations as declared
import ./src/example as examples
import ./src/grammar as grammars
import ./src/groups as grouped
import ./src/likeness { alike_tokens }
import ./src/limits { Rulebook }
import ./src/meaning { is_used_within }
import ./src/outcome as outcomes
import ./src/passing_over { pass_over, reduced_all_clear_settles }
import ./src/reading_back { complete_is_faithful }
import ./src/restriction { all_clear_settles, restrict }
import ./src/search { search }
import ./src/spec/promises { counts_all_trees, counts_standing_trees, is_well_formed }
import ./src/translation { all_clear_carries_over }
import ./src/usage { used_rules }

pub type Grammar = grammars.Grammar
pub type Rule = grammars.Rule
pub type Symbol = grammars.Symbol
pub type GrammarError = grammars.GrammarError
pub type Reference = grammars.Reference

pub type Declarations = declared.Declarations
pub type Level = declared.Level
pub type Grouping = declared.Grouping
pub type NearestPair = declared.NearestPair
pub type DeclarationError = declared.DeclarationError
pub type Alternative = declared.Alternative

pub type Group = grouped.Group
pub type GroupError = grouped.GroupError

pub type Outcome = outcomes.Outcome
pub type Example = examples.Example
pub type Fork = examples.Fork
pub type Tree = examples.Tree
pub type Node = examples.Node
pub type Span = examples.Span

// Looks for a shortest input of at most `max_length` tokens that has two parse trees.
//
// `budget` is a number of steps, and a step is about the work of building one string of tokens.
// Reading the grammar isn't counted.
pub fn find(grammar: Grammar, max_length: Size, budget: Size) -> Outcome fails GrammarError {
  claim terminates
  claim never panics except [grammar_is_too_large]
  claim succeeds == grammars.is_valid(grammar)
  claim if fails GrammarError(error) { grammars.has_fault(grammar, error) }
  claim if succeeds { is_well_formed(grammar, max_length, budget, result) }
  claim if succeeds { counts_all_trees(grammar, result) }

  binary = binarize(grammar)
  spec searched = binary
  proof complete_is_faithful(searched)
  var counter = Budget.new(budget)
  outcome = search(binary, max_length, edit counter)
  proof if outcome is :none_up_to(length) | :out_of_budget(some(length)) {
    all_clear_carries_over(searched, length + 1)
  }

  // That an example is a shortest one is an all-clear too, for the lengths below it.
  proof if outcome is :ambiguous(example) { all_clear_carries_over(searched, example.tokens.size) }

  confirm(grammar, outcome)
  outcome
}

// Does the same for the trees that *stand*, which are those that the declarations don't rule out.
// Reading the declarations isn't counted, but all other work that they cause is.
pub fn find_with(
  grammar: Grammar,
  declarations: Declarations,
  max_length: Size,
  budget: Size,
) -> Outcome fails GrammarError | DeclarationError {
  claim terminates
  claim never panics except [grammar_is_too_large]
  claim succeeds == (grammars.is_valid(grammar) and declared.fit_grammar(grammar, declarations))
  claim if fails GrammarError(error) { grammars.has_fault(grammar, error) }
  claim if fails DeclarationError(error) {
    grammars.is_valid(grammar) and declared.have_fault(grammar, declarations, error)
  }

  claim if succeeds { is_well_formed(grammar, max_length, budget, result) }
  claim if succeeds { counts_standing_trees(grammar, declarations, result) }

  binary = binarize(grammar)
  declared.validate_declarations(grammar, declarations)

  var counter = Budget.new(budget)
  rulebook = Rulebook.new(grammar, declarations)
  restricted = restrict(binary, rulebook, max_length, edit counter) catch OutOfBudget(_) {
    return :out_of_budget(none)
  }

  spec searched = restricted
  outcome = search(restricted, max_length, edit counter)
  proof if outcome is :none_up_to(length) | :out_of_budget(some(length)) {
    all_clear_settles(searched, declarations, max_length, length + 1)
  }

  proof if outcome is :ambiguous(example) {
    all_clear_settles(searched, declarations, max_length, example.tokens.size)
  }

  confirm(grammar, outcome)
  outcome
}

// Does the same, but saves work by letting the first token of each group stand in for the rest. A
// token that isn't really like its first is still searched, so a group hides no ambiguity.
pub fn find_grouped(
  grammar: Grammar,
  declarations: Declarations,
  groups: [Group],
  max_length: Size,
  budget: Size,
) -> Outcome fails GrammarError | DeclarationError | GroupError {
  spec is_declared = grammars.is_valid(grammar) and declared.fit_grammar(grammar, declarations)

  claim terminates
  claim never panics except [grammar_is_too_large]
  claim succeeds == (is_declared and grouped.are_valid_groups(grammar, groups))
  claim if fails GrammarError(error) { grammars.has_fault(grammar, error) }
  claim if fails DeclarationError(error) {
    grammars.is_valid(grammar) and declared.have_fault(grammar, declarations, error)
  }

  claim if fails GroupError(error) {
    is_declared and grouped.groups_have_fault(grammar, groups, error)
  }

  // These don't mention the groups, so they cover even the inputs whose tokens are passed over.
  claim if succeeds { is_well_formed(grammar, max_length, budget, result) }
  claim if succeeds { counts_standing_trees(grammar, declarations, result) }

  binary = binarize(grammar)
  declared.validate_declarations(grammar, declarations)
  grouped.validate_groups(grammar, groups)

  var counter = Budget.new(budget)
  rulebook = Rulebook.new(grammar, declarations)
  (alike, restricted) = (
    alike_tokens(grammar, binary, rulebook, groups, max_length, edit counter),
    restrict(binary, rulebook, max_length, edit counter),
  ) catch OutOfBudget(_) {
    return :out_of_budget(none)
  }

  reduced = pass_over(restricted, alike)
  spec searched = reduced
  var outcome = search(reduced, max_length, edit counter)
  proof if outcome is :none_up_to(length) | :out_of_budget(some(length)) {
    reduced_all_clear_settles(searched, restricted, declarations, alike, max_length, length + 1)
  }

  proof if outcome is :ambiguous(example) {
    reduced_all_clear_settles(
      searched, restricted, declarations, alike, max_length, example.tokens.size,
    )
  }

  // A token that had to be searched may be in this example, though one as short can do without it.
  rest = grouped.rest_of(groups)
  if outcome is :ambiguous(example) and example.tokens.any(token => rest.has(token)) {
    retried = search(pass_over(restricted, rest), example.tokens.size, edit counter)
    if retried is :ambiguous(_) { outcome = retried }
  }

  confirm(grammar, outcome)
  outcome
}

// Returns the names of the rules that are in no complete parse of at most `max_length` tokens, in
// the grammar's order. An all-clear up to that length says nothing about them.
pub fn unused_rules(grammar: Grammar, max_length: Size) -> List<Text> fails GrammarError {
  claim terminates
  claim never panics except [grammar_is_too_large]
  claim succeeds == grammars.is_valid(grammar)
  claim if fails GrammarError(error) { grammars.has_fault(grammar, error) }
  claim if succeeds {
    result == grammar.rules
      .map(rule => rule.name)
      .filter(name => not is_used_within(grammar, name, max_length))
  }

  used = used_rules(binarize(grammar), max_length)
  grammar.rules.map(rule => rule.name).filter(name => not used.has(name))
}

// This is proved to pass. It stays as a second defense, which doesn't depend on the prover.
fn confirm(grammar: Grammar, outcome: Outcome) {
  if outcome is :ambiguous(example) and not is_genuine(grammar, example) {
    panic("the search made an example that isn't genuine")
  }
}
