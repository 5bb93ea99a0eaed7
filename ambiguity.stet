// Searches a context-free grammar for a shortest input that has two different parse trees.

pub module

import ./src/binary { binarize, grammar_is_too_large }
import ./src/declarations as declared
import ./src/example as examples
import ./src/grammar as grammars
import ./src/groups as grouped
import ./src/outcome as outcomes
import ./src/spec/meaning { is_used_within }
import ./src/spec/promises { counts_all_trees, counts_standing_trees, is_valid_outcome }
import ./src/stages { search_all_trees, search_standing_trees }
import ./src/usage { used_rules }

pub type Grammar = grammars.Grammar
pub type Rule = grammars.Rule
pub type Symbol = grammars.Symbol
pub type GrammarError = grammars.GrammarError
pub type Reference = grammars.Reference

pub type Declarations = declared.Declarations
pub type Level = declared.Level
pub type Grouping = declared.Grouping
pub type NearestPair = declared.NearestPair
pub type DeclarationError = declared.DeclarationError
pub type Alternative = declared.Alternative

pub type Group = grouped.Group
pub type GroupError = grouped.GroupError

pub type Outcome = outcomes.Outcome
pub type Example = examples.Example
pub type Fork = examples.Fork
pub type Tree = examples.Tree
pub type Node = examples.Node
pub type Span = examples.Span

// Looks for a shortest input of at most `max_length` tokens that has two parse trees.
//
// `budget` is a number of steps, and a step is about the work of building one string of tokens.
// Reading the grammar isn't counted.
pub fn find(grammar: Grammar, max_length: Size, budget: Size) -> Outcome fails GrammarError {
  claim terminates
  claim never panics except [grammar_is_too_large]
  claim succeeds == grammars.is_valid(grammar)
  claim if fails GrammarError(error) { grammars.grammar_has_fault(grammar, error) }
  claim if succeeds { is_valid_outcome(grammar, max_length, budget, result) }
  claim if succeeds { counts_all_trees(grammar, result) }

  search_all_trees(grammar, binarize(grammar), max_length, budget)
}

// Does the same for the trees that *stand*, which are those that the declarations don't rule out.
// Reading the declarations isn't counted, but all other work that they cause is.
pub fn find_with(
  grammar: Grammar,
  declarations: Declarations,
  max_length: Size,
  budget: Size,
) -> Outcome fails GrammarError | DeclarationError {
  claim terminates
  claim never panics except [grammar_is_too_large]
  claim succeeds == (grammars.is_valid(grammar) and declared.fit_grammar(grammar, declarations))
  claim if fails GrammarError(error) { grammars.grammar_has_fault(grammar, error) }
  claim if fails DeclarationError(error) {
    grammars.is_valid(grammar) and declared.declarations_have_fault(grammar, declarations, error)
  }

  claim if succeeds { is_valid_outcome(grammar, max_length, budget, result) }
  claim if succeeds { counts_standing_trees(grammar, declarations, result) }

  binary = binarize(grammar)
  declared.validate_declarations(grammar, declarations)
  search_standing_trees(grammar, binary, declarations, [], max_length, budget)
}

// Does the same, but saves work by letting the first token of each group stand in for the rest. A
// token that isn't really like its first is still searched, so a group hides no ambiguity.
pub fn find_grouped(
  grammar: Grammar,
  declarations: Declarations,
  groups: [Group],
  max_length: Size,
  budget: Size,
) -> Outcome fails GrammarError | DeclarationError | GroupError {
  spec is_declared = grammars.is_valid(grammar) and declared.fit_grammar(grammar, declarations)

  claim terminates
  claim never panics except [grammar_is_too_large]
  claim succeeds == (is_declared and grouped.are_valid_groups(grammar, groups))
  claim if fails GrammarError(error) { grammars.grammar_has_fault(grammar, error) }
  claim if fails DeclarationError(error) {
    grammars.is_valid(grammar) and declared.declarations_have_fault(grammar, declarations, error)
  }

  claim if fails GroupError(error) {
    is_declared and grouped.groups_have_fault(grammar, groups, error)
  }

  // These don't mention the groups, so they cover even the inputs whose tokens are passed over.
  claim if succeeds { is_valid_outcome(grammar, max_length, budget, result) }
  claim if succeeds { counts_standing_trees(grammar, declarations, result) }

  binary = binarize(grammar)
  declared.validate_declarations(grammar, declarations)
  grouped.validate_groups(grammar, groups)
  search_standing_trees(grammar, binary, declarations, groups, max_length, budget)
}

// Returns the names of the rules that are in no complete parse of at most `max_length` tokens, in
// the grammar's order. An all-clear up to that length says nothing about them.
pub fn unused_rules(grammar: Grammar, max_length: Size) -> List<Text> fails GrammarError {
  claim terminates
  claim never panics except [grammar_is_too_large]
  claim succeeds == grammars.is_valid(grammar)
  claim if fails GrammarError(error) { grammars.grammar_has_fault(grammar, error) }
  claim if succeeds {
    result == grammar.rules
      .map(rule => rule.name)
      .filter(name => not is_used_within(grammar, name, max_length))
  }

  used = used_rules(binarize(grammar), max_length)
  grammar.rules.map(rule => rule.name).filter(name => not used.has(name))
}
