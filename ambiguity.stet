// Searches a context-free grammar for a shortest input that has two different parse trees.

pub module

import ./src/example as examples
import ./src/grammar as grammars

pub type Grammar = grammars.Grammar
pub type Rule = grammars.Rule
pub type Symbol = grammars.Symbol
pub type GrammarError = grammars.GrammarError
pub type Reference = grammars.Reference

pub type Example = examples.Example
pub type Fork = examples.Fork
pub type Tree = examples.Tree
pub type Node = examples.Node
pub type Span = examples.Span
