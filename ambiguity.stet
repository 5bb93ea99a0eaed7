// Searches a context-free grammar for a shortest input that has two different parse trees.

pub module

import ./src/grammar as grammars

pub type Grammar = grammars.Grammar
pub type Rule = grammars.Rule
pub type Symbol = grammars.Symbol
pub type GrammarError = grammars.GrammarError
pub type Reference = grammars.Reference
