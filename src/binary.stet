// Rewrites a grammar so that each production joins exactly two parts. The search then has only one
// way to build a string, and builds the start of a long alternative once for all of its endings.
//
// `S = a b c | d |` becomes S → P c, P → a b, S → nothing d and S → nothing nothing. The parses of
// the two grammars match one to one, so they have the same ambiguities.
import ./grammar { Grammar, GrammarError, Symbol, is_valid, rule_positions, validate }

pub type Part =
  | nothing
  | token(Text)
  | rule(Text)
  // The first two or more symbols of an alternative.
  | prefix

pub type PartId = index of BinaryGrammar.parts
pub type ProductionId = index of BinaryGrammar.productions

// `alternative` is the number of the author's alternative that this is, or is a piece of.
pub data Production { head: PartId, left: PartId, right: PartId, alternative: Size }

pub data BinaryGrammar { parts: List<Part>, productions: List<Production>, start: PartId }

pub type Side = left | right

// A place where a part appears.
pub data Use { production: ProductionId, side: Side }

pub fn Part.is_leaf(self) -> Bool { self is :nothing | :token(_) }

// Returns the part on the other side of the production.
pub fn BinaryGrammar.sibling(self, use: Use) -> PartId {
  match use.side {
    :left => @productions[use.production].right
    :right => @productions[use.production].left
  }
}

// The grammar's rules are the first parts, in their own order.
pub fn binarize(grammar: Grammar) -> BinaryGrammar fails GrammarError {
  claim succeeds == is_valid(grammar)

  validate(grammar)
  parts = grammar.rules.map(rule => Part.rule(rule.name)) + [Part.nothing]
  rules = rule_positions(grammar)
  var builder = Builder {
    nothing: PartId(grammar.rules.size),
    binary: BinaryGrammar { start: PartId(rules[grammar.start]), parts, productions: [] },
    rules,
  }

  for position, rule in grammar.rules {
    for alternative, symbols in rule.alternatives {
      builder.add_alternative(PartId(position), alternative, symbols)
    }
  }

  builder.binary
}

type Builder {
  binary: BinaryGrammar,
  nothing: PartId,
  rules: Map<Text, Size>,
  tokens: Map<Text, PartId> = Map(),
}

fn Builder.add_alternative(edit self, head: PartId, alternative: Size, symbols: [Symbol]) {
  var left = @nothing, right = @nothing
  for at, symbol in symbols {
    if at < 2 {
      left = right
    } else {
      prefix = @add_part(:prefix)
      @binary.productions.push(Production { head: prefix, left, right, alternative })
      left = prefix
    }

    right = @part_of(symbol)
  }

  @binary.productions.push(Production { head, left, right, alternative })
}

fn Builder.part_of(edit self, symbol: Symbol) -> PartId {
  match symbol {
    :rule(name) => PartId(@rules[name])
    :token(text) => {
      if not @tokens.has(text) { @tokens[text] = @add_part(:token(text)) }
      @tokens[text]
    }
  }
}

fn Builder.add_part(edit self, take part: Part) -> PartId {
  @binary.parts.push(part)
  PartId(@binary.parts.size - 1)
}
