// Rewrites a grammar so that each production joins exactly two parts. The search then has only one
// way to build a string, and builds the start of a long alternative once for all of its endings.
//
// `S = a b c | d |` becomes S → P c, P → a b, S → nothing d and S → nothing nothing. The parses of
// the two grammars match one to one, so they have the same ambiguities.
import ./grammar {
  Grammar, GrammarError, Rule, Symbol, grammar_has_fault, is_valid, rule_positions, validate,
}

part proofs/binary

// An id has 32 bits.
pub const max_ids = (1 << 32) - 1

pub type Part =
  | nothing
  | token(Text)
  | rule(Text)
  // It has two or more symbols.
  | prefix(Prefix)

// The first `size` symbols of an alternative. `rule` is a position in the author's grammar.
pub data Prefix { rule: Size, alternative: Size, size: Size }

pub type PartId = index of BinaryGrammar.parts
pub type ProductionId = index of BinaryGrammar.productions

// `alternative` is the number of the author's alternative that this is, or is a piece of.
pub data Production { head: PartId, left: PartId, right: PartId, alternative: Size }

pub type BinaryGrammar {
  pub readonly parts: List<Part>,
  pub readonly productions: List<Production>,
  pub readonly start: PartId,
  // The author's grammar, and the symbols of it that each part stands for.
  pub readonly source: ProofOnly<Grammar>,
  pub readonly symbols: ProofOnly<List<List<Symbol>>>,
}
  claim Int(@start) < @parts.size <= max_ids and @productions.size <= max_ids
  claim @symbols.size == @parts.size
    and every at, part in @parts { part.can_stand_for(@symbols[at]) }
  claim every production in @productions {
    Int(production.left) < @parts.size
      and Int(production.right) < @parts.size
      and Int(production.head) < @parts.size
      and @parts[Int(production.head)] is :rule(_) | :prefix(_)
  }

pub spec fn BinaryGrammar.has_part(self, part: PartId) -> Bool { Int(part) < @parts.size }

pub spec fn BinaryGrammar.has_production(self, id: ProductionId) -> Bool {
  Int(id) < @productions.size
}

pub type Side = left | right

// A place where a part appears.
pub data Use { production: ProductionId, side: Side }

pub fn Part.is_leaf(self) -> Bool { self is :nothing | :token(_) }

// The number of tokens in a leaf's one phrase.
pub fn Part.leaf_length(self) -> Size {
  if self is :token(_) { 1 } else { 0 }
}

pub spec fn Production.part_on(self, side: Side) -> PartId {
  if side == :left { @left } else { @right }
}

pub spec fn Production.part_opposite(self, side: Side) -> PartId {
  if side == :left { @right } else { @left }
}

// Returns the part on the other side of the production.
pub fn BinaryGrammar.sibling(self, use: Use) -> PartId {
  match use.side {
    :left => @productions[use.production].right
    :right => @productions[use.production].left
  }
}

// Returns a grammar that has a copy of each of these parts, and these productions of the copies.
// The start has to keep its position.
pub fn BinaryGrammar.rebuilt(
  self,
  copied: [PartId],
  take productions: List<Production>,
) -> BinaryGrammar {
  proved require Int(@start) < copied.size <= max_ids, productions.size <= max_ids
  proved require every part in copied { @has_part(part) }
  proved require every production in productions {
    Int(production.left) < copied.size
      and Int(production.right) < copied.size
      and Int(production.head) < copied.size
      and not @parts[copied[Int(production.head)]].is_leaf()
  }

  BinaryGrammar {
    parts: copied.map(part => @parts[part]),
    productions,
    start: @start,
    source: @source,
    symbols: proof_only(copied.map(part => @symbols[Int(part)])),
  }
}

// The grammar's rules are the first parts, in their own order.
pub fn binarize(grammar: Grammar) -> BinaryGrammar fails GrammarError {
  claim succeeds == is_valid(grammar)
  claim if fails GrammarError(error) { grammar_has_fault(grammar, error) }
  claim if succeeds { result.source == grammar and result.is_complete() }
  claim never panics except [grammar_is_too_large]

  validate(grammar)
  var builder = Builder.new(grammar)
  for position, rule in grammar.rules {
    invariant every done in 0..position { builder.binary.has_rule(done, grammar.rules[done]) }

    builder.add_rule(PartId(position), rule)
  }

  builder.binary
}

type Builder {
  binary: BinaryGrammar,
  nothing: PartId,
  rules: Map<Text, Size>,
  tokens: Map<Text, PartId> = Map(),
}
  claim @binary.mirrors_source()
  claim @binary.parts.get(Int(@nothing)) == :nothing
  claim every name, at in @rules { @binary.parts.get(at) == :rule(name) }
  claim every text, id in @tokens { @binary.parts.get(Int(id)) == :token(text) }
  claim every at, part in @binary.parts {
    if part is :rule(name) { @rules.get(name) == at }
  }
  claim every at, part in @binary.parts {
    if part is :token(text) { @tokens.get(text) is some(id) and Int(id) == at }
  }

fn Builder.new(grammar: Grammar) -> Builder {
  proved require is_valid(grammar)
  claim result.binary.source == grammar and result.binary.productions.size == 0
  claim result.binary.parts[result.binary.start] == :rule(grammar.start)
  claim every at, rule in grammar.rules { result.binary.parts.get(at) == :rule(rule.name) }
  claim every rule in grammar.rules {
    every symbols in rule.alternatives { are_defined(result.rules, symbols) }
  }

  if grammar.rules.size >= max_ids { grammar_is_too_large() }
  rules = rule_positions(grammar)
  binary = BinaryGrammar {
    start: PartId(rules[grammar.start]),
    parts: grammar.rules.map(rule => Part.rule(rule.name)) + [Part.nothing],
    productions: [],
    source: proof_only(grammar),
    symbols: proof_only(grammar.rules.map(rule => [Symbol.rule(rule.name)]) + [[]]),
  }

  Builder { binary, nothing: PartId(grammar.rules.size), rules }
}

fn Builder.add_rule(edit self, head: PartId, rule: Rule) {
  proved require @binary.source.rules.get(Int(head)) == rule, @is_before(Int(head), 0)
  proved require @binary.parts.get(Int(head)) is some(:rule(_))
  proved require every symbols in rule.alternatives { are_defined(@rules, symbols) }
  claim @extends(old self) and @binary.has_rule(Int(head), rule) and @is_before(Int(head) + 1, 0)

  for alternative, symbols in rule.alternatives { @add_alternative(head, alternative, symbols) }
}

fn Builder.add_alternative(edit self, head: PartId, alternative: Size, symbols: [Symbol]) {
  proved require @binary.source.rules.get(Int(head)) is some(rule)
    and rule.alternatives.get(alternative) is some(written)
    and written == symbols
  proved require @is_before(Int(head), alternative)
  proved require @binary.parts.get(Int(head)) is some(:rule(_)), are_defined(@rules, symbols)
  claim @extends(old self) and @binary.has_alternative(Int(head), alternative, symbols)
  claim @is_before(Int(head), alternative + 1)

  var left = @nothing, right = @nothing
  for at, symbol in symbols {
    invariant @extends(old self) and splits(@binary.symbols, left, right, symbols[..at])
    invariant @is_before(Int(head), alternative)
    invariant @binary.can_start(left, Int(head), alternative)

    prefix = Prefix { rule: Int(head), alternative, size: at }
    left = if at < 2 { right } else { @add_prefix(left, right, prefix) }
    right = @part_of(symbol)
  }

  if @binary.productions.size == max_ids { grammar_is_too_large() }
  @binary.productions.push(Production { head, left, right, alternative })
}

fn Builder.add_prefix(edit self, left: PartId, right: PartId, prefix: Prefix) -> PartId {
  spec symbols = (old @binary).symbols[Int(left)] + (old @binary).symbols[Int(right)]

  proved require @binary.has_part(left)
    and @binary.has_part(right)
    and symbols.size >= 2
    and splits(@binary.symbols, left, right, symbols)
  proved require prefix.is_in(@binary.source),
    prefix.size == symbols.size,
    @binary.can_start(left, prefix.rule, prefix.alternative)
  claim @extends(old self) and @binary.has_part(result) and @binary.symbols[Int(result)] == symbols

  if max(@binary.parts.size, @binary.productions.size) == max_ids { grammar_is_too_large() }
  head = PartId(@binary.parts.size)
  @binary.symbols = proof_only(@binary.symbols + [symbols])
  @binary.parts.push(:prefix(prefix))
  @binary.productions.push(Production { head, left, right, alternative: prefix.alternative })
  head
}

fn Builder.part_of(edit self, symbol: Symbol) -> PartId {
  proved require if symbol is :rule(name) { @rules.has(name) }
  claim @extends(old self) and @binary.has_part(result) and @binary.symbols[Int(result)] == [symbol]

  match symbol {
    :rule(name) => PartId(@rules[name])
    :token(text) => @tokens.get(text) else @add_token(text)
  }
}

fn Builder.add_token(edit self, text: Text) -> PartId {
  proved require not @tokens.has(text)
  claim @extends(old self) and @binary.parts.get(Int(result)) == :token(text)

  if @binary.parts.size == max_ids { grammar_is_too_large() }
  id = PartId(@binary.parts.size)
  @binary.symbols = proof_only(@binary.symbols + [[Symbol.token(text)]])
  @binary.parts.push(:token(text))
  @tokens[text] = id
  id
}

pub fn grammar_is_too_large() -> never { panic("the grammar has billions of symbols") }
