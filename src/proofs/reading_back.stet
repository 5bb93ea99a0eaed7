// Why a clash in a binary grammar is an ambiguity of the author's grammar too: each derivation
// reads back as parses of that grammar, and no two read back as the same ones.
import ../binary { BinaryGrammar, PartId }
import ../example { Example }
import ../grammar { is_valid }
import ../spec/meaning { Parse, follows, is_parse_of, leaves, nested }
import ./derivation { Derivation, derives, spelling }
import ./translation { match_symbols, parses_of, spells_its_leaves }

// The parse that a rule's derivation stands for.
pub spec fn parse_of(binary: BinaryGrammar, derivation: Derivation) -> Parse {
  parses_of(binary, derivation).first() else :leaf("")
}

pub spec fn has_derived_trees(binary: BinaryGrammar, example: Example) -> Bool {
  is_derived(binary, nested(example.first, 0)) and is_derived(binary, nested(example.second, 0))
}

// Some complete derivation reads back as this parse.
pub spec fn is_derived(binary: BinaryGrammar, parse: Parse) -> Bool {
  any derivation: Derivation {
    derives(binary, binary.start, derivation) and parse_of(binary, derivation) == parse
  }
}

// All that a search needs of its grammar: each clash is an ambiguity of the author's.
pub spec fn is_faithful(binary: BinaryGrammar) -> Bool {
  opaque
  is_valid(binary.source) and binary.parts[binary.start] is :rule(_) and every one: Derivation {
    every other: Derivation {
      if are_clashing(binary, one, other) { read_back_as_ambiguity(binary, one, other) }
    }
  }
}

pub spec fn are_clashing(binary: BinaryGrammar, one: Derivation, other: Derivation) -> Bool {
  derives(binary, binary.start, one)
    and derives(binary, binary.start, other)
    and one != other
    and spelling(one) == spelling(other)
}

pub spec fn read_back_as_ambiguity(
  binary: BinaryGrammar,
  one: Derivation,
  other: Derivation,
) -> Bool {
  first = parse_of(binary, one)
  second = parse_of(binary, other)
  is_parse_of(binary.source, leaves(first), first)
    and is_parse_of(binary.source, leaves(first), second)
    and first != second
    and leaves(first).size == spelling(one).size
}

pub proof fn complete_is_faithful(binary: BinaryGrammar) {
  require binary.is_complete()
  claim is_faithful(binary)

  prove every one: Derivation {
    every other: Derivation {
      if are_clashing(binary, one, other) { read_back_as_ambiguity(binary, one, other) }
    }
  } by {
    clash_carries_over(binary, one, other)
  }
}

pub proof fn clash_is_ambiguity(binary: BinaryGrammar, one: Derivation, other: Derivation) {
  require is_faithful(binary), are_clashing(binary, one, other)
  claim is_valid(binary.source) and binary.parts[binary.start] is :rule(_)
  claim read_back_as_ambiguity(binary, one, other)
}

pub proof fn clash_carries_over(binary: BinaryGrammar, one: Derivation, other: Derivation) {
  require binary.is_complete(), are_clashing(binary, one, other)
  claim read_back_as_ambiguity(binary, one, other)

  first = parse_of(binary, one)
  second = parse_of(binary, other)
  follows_the_source(binary, binary.start, one)
  follows_the_source(binary, binary.start, other)
  spells_its_leaves(binary, binary.start, one)
  spells_its_leaves(binary, binary.start, other)
  if first == second { reads_back_uniquely(binary, binary.start, one, other) }
}

pub proof fn follows_the_source(binary: BinaryGrammar, part: PartId, derivation: Derivation) {
  require binary.is_complete(), derives(binary, part, derivation)
  claim binary.has_part(part)
    and match_symbols(parses_of(binary, derivation), binary.symbols[Int(part)])
  claim every parse in parses_of(binary, derivation) { follows(binary.source, parse) }

  if derivation is :join(join) {
    follows_the_source(binary, binary.productions[join.production].left, join.left)
    follows_the_source(binary, binary.productions[join.production].right, join.right)
  }
}

// The parses decide the production, and how many of them each of its sides has.
proof fn reads_back_uniquely(
  binary: BinaryGrammar,
  part: PartId,
  one: Derivation,
  other: Derivation,
) {
  require binary.is_complete(), derives(binary, part, one), derives(binary, part, other)
  require parses_of(binary, one) == parses_of(binary, other)
  claim one == other

  if one is :join(first) and other is :join(second) {
    prove first.production == second.production
    production = binary.productions[first.production]
    reads_back_uniquely(binary, production.left, first.left, second.left)
    reads_back_uniquely(binary, production.right, first.right, second.right)
  }
}
