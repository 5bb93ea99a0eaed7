// Why a clash in a binary grammar is an ambiguity of the author's grammar too: each derivation
// reads back as parses of that grammar, and no two read back alike.
import ./binary { BinaryGrammar, PartId }
import ./derivation { Derivation, derives, spelling }
import ./meaning { Parse, follows, is_parse_of, leaves }
import ./translation { parses_of, spells_its_leaves, stand_for }

// The parse that a rule's derivation stands for.
pub spec fn parse_of(binary: BinaryGrammar, derivation: Derivation) -> Parse {
  parses_of(binary, derivation).first() else :leaf("")
}

pub proof fn clash_carries_over(binary: BinaryGrammar, one: Derivation, other: Derivation) {
  spec first = parse_of(binary, one)
  spec second = parse_of(binary, other)

  require binary.is_complete(), one != other, spelling(one) == spelling(other)
  require derives(binary, binary.start, one), derives(binary, binary.start, other)

  claim is_parse_of(binary.source, leaves(first), first)
  claim is_parse_of(binary.source, leaves(first), second)
  claim first != second and leaves(first).size == spelling(one).size

  follows_the_source(binary, binary.start, one)
  follows_the_source(binary, binary.start, other)
  spells_its_leaves(binary, binary.start, one)
  spells_its_leaves(binary, binary.start, other)
  prove parses_of(binary, one) == [first] and parses_of(binary, other) == [second]
  prove leaves(first).size == leaves(second).size
    and every k in 0..leaves(first).size { leaves(first)[k] == leaves(second)[k] }
  if first == second { reads_back_uniquely(binary, binary.start, one, other) }
}

proof fn follows_the_source(binary: BinaryGrammar, part: PartId, derivation: Derivation) {
  require binary.is_complete(), derives(binary, part, derivation)
  claim binary.has_part(part)
    and stand_for(parses_of(binary, derivation), binary.symbols[Int(part)])
  claim every parse in parses_of(binary, derivation) { follows(binary.source, parse) }

  if derivation is :join(join) {
    follows_the_source(binary, binary.productions[join.production].left, join.left)
    follows_the_source(binary, binary.productions[join.production].right, join.right)
  }
}

// The parses decide the production, and how many of them each of its sides has.
proof fn reads_back_uniquely(
  binary: BinaryGrammar,
  part: PartId,
  one: Derivation,
  other: Derivation,
) {
  require binary.is_complete(), derives(binary, part, one), derives(binary, part, other)
  require parses_of(binary, one) == parses_of(binary, other)
  claim one == other

  if one is :join(first) and other is :join(second) {
    prove first.production == second.production
    production = binary.productions[first.production]
    reads_back_uniquely(binary, production.left, first.left, second.left)
    reads_back_uniquely(binary, production.right, first.right, second.right)
  }
}
