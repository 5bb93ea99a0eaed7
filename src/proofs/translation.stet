// Why an all-clear for a binary grammar is one for the author's grammar too: each parse has a
// derivation with the same tokens, from which that parse can be read back.
import ../binary { BinaryGrammar, PartId, Production, ProductionId }
import ../grammar { Symbol }
import ../spec/meaning { Branch, Parse, follows, is_clear_below, is_parse_of, leaves, stands_for }
import ./derivation { Derivation, derives, derives_once_below, joined, spelling }

pub proof fn all_clear_carries_over(binary: BinaryGrammar, length: Int) {
  require binary.is_complete(), derives_once_below(binary, length)
  claim is_clear_below(binary.source, length)

  prove every one: Parse {
    every other: Parse {
      if is_parse_of(binary.source, leaves(one), one)
          and is_parse_of(binary.source, leaves(one), other)
          and leaves(one).size < length {
        one == other
      }
    }
  } by {
    parses_are_equal(binary, length, one, other)
  }
}

proof fn parses_are_equal(binary: BinaryGrammar, length: Int, one: Parse, other: Parse) {
  require binary.is_complete(), derives_once_below(binary, length), leaves(one).size < length
  require is_parse_of(binary.source, leaves(one), one),
    is_parse_of(binary.source, leaves(one), other)
  claim one == other

  first = derivation_of(binary, binary.start, [one])
  second = derivation_of(binary, binary.start, [other])
  reads_back(binary, binary.start, [one])
  reads_back(binary, binary.start, [other])
  spells_its_leaves(binary, binary.start, first)
  spells_its_leaves(binary, binary.start, second)
  spellings_are_unique(binary, spelling(first), spelling(second), leaves(one))
}

// The parses of the symbols that a derivation's part stands for.
pub spec fn parses_of(binary: BinaryGrammar, derivation: Derivation) -> [Parse] {
  match derivation {
    :nothing(_) => []
    :token(token) => if binary.parts.get(Int(token)) is some(:token(text)) {
      [Parse.leaf(text)]
    } else {
      []
    }
    :join(join) => {
      production = binary.productions.get(Int(join.production)) else return []
      children = parses_of(binary, join.left) + parses_of(binary, join.right)
      :rule(rule) = binary.parts[production.head] else return children
      [Parse.branch(Branch { rule, alternative: production.alternative, children })]
    }
  }
}

spec fn node_count(parse: Parse) -> Int {
  claim result >= 1

  match parse {
    :leaf(_) => 1
    :branch(branch) => 1 + branch.children.sum(child => node_count(child))
  }
}

// What a production of this part divides between its two sides.
spec fn body_of(parses: [Parse]) -> [Parse] {
  if parses is [:branch(branch)] { branch.children } else { parses }
}

pub spec fn match_symbols(parses: [Parse], symbols: [Symbol]) -> Bool {
  parses.size == symbols.size and every k in 0..parses.size { stands_for(parses[k], symbols[k]) }
}

spec fn fits(binary: BinaryGrammar, production: Production, part: PartId, parses: [Parse]) -> Bool {
  body = body_of(parses)
  cut = max(body.size - 1, 0)
  production.head == part
    and (if parses is [:branch(branch)] {
      production.alternative == branch.alternative
    } else {
      parses.size >= 2
    })
    and binary.has_part(production.left)
    and binary.has_part(production.right)
    and match_symbols(body[..cut], binary.symbols[Int(production.left)])
    and match_symbols(body[cut..], binary.symbols[Int(production.right)])
}

pub spec fn derivation_of(binary: BinaryGrammar, part: PartId, parses: [Parse]) -> Derivation {
  decreases (parses.sum(parse => node_count(parse)), parses.size)

  if parses.size == 0 { return :nothing(part) }
  if parses is [:leaf(_)] { return :token(part) }
  at = binary.productions.find_where(each => fits(binary, each, part, parses))
    else return :nothing(part)
  body = body_of(parses)
  cut = max(body.size - 1, 0)
  joined(
    ProductionId(at),
    derivation_of(binary, binary.productions[at].left, body[..cut]),
    derivation_of(binary, binary.productions[at].right, body[cut..]),
  )
}

pub proof fn reads_back(binary: BinaryGrammar, part: PartId, parses: [Parse]) {
  require binary.is_complete(),
    binary.has_part(part),
    match_symbols(parses, binary.symbols[Int(part)])
  require every parse in parses { follows(binary.source, parse) }
  decreases (parses.sum(parse => node_count(parse)), parses.size)
  claim derives(binary, part, derivation_of(binary, part, parses))
  claim parses_of(binary, derivation_of(binary, part, parses)) == parses

  if binary.parts[part] is :rule(_) | :prefix(_) {
    some_production_fits(binary, part, parses)
    if binary.productions.find_where(each => fits(binary, each, part, parses)) is some(at) {
      body = body_of(parses)
      cut = max(body.size - 1, 0)
      reads_back(binary, binary.productions[at].left, body[..cut])
      reads_back(binary, binary.productions[at].right, body[cut..])
      prove body[..cut] + body[cut..] == body
    }
  }
}

proof fn some_production_fits(binary: BinaryGrammar, part: PartId, parses: [Parse]) {
  require binary.is_complete(),
    binary.has_part(part),
    match_symbols(parses, binary.symbols[Int(part)])
  require binary.parts[part] is :rule(_) | :prefix(_),
    every parse in parses { follows(binary.source, parse) }
  claim any production in binary.productions { fits(binary, production, part, parses) }
}

pub spec fn spells(binary: BinaryGrammar, tokens: [PartId], texts: [Text]) -> Bool {
  tokens.size == texts.size and every k in 0..tokens.size {
    binary.parts.get(Int(tokens[k])) is some(:token(text)) and text == texts[k]
  }
}

pub proof fn spells_its_leaves(binary: BinaryGrammar, part: PartId, derivation: Derivation) {
  require derives(binary, part, derivation)
  claim spells(
    binary,
    spelling(derivation),
    parses_of(binary, derivation).flat_map(parse => leaves(parse)),
  )

  if derivation is :join(join) {
    spells_its_leaves(binary, binary.productions[join.production].left, join.left)
    spells_its_leaves(binary, binary.productions[join.production].right, join.right)
  }
}

proof fn spellings_are_unique(
  binary: BinaryGrammar,
  one: [PartId],
  other: [PartId],
  texts: [Text],
) {
  require binary.is_complete(), spells(binary, one, texts), spells(binary, other, texts)
  claim one == other
}
