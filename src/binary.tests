import ../tests/helpers/shorthand { grammar_of }
import ./grammar { Rule }

fn productions_of(grammar: Grammar) -> List<Text> {
  binary = binarize(grammar)
  binary.productions.map(each => {
    head = binary.label(each.head)
    "{head}:{each.alternative} = {binary.label(each.left)} {binary.label(each.right)}"
  })
}

fn BinaryGrammar.label(self, id: PartId) -> Text {
  match @parts[id] {
    :nothing => "-"
    :token(text) => "'{text}'"
    :rule(name) => name
    :prefix(_) => "P{Int(id)}"
  }
}

test "a short alternative is padded with nothing" {
  expect productions_of(grammar_of("S = | a | a S")) == ["S:0 = - -", "S:1 = - 'a'", "S:2 = 'a' S"]
}

test "a long alternative is split into prefixes, and a token is one part wherever it's used" {
  grammar = grammar_of("S = a a T a; T = a")
  expect productions_of(grammar) == ["P4:0 = 'a' 'a'", "P5:0 = P4 T", "S:0 = P5 'a'", "T:0 = - 'a'"]
  expect binarize(grammar).parts.count(part => part is :token(_)) == 1
}

test "a prefix says which alternative it starts" {
  parts = binarize(grammar_of("S = T; T = a | a b c d")).parts
  expect parts.filter(part => part is :prefix(_)) == [
    Part.prefix(Prefix { rule: 1, alternative: 1, size: 2 }),
    Part.prefix(Prefix { rule: 1, alternative: 1, size: 3 }),
  ]
}

test "the start needn't be the first rule, and a token may have a rule's name" {
  grammar = Grammar {
    start: "T",
    rules: [
      Rule { name: "S", alternatives: [] },
      Rule { name: "T", alternatives: [[:token("S"), :rule("S")]] },
    ],
  }

  binary = binarize(grammar)
  expect binary.label(binary.start) == "T"
  expect productions_of(grammar) == ["T:0 = 'S' S"]
}
