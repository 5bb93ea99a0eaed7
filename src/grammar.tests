import ../tests/helpers/shorthand { grammar_of }

test "a grammar may have empty alternatives, cycles and rules that nothing uses" {
  validate(grammar_of("S = a S | S | ; Unused = Unused"))
  validate(Grammar { start: "S", rules: [Rule { name: "S", alternatives: [] }] })
}

test "the start rule has to be defined" {
  expect validate(Grammar { start: "S", rules: [] }) fails :undefined_start("S")
}

test "a rule that's used has to be defined, even if no parse reaches it" {
  expect validate(grammar_of("S = a | b T")) fails :undefined_rule(Reference {
    name: "T",
    used_in: "S",
  })

  expect validate(grammar_of("S = a; Unused = T")) fails :undefined_rule(Reference {
    name: "T",
    used_in: "Unused",
  })
}

test "a rule can't be defined twice" {
  expect validate(grammar_of("S = T; T = a; T = b")) fails :duplicate_rule("T")
}

test "a token can't be empty" {
  grammar = Grammar { start: "S", rules: [Rule { name: "S", alternatives: [[:token("")]] }] }
  expect validate(grammar) fails :empty_token("S")
}

test "an error names the rule to look at" {
  error = GrammarError.undefined_rule(Reference { name: "trem", used_in: "sum" })
  expect "{error}" == "the rule sum uses trem, which isn't defined"
  expect "{GrammarError.undefined_start("top")}" == "the start rule, top, isn't defined"
  expect "{GrammarError.duplicate_rule("sum")}" == "the rule sum is defined twice"
  expect "{GrammarError.empty_token("sum")}".starts_with("the rule sum has an empty token")
}
