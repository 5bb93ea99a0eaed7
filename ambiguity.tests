import ./tests/helpers/searching { example_in, million }
import ./tests/helpers/shorthand { grammar_of, tokens_of, tree_of }

// Returns the input, and the rule and span where its trees part.
fn summary(text: Str) -> Text {
  example = example_in(text)
  fork = example.fork
  "{example.tokens.join(" ")} @ {fork.rule} {fork.span.start}..{fork.span.end}"
}

test "a sum can be grouped in two ways" {
  expect example_in("E = E + E | n") == Example {
    tokens: tokens_of("n + n + n"),
    first: tree_of("E:0 ( E:1 ( n ) + E:0 ( E:1 ( n ) + E:1 ( n ) ) )"),
    second: tree_of("E:0 ( E:0 ( E:1 ( n ) + E:1 ( n ) ) + E:1 ( n ) )"),
    fork: Fork { rule: "E", span: Span { start: 0, end: 5 }, node: 0 },
  }
}

test summary {
  // The dangling else.
  "S = if c S | if c S else S | go"                   => "if c if c go else go @ S 0..7"
  // The fork is inside a context, on both sides.
  "S = [ L ] .; L = x | X; X = x"                     => "[ x ] . @ L 1..2"
  // The clash is in a prefix of an alternative, so its own rule is the fork.
  "S = A A end; A = a |"                              => "a end @ S 0..2"
  "S = a | a"                                         => "a @ S 0..1"
  "S = A | B; A =; B ="                               => " @ S 0..0"
  "S = a E b; E = |"                                  => "a b @ E 1..1"
  // Cycles give an input endlessly many trees.
  "S = S | a"                                         => "a @ S 0..1"
  "S = S S | a |"                                     => " @ S 0..0"
  "S = x A; A = B | a; B = E A E; E ="                => "x a @ A 1..2"
  // A's clash is shorter than B's, but needs a longer input.
  "S = x x x x A | y B; A = a | a; B = b b b | b b b" => "y b b b @ B 1..4"
}

test "an unambiguous grammar is cleared up to the maximum length" {
  text = each(
    "E = E + T | T; T = T * F | F; F = n | [ E ]",
    "S = [ S ] S |",
    "S = a S a | b S b | a | b |",
    "S = M | U; M = if M else M | go; U = if S | if M else U",
    "S = A A; A = a | b",
  )

  expect find(grammar_of(text), 12, million) == :none_up_to(12)
}

test "an example of exactly the maximum length is found, and a longer one isn't" {
  expect example_in("E = E + E | n", max_length: 5).tokens.size == 5
  expect find(grammar_of("E = E + E | n"), 4, million) == :none_up_to(4)
  expect example_in("S = |", max_length: 0).tokens.is_empty()
  expect find(grammar_of("S = a | a"), 0, million) == :none_up_to(0)
}

test "an ambiguous rule that's in no complete parse isn't reported" {
  text = each(
    "S = a; Unreached = a | a",
    "S = a | Twice Endless; Twice = b | b; Endless = c Endless",
    "S = a | Cycle; Cycle = Cycle | Cycle",
    "S = S | S S",
  )

  expect find(grammar_of(text), 20, million) == :none_up_to(20)
}

test "a search that runs out says which lengths it finished" {
  expect find(grammar_of("S = a S | b S |"), 30, 0) == :out_of_budget(none)

  // There are 511 inputs of up to 8 tokens, and 512 of 9.
  expect find(grammar_of("S = a S | b S |"), 30, 1000) == :out_of_budget(8)
}

test "a small budget doesn't pay for a thousand copies of a long token or name" {
  doubling = List.filled_by(10, i => "R{i} = R{i + 1} R{i + 1}").join("; ")
  expect find(grammar_of("{doubling}; R10 = A | A; A = a"), 1024, 20_000) is :ambiguous(_)

  (name_size, token_size) = each((10_000, 1), (1, 10_000))
  (name, token) = ("A".repeat(name_size), "a".repeat(token_size))
  grammar = grammar_of("{doubling}; R10 = {name} | {name}; {name} = {token}")
  ran_out = find(grammar, 1024, 20_000) == :out_of_budget(1023)
  expect ran_out
}

test "256 long strings that look alike are cleared in a few steps each" {
  // A0 and B0 are the two Thue-Morse strings of 1,024 tokens.
  halves = List.filled_by(10, i => "A{i} = A{i + 1} B{i + 1}; B{i} = B{i + 1} A{i + 1}").join("; ")
  grammar = grammar_of("S = X X X X X X X X; X = A0 | B0; {halves}; A10 = a; B10 = b")
  expect find(grammar, 10_000, 1000) == :none_up_to(10_000)
}

test "a faulty grammar is refused" {
  expect find(grammar_of("S = a | a | T"), 5, million) fails :undefined_rule(_)
}
