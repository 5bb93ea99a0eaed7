import ../tests/helpers/shorthand { grammar_of }
import ./binary { binarize }

// Returns the length of each rule's shortest phrase, or -1 if it has none.
fn shortest_lengths(text: Str, max_length: Size = 99) -> List<Int> {
  grammar = grammar_of(text)
  shortest = measure(binarize(grammar), max_length).shortest
  List.filled_by(grammar.rules.size, rule => {
    shortest.first_where(each => each.part == PartId(rule))?.length else -1
  })
}

// Returns the length of each rule's shortest context, or -1 if it has none.
fn context_lengths(text: Str, max_length: Size = 99) -> List<Int> {
  grammar = grammar_of(text)
  contexts = measure(binarize(grammar), max_length).contexts
  List.filled_by(grammar.rules.size, rule => contexts[PartId(rule)]?.length else -1)
}

test shortest_lengths {
  "S = a a a a | A A b; A = A a | a", 99     => [3, 1]
  "S = S S | A; A = S |", 99                 => [0, 0]
  "S = a | Endless; Endless = a Endless", 99 => [1, -1]
  "S = A A; A = B B; B = b b", 4             => [-1, 4, 2]
  "S = a", 0                                 => [-1]
}

test context_lengths {
  "S = a a A a | B b; B = A b; A = a", 99             => [0, 1, 2]
  "S = A A; A = a a a", 99                            => [0, 3]
  "S = a; Unreached = S", 99                          => [0, -1]
  "S = a | A Endless; A = a; Endless = a Endless", 99 => [0, -1, -1]
  "S = S a", 99                                       => [-1]
  "S = a | b b A; A = a", 3                           => [0, 2]
  "S = a | b b A; A = a", 2                           => [0, -1]
}

test "only the productions of a complete parse are used" {
  grammar = binarize(grammar_of("S = a | a Endless | a a; Endless = a Endless; Unreached = a"))
  a = PartId(grammar.parts.find(:token("a")) else panic("the grammar has this token"))
  expect measure(grammar, 2).uses[a].map(use => Int(use.production)) == [0, 2, 2]
  expect measure(grammar, 1).uses[a].map(use => Int(use.production)) == [0]
}

test "lengths that double a hundred times don't overflow" {
  doubling = List.filled_by(100, i => "R{i} = R{i + 1} R{i + 1}").join(";")
  lengths = shortest_lengths("{doubling}; R100 = a", 1 << 56)
  expect lengths[44] == 1 << 56 and lengths[43] == -1
}
