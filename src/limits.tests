import ../tests/helpers/shorthand { declarations_of, grammar_of }
import ./declarations { validate_declarations }
import ./grammar { validate }

// Follows a path of (alternative, child) down from a root of the first rule, and returns the
// alternatives of that rule that are allowed at its end.
fn allowed_at(text: Str, declared: Str, path: [(Size, Size)]) -> List<Int> {
  grammar = grammar_of(text)
  declarations = declarations_of(declared)
  validate(grammar)
  validate_declarations(grammar, declarations)

  rulebook = Rulebook.new(grammar, declarations)
  var limits = Limits {}
  for (alternative, child) in path {
    limits = rulebook.pass_down(limits, Prefix { rule: 0, alternative, size: child + 1 })
  }

  List
    .filled_by(grammar.rules[0].alternatives.size, number => Int(number))
    .filter(number => rulebook.allows(limits, 0, number))
}

fn operands_at(path: [(Size, Size)]) -> List<Int> {
  allowed_at(
    "E = not E | E < E | E + E | E ? E | ( E ) | n; T = T + T | t",
    "T left 0; E right 0; E neither 1; E left 2",
    path,
  )
}

test operands_at {
  []                       => [0, 1, 2, 3, 4, 5]
  [(2, 0)]                 => [2, 3, 4, 5]
  // `not` is loose, but it's closed on the side that faces the +.
  [(2, 2)]                 => [0, 3, 4, 5]
  [(1, 0)]                 => [2, 3, 4, 5]
  [(1, 2)]                 => [0, 2, 3, 4, 5]
  // A run passes through a node that has no level, on its own side only.
  [(2, 0), (3, 2)]         => [2, 3, 4, 5]
  [(2, 0), (3, 0)]         => [0, 1, 2, 3, 4, 5]
  [(2, 0), (2, 2)]         => [3, 4, 5]
  [(2, 0), (2, 2), (4, 1)] => [0, 1, 2, 3, 4, 5]
}

fn statements_at(path: [(Size, Size)]) -> List<Int> {
  allowed_at("S = if S | if S else S | while S | do S end | x", "S pair 0 1", path)
}

test statements_at {
  [(0, 1)]         => [0, 1, 2, 3, 4]
  [(1, 1)]         => [1, 2, 3, 4]
  [(1, 3)]         => [0, 1, 2, 3, 4]
  [(1, 1), (1, 3)] => [1, 2, 3, 4]
  [(1, 1), (2, 1)] => [1, 2, 3, 4]
  [(1, 1), (3, 1)] => [0, 1, 2, 3, 4]
}

test "a short may end at the child that a left-open node has on its open side" {
  expect allowed_at("E = E | E + E | E * E | n", "E left 1; E left 2; E pair 0 2", [(2, 0)])
    == [2, 3]
}
