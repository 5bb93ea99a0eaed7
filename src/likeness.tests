import ../tests/helpers/shorthand { declarations_of, grammar_of, groups_of }
import ./binary { binarize }
import ./declarations { validate_declarations }
import ./groups { validate_groups }

// Returns the tokens that can be passed over, and the steps that it took to find them.
fn compare(text: Str, declared: Str, grouped: Str) -> (Text, Int) {
  (grammar, declarations, groups) =
    (grammar_of(text), declarations_of(declared), groups_of(grouped))
  binary = binarize(grammar)
  validate_declarations(grammar, declarations)
  validate_groups(grammar, groups)

  var budget = Budget.new(1000)
  alike = alike_tokens(grammar, binary, Rulebook.new(grammar, declarations), groups, 9, edit budget)
  (alike.keys().sorted().join(" "), 1000 - budget.steps_left)
}

fn passed_over(text: Str, grouped: Str) -> Text { compare(text, "", grouped).0 }

test passed_over {
  "S = a | b | c", "b a c"                                   => "a c"
  "S = a | b | c", "a;"                                      => ""
  // The first may have uses of its own, but the others may not.
  "E = E + E | E - E | - E | n", "- +"                       => "+"
  "E = E + E | E - E | - E | n", "+ -"                       => ""
  "S = 0 | N D; N = 1 | 2; D = 0 | 1 | 2", "1 0 2"           => "2"
  "S = A | B; A = a; B = b", "a b"                           => ""
  "S = a | b | b | c", "a b c"                               => "c"
  "S = a | a | b", "a b"                                     => "b"
  // All of an alternative's tokens are replaced at once.
  "S = ( S ) | [ S ] |", "( [; ) ]"                          => "[ ]"
  "S = ( S ) | [ S ] |", "( ["                               => ""
  "S = a a | b b", "a b"                                     => "b"
  // An unlike token doesn't spoil those beside it, unless their twins need it replaced.
  "S = id += V | id -= V; V = id | num", "num id; += -="     => "-="
  "S = ( S ) | [ S ] | ] |", "( [; ) ]"                      => ""
  // What's in no complete parse within the maximum length doesn't count.
  "S = a | b | b Endless; Endless = b Endless; U = b", "a b" => "b"
  "S = a | b | b b b b b b b b b b", "a b"                   => "b"
  "S = a | b | b b b b b b b b b", "a b"                     => ""
}

fn operators_passed_over(declared: Str) -> Text {
  compare("E = E + E | E - E | n", declared, "+ -").0
}

test operators_passed_over {
  "E left 0 1"         => "-"
  "E left 1"           => "-"
  "E left 0"           => ""
  "E left 0; E left 1" => ""
}

fn keywords_passed_over(declared: Str, grouped: Str) -> Text {
  text = "S = if S | if S else S | if S or S | when S | when S else S | when S or S | x"
  compare(text, declared, grouped).0
}

test keywords_passed_over {
  "S pair 0 1; S pair 0 2", "else or" => "or"
  "S pair 0 2", "else or"             => "or"
  "S pair 0 1", "else or"             => ""
  "S pair 3 4", "if when"             => "when"
  // Neither pair settles `if when x else x`.
  "S pair 0 1; S pair 3 4", "if when" => ""
}

test "comparing is free, until alternatives that mix tokens have to be compared again" {
  expect compare("S = a | b | c | c c", "", "a b c") == ("b", 0)
  expect compare("S = ( S ) | [ S ] |", "", "( [; ) ]") == ("[ ]", 0)

  // Dropping d leads to dropping c, and that to b. Each of those two takes another round.
  expect compare("S = a a | b c | c d | d", "", "a b c d") == ("", 2 * (1 + 4))

  // A round takes a step, and one for each symbol and pair.
  expect compare("S = x S | x S b c | a", "S pair 0 1", "a b c") == ("", 1 + 4 + 1)
}
