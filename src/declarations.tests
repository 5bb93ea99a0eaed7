import ../tests/helpers/shorthand { declarations_of, grammar_of }

fn refusal(declared: Str) -> DeclarationError? {
  grammar = grammar_of(
    "E = E + E | - E | E ! | n | E | ( E ) | S + S | E + E ! | E * E ! | n !;"
      + "S = if S | if S else S | if S | | if E else S"
  )

  validate_declarations(grammar, declarations_of(declared)) catch error { return error }
  none
}

fn of_e(number: Int) -> Alternative { Alternative { rule: "E", number } }

test "levels and pairs that fit the grammar are accepted" {
  declared = each(
    "",
    "E left 0; E right 1; E neither 2",
    "E left 0; S right 0 1; E left 1 2",
    "E left",
    "S pair 0 1; S pair 0 1; S pair 2 1; S right 0 1",
    "E pair 4 0; E pair 0 7",
  )

  expect refusal(declared) is none
}

test refusal {
  "T left 0"                      => :unknown_rule("T")
  "T left"                        => :unknown_rule("T")
  "T pair 0 1"                    => :unknown_rule("T")
  "E left 0 10"                   => :unknown_alternative(of_e(10))
  "E left -1"                     => :unknown_alternative(of_e(-1))
  "E pair 10 0"                   => :unknown_alternative(of_e(10))
  "E pair 0 -1"                   => :unknown_alternative(of_e(-1))
  "E left 0 1 0"                  => :listed_twice(of_e(0))
  "E left 1; S left 1; E right 1" => :listed_twice(of_e(1))
  "E left 3"                      => :not_open(of_e(3))
  "E left 4"                      => :not_open(of_e(4))
  "E left 5"                      => :not_open(of_e(5))
  "E left 6"                      => :not_open(of_e(6))
}

test "a pair is refused unless its short ends in a rule, and its long goes on from there" {
  declared = each(
    "S pair 1 0",
    "S pair 0 0",
    "S pair 0 2",
    "S pair 3 0",
    "S pair 0 4",
    "E pair 0 8",
    "E pair 3 9",
  )

  expect refusal(declared) == :mismatched_pair(declarations_of(declared).pairs[0])
}

fn message(declared: Str) -> Text { "{refusal(declared) else panic("it's refused")}" }

test "an error names the fault, the rule and the alternative" {
  expect message("T left 0") == "a declaration names the rule T, which isn't defined"
  expect message("E left 10") == "a declaration names E #10, which doesn't exist"
  expect message("E left 1 1") == "E #1 is listed twice among the levels"
  expect message("E left 3") == "E #3 has a level, but is open on neither side"
  expect message("S pair 1 0").starts_with("S #1 and #0 aren't a pair: ")
}
