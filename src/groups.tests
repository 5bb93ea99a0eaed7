import ../tests/helpers/shorthand { grammar_of, groups_of }

fn refusal(grouped: Str) -> GroupError? {
  grammar = grammar_of("E = E + E | E - E | id | num; Unreached = str")
  validate_groups(grammar, groups_of(grouped)) catch error { return error }
  none
}

test "groups of the grammar's own tokens are accepted" {
  expect refusal(each("", ";", "num", "- +; num id", "+ id - num", "id str")) is none
}

test refusal {
  "id name"      => :unknown_token("name")
  "name id"      => :unknown_token("name")
  "name"         => :unknown_token("name")
  "id E"         => :unknown_token("E")
  "id num id"    => :listed_twice("id")
  "id num; num"  => :listed_twice("num")
  "id num; id +" => :listed_twice("id")
  "id;; id"      => :listed_twice("id")
}

fn message(grouped: Str) -> Text { "{refusal(grouped) else panic("it's refused")}" }

test "an error names the fault and the token" {
  expect message("id name") == `a group names the token "name", which the grammar doesn't have`
  expect message("+ +") == `the token "+" is listed twice among the groups`
}
