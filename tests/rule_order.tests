// A rule that has a great many strings mustn't hide an example, wherever it's written.
import ambiguity { Declarations, Grammar, Outcome, Rule, find, find_grouped, find_with }
import ../src/notation { declarations_of, grammar_of, groups_of }

const million = 1_000_000

const ranges_and_ifs = "Range = Year - Year; Year = Digit Digit Digit Digit;"
  + "Digit = 0 | 1 | 2 | 3 | 4 | 5 | 6 | 7 | 8 | 9;"
  + "If = if c then If | if c then If else If | x"

const dangling_else = "if c then if c then x else x"

// The rule that's written first stays the start.
fn in_every_order(text: Str) -> List<Grammar> {
  grammar = grammar_of(text)
  var orders: List<List<Rule>> = [[]]
  for rule in grammar.rules {
    orders = orders.flat_map(order => {
      List.filled_by(order.size + 1, at => order[..at] + [rule] + order[at..])
    })
  }

  orders.map(rules => Grammar { start: grammar.start, rules })
}

fn input_of(outcome: Outcome) -> Text? {
  :ambiguous(example) = outcome else return none
  example.tokens.join(" ")
}

test "a dangling else is found beside a hundred million ranges, in every order of the rules" {
  grammars = in_every_order("S = {each("Range | If", "If | Range")}; {ranges_and_ifs}")
  expect grammars.size == 120
  for grammar in grammars {
    expect input_of(find(grammar, 12, million)) == dangling_else
    expect input_of(find_grouped(grammar, Declarations {}, groups_of("0 1"), 12, million))
      == dangling_else
  }
}

test "it's found in every order beside a rule that a level settles, too" {
  set_time_limit(120s)
  grammars = in_every_order("S = Range | If | E; {ranges_and_ifs}; E = E + E | n")
  expect grammars.size == 720
  for grammar in grammars {
    expect input_of(find_with(grammar, declarations_of("E left 0"), 12, million)) == dangling_else
  }
}

test "once a pair settles the else, the ranges' length isn't finished in any order" {
  for grammar in in_every_order("S = Range | If; {ranges_and_ifs}") {
    expect find_with(grammar, declarations_of("If pair 0 1"), 12, million) == :out_of_budget(8)
  }
}
