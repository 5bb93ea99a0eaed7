// The order of the rules mustn't hide a cheap example, or change what it costs to clear a length.
import ambiguity { Declarations, Grammar, Outcome, Rule, Symbol, find, find_grouped, find_with }
import random { Rng }
import ../src/binary { binarize }
import ../src/budget { Budget }
import ../src/search { search }
import ./helpers/generators {
  random_declarations, random_grammar, random_notation, random_operators,
}
import ./helpers/group_generators { random_case }
import ./helpers/searching { cleared, million }
import ./helpers/shorthand { declarations_of, grammar_of, groups_of }

const ranges_and_ifs = "Range = Year - Year; Year = Digit Digit Digit Digit;"
  + "Digit = 0 | 1 | 2 | 3 | 4 | 5 | 6 | 7 | 8 | 9;"
  + "If = if c then If | if c then If else If | x"

const dangling_else = "if c then if c then x else x"

// The rule that's written first stays the start.
fn in_every_order(text: Str) -> List<Grammar> {
  grammar = grammar_of(text)
  var orders: List<List<Rule>> = [[]]
  for rule in grammar.rules {
    orders = orders.flat_map(order => {
      List.filled_by(order.size + 1, at => order[..at] + [rule] + order[at..])
    })
  }

  orders.map(rules => Grammar { start: grammar.start, rules })
}

fn input_of(outcome: Outcome) -> Text? {
  :ambiguous(example) = outcome else return none
  example.tokens.join(" ")
}

test "a dangling else is found beside a hundred million ranges, in every order of the rules" {
  grammars = in_every_order("S = {each("Range | If", "If | Range")}; {ranges_and_ifs}")
  expect grammars.size == 120
  for grammar in grammars {
    expect input_of(find(grammar, 12, million)) == dangling_else
    expect input_of(find_grouped(grammar, Declarations {}, groups_of("0 1"), 12, million))
      == dangling_else
  }
}

test "it's found in every order beside a rule that a level settles, too" {
  set_time_limit(120s)
  grammars = in_every_order("S = Range | If | E; {ranges_and_ifs}; E = E + E | n")
  expect grammars.size == 720
  for grammar in grammars {
    expect input_of(find_with(grammar, declarations_of("E left 0"), 12, million)) == dangling_else
  }
}

test "once a pair settles the else, the ranges' length isn't finished in any order" {
  for grammar in in_every_order("S = Range | If; {ranges_and_ifs}") {
    expect find_with(grammar, declarations_of("If pair 0 1"), 12, million) == :out_of_budget(8)
  }
}

test "a one-token example is found cheaply, whether rules come before or after their uses" {
  names = List.filled_by(1000, i => "K{i}").join(" | ")
  keywords = List.filled_by(1000, i => "K{i} = k{i}").join("; ")
  var grammar = grammar_of("S = Word | Word Word | k{each(0, 999)}; Word = {names}; {keywords}")
  if each(false, true) { grammar.rules.reverse() }

  expect find(grammar, 20, 20_000) is :ambiguous(example) and example.tokens.size == 1
}

// Gives the grammar 40,000 more inputs of this length, in tokens of their own. They come from one
// pair of words, which is in the start rule or some way below it. The new rules go anywhere.
fn add_crowd(edit rng: Rng, edit grammar: Grammar, length: Size) {
  words = List.filled_by(200, number => List.filled(1, Symbol.token("w{number}")))
  var added: List<Rule> = [Rule { name: "Word", alternatives: words }]
  var symbols: List<Symbol> = [:rule("Word"), :rule("Word")], reached = 2
  while reached < length or rng.below(2) == 0 {
    if reached < length and rng.below(3) > 0 {
      symbols.insert(rng.below(symbols.size + 1), :token("padding"))
      reached += 1
    } else {
      name = "Crowd{added.size}"
      added.push(Rule { name, alternatives: [symbols] })
      symbols = [:rule(name)]
    }
  }

  for edit rule in grammar.rules {
    if rule.name == grammar.start { rule.alternatives.push(symbols) }
  }

  for rule in added {
    grammar.rules.insert(rng.below(grammar.rules.size + 1), rule)
  }
}

test "a cheap example is still found beside more inputs of its length than the budget covers" {
  set_time_limit(120s)
  var rng = random.new(1), tried = 0
  for _ in 0..1000 {
    var grammar = match rng.below(3) {
      0 => random_grammar(edit rng)
      1 => random_notation(edit rng)
      else => random_operators(edit rng)
    }

    declarations = random_declarations(edit rng, grammar)
    :ambiguous(alone) = find_with(grammar, declarations, 24, 3000) else continue
    if alone.tokens.size < 2 { continue }

    add_crowd(edit rng, edit grammar, alone.tokens.size)
    expect find_with(grammar, declarations, 24, 10_000) is :ambiguous(example)
      and example.tokens.size == alone.tokens.size
    tried += 1
  }

  expect tried > 200
}

test "clearing a length takes exactly as many steps in any order of the rules" {
  set_time_limit(120s)
  var rng = random.new(1), all_clears = 0
  for _ in 0..1000 {
    var grammar = if rng.below(2) == 0 {
      random_grammar(edit rng)
    } else {
      random_notation(edit rng)
    }

    max_length = rng.below(20)
    var one = Budget.new(5000), other = Budget.new(5000)
    if search(binarize(grammar), max_length, edit one) is not :none_up_to(_) { continue }

    rng.shuffle(edit grammar.rules)
    expect search(binarize(grammar), max_length, edit other) == :none_up_to(max_length)
    expect other.steps_left == one.steps_left
    all_clears += 1
  }

  expect all_clears > 500
}

test "the order of rules and alternatives doesn't change which lengths a budget clears" (
  seed: u64,
) {
  set_time_limit(120s)
  var rng = random.new(seed)
  grammar = random_notation(edit rng)
  var shuffled = copy grammar
  rng.shuffle(edit shuffled.rules)
  for edit rule in shuffled.rules { rng.shuffle(edit rule.alternatives) }

  // They may meet different examples first, so only the lengths that they clear are compared.
  var budget: Size = 0
  while budget < 5000 {
    expect cleared(find(shuffled, 24, budget)) == cleared(find(grammar, 24, budget))
    budget += 1 + budget / 8
  }
}

test "the order of rules doesn't change how far a budget goes with groups" (seed: u64) {
  var rng = random.new(seed)
  case = random_case(edit rng)
  var shuffled = copy case
  rng.shuffle(edit shuffled.model.grammar.rules)
  for budget in [0, rng.below(30), rng.below(300), rng.below(3000)] {
    expect cleared(shuffled.search(9, budget)) == cleared(case.search(9, budget))
  }
}
