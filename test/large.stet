// Searches large and awkward grammars with a built program, and prints how long each one took.
// Where the budget runs out, the length that's expected is worked out from what a step pays for.
import ambiguity { Declarations, Group, Level, NearestPair, Outcome }
import ../tests/helpers/shorthand { grammar_of }
import ./costs { affordable_length }

const no_maximum: Size = 1 << 56
const budget = 10_000_000
const many = 100_000

fn summary(outcome: Outcome) -> Text {
  match outcome {
    :ambiguous(example) => "{example.tokens.size} tokens, parting at {example.fork.rule}"
    :none_up_to(_) => "clear"
    :out_of_budget(finished) => "finished {finished else -1}"
  }
}

fn try_grammar(title: Str, lines: [Text], expected: Str) {
  grammar = grammar_of(lines.join(";"))
  try_search(title, expected, () => ambiguity.find(grammar, no_maximum, budget))
}

fn try_declared(title: Str, lines: [Text], declarations: Declarations, expected: Str) {
  grammar = grammar_of(lines.join(";"))
  try_search(title, expected, () => ambiguity.find_with(grammar, declarations, 12, budget))
}

fn try_grouped(
  title: Str,
  lines: [Text],
  groups: [Group],
  expected: Str,
  declarations: Declarations = Declarations {},
) {
  grammar = grammar_of(lines.join(";"))
  try_search(
    title,
    expected,
    () => ambiguity.find_grouped(grammar, declarations, groups, 12, budget),
  )
}

fn try_search<E>(title: Str, expected: Str, search: fn() -> Outcome fails E) {
  start = Clock.monotonic()
  outcome = search()
  elapsed = Clock.monotonic() - start
  shown = "{outcome}"
  Console.print("{title}: {summary(outcome)}, in {elapsed.ms()} ms, shown in {shown.size} bytes")
  if summary(outcome) != expected { panic("{title}: expected {expected}") }
}

// For an unambiguous grammar in which nearly every step builds a string.
fn try_to_exhaust(title: Str, lines: [Text], length: Int) {
  counted = affordable_length(grammar_of(lines.join(";")), budget)
  if counted != length {
    panic("{title}: the budget covers the strings up to {counted} tokens")
  }

  try_grammar(title, lines, "finished {length}")
}

// Returns the last length that the budget covers, after the steps that it takes to start.
fn last_covered(to_start: Int, cost_of: fn(Int) -> Int) -> Int {
  var steps = to_start, length = 0
  while steps + cost_of(length) <= budget {
    steps += cost_of(length)
    length += 1
  }

  length - 1
}

fn json(extra_value: Str) -> List<Text> {
  [
    "Value = string | number | true | false | null | Object | Array {extra_value}",
    "Object = \{ } | \{ Members }",
    "Members = Member | Members , Member",
    "Member = string : Value",
    "Array = [ ] | [ Values ]",
    "Values = Value | Values , Value",
  ]
}

fn try_realistic_grammars() {
  try_to_exhaust("JSON", json(""), 15)
  try_grammar(
    "JSON with a tuple that looks like an array",
    json("| [ Value , Value , Value , Value , Value ]"),
    "11 tokens, parting at Value",
  )

  levels = List.filled_by(15, i => "E{i} = E{i + 1} | E{i} op{i} E{i + 1}")
  try_to_exhaust("15 levels of precedence", levels + ["E15 = n | ( E0 )"], 12)
  try_to_exhaust("balanced brackets", ["S = ( S ) S |"], 29)
}

fn try_large_grammars() {
  chain = List.filled_by(many, i => "R{i} = R{i + 1}")
  try_grammar("a deep chain", chain + ["R{many} = a | a"], "1 tokens, parting at R{many}")
  try_grammar("a long cycle", chain + ["R{many} = a | R0"], "1 tokens, parting at R{many}")

  words = List.filled_by(many, i => "w{i}")
  try_grammar("many alternatives", ["S = {words.join(" | ")}"], "clear")
  try_grammar("too many pairs", ["S = W W", "W = {words.join(" | ")}"], "finished 1")

  long = words.join(" ")
  try_grammar("long alternatives", ["S = {long} | {long}"], "{many} tokens, parting at S")

  // Each length has one use, one batch and one string.
  try_grammar("one input of each length", ["S = a S |"], "finished {last_covered(4, _ => 3)}")

  // A and B each have two uses, a batch and a string. S has a batch for each pair of stretches so
  // far that includes a new one, and a string for each cut.
  joined = last_covered(8, length => 2 * 4 + (2 * length + 1) + (length + 1))
  try_grammar(
    "quadratically many joins",
    ["S = A B", "A = a A |", "B = b B |"],
    "finished {joined}",
  )
}

// Each rule is twice as long as the next.
fn try_exponential_grammars() {
  doubling = List.filled_by(50, i => "R{i} = R{i + 1} R{i + 1}")
  try_grammar("one huge input", doubling + ["R50 = a"], "clear")
  try_grammar("a huge example", doubling + ["R50 = a | a"], "finished {(1 << 50) - 1}")
  try_grammar("a huge tree of no tokens", doubling + ["R50 = |"], "finished -1")

  // These two Thue-Morse strings differ, but a polynomial modulo 2^64 can't tell them apart.
  halves = List.filled_by(12, i => ["A{i} = A{i + 1} B{i + 1}", "B{i} = B{i + 1} A{i + 1}"])
  thue_morse: List<Text> = ["S = A0 | B0", "A12 = a", "B12 = b"]
  try_grammar(
    "strings that look alike",
    thue_morse + halves.flat_map(pair => [pair[0], pair[1]]),
    "clear",
  )
}

// Each operator is on a level of its own.
fn try_levels(title: Str, rule: Str, count: Size, expected: Str) {
  operators = List.filled_by(count, i => "{rule} o{i} {rule}").join(" | ")
  levels = List.filled_by(count, i => Level { rule, alternatives: [i], grouping: :left })
  try_declared(title, ["{rule} = {operators} | ( {rule} ) | n"], Declarations { levels }, expected)
}

// Each keyword has a pair of its own, whose short ends in R0.
fn try_pairs(title: Str, count: Size, below: [Text], expected: Str) {
  statements = List.filled_by(count, i => "k{i} R0 | k{i} R0 else").join(" | ")
  pairs = List.filled_by(count, i => NearestPair { rule: "S", short: 2 * i, long: 2 * i + 1 })
  try_declared(title, ["S = {statements}"] + below, Declarations { pairs }, expected)
}

fn try_large_declarations() {
  try_levels("15 declared levels", "E", 15, "clear")
  try_levels("2,000 declared levels", "E", 2000, "finished -1")

  // These have about 10,000 versions of the rule, and each has a copy of its name.
  try_levels("100 declared levels", "E", 100, "finished 8")
  try_levels("100 levels of a long name", "E".repeat(many), 100, "finished -1")

  chain = List.filled_by(many, i => "R{i} = R{i + 1}") + ["R{many} = x | x"]
  try_pairs("a pair above a deep chain", 1, chain, "2 tokens, parting at R{many}")
  try_pairs("many pairs above a deep chain", many, chain, "finished -1")
  try_pairs("many pairs", many, ["R0 = x"], "clear")

  // Comparing each pair's symbols would take a billion steps.
  short = "{"w ".repeat(1000)} S"
  alternatives = List.filled(1000, short) + List.filled(1000, "{short} else")
  pairs = List.filled_by(1000 * 1000, i => NearestPair {
    rule: "S",
    short: i / 1000,
    long: 1000 + i % 1000,
  })

  try_declared(
    "a million long pairs",
    ["S = {alternatives.join(" | ")} | x"],
    Declarations { pairs },
    "clear",
  )
}

fn try_large_groups() {
  words = List.filled_by(many, i => "w{i}")
  word = "W = {words.join(" | ")}"
  try_grouped("a large group", ["S = W S |", word], [words], "clear")
  try_grouped("one unlike token", ["S = W S | w1 end", word], [words], "clear")
  try_grouped("many unlike tokens", ["S = W W | first", word], [["first"] + words], "finished 1")

  pairs_of_words = words.chunks(2).map(pair => copy pair)
  try_grouped("many groups", ["S = W S |", word], pairs_of_words, "finished 1")

  // A copy of the first for each of the rest would take 10 GB.
  first = "f".repeat(many)
  try_grouped("a long first token", ["S = W S |", "{word} | {first}"], [[first] + words], "clear")

  // Each token is only found to be unlike the first after the next one is.
  links = List.filled_by(many - 2, i => "w{i + 1} w{i + 2}").join(" | ")
  chain = "S = w0 w0 | {links} | w{many - 1}"
  try_grouped("a chain of unlike tokens", [chain], [words], "finished -1")

  // That takes 1,000 rounds, and each would compare a million pairs.
  shorts = List.filled(1000, "k S").join(" | ")
  longs = List.filled_by(1000, i => "k S w{i + 1} w{i + 2}").join(" | ")
  pairs = List.filled_by(1000 * 1001, i => NearestPair {
    rule: "S",
    short: i / 1001,
    long: 1000 + i % 1001,
  })

  try_grouped(
    "a chain of unlike tokens in a million pairs",
    ["S = {shorts} | {longs} | k S w0 w0 | w1001"],
    [copy words[..1002]],
    "finished -1",
    Declarations { pairs },
  )
}

fn try_unused(title: Str, lines: [Text], max_length: Size, expected: [Text]) {
  grammar = grammar_of(lines.join(";"))
  start = Clock.monotonic()
  names = ambiguity.unused_rules(grammar, max_length)
  Console.print("{title}: {names.size} unused, in {(Clock.monotonic() - start).ms()} ms")
  if names != expected {
    panic("{title}: expected a different list, of {expected.size}")
  }
}

fn try_unused_rules() {
  names = List.filled_by(many + 1, i => "R{i}")
  chain = List.filled_by(many, i => "R{i} = a R{i + 1}")
  try_unused("a chain that just fits", chain + ["R{many} ="], many, [])
  try_unused("a chain that's too long", chain + ["R{many} = a"], many, names)
  try_unused("a chain with no base case", chain + ["R{many} = R0"], no_maximum, names)

  doubling = List.filled_by(many, i => "R{i} = R{i + 1} R{i + 1}")
  try_unused("doubling that just fits", doubling[..56] + ["R56 = a"], no_maximum, [])
  try_unused("doubling beyond any number", doubling + ["R{many} = a"], no_maximum, names)
}

fn main() {
  try_realistic_grammars()
  try_large_grammars()
  try_exponential_grammars()
  try_large_declarations()
  try_large_groups()
  try_unused_rules()
}
