// Finds the "dangling else" in a small language, and then checks two ways to settle it.
import ambiguity { Declarations, Grammar, NearestPair, Rule, Symbol }

fn language(take alternatives: List<List<Symbol>>) -> Grammar {
  Grammar {
    start: "statement",
    rules: [
      Rule { name: "statement", alternatives },
      Rule { name: "test", alternatives: [[:token("ready")], [:token("not"), :rule("test")]] },
    ],
  }
}

fn review(grammar: Grammar, declarations: Declarations = Declarations {}) {
  outcome = ambiguity.find_with(grammar, declarations, max_length: 20, budget: 1_000_000)
  Console.print(match outcome {
    :ambiguous(_) => "AMBIGUOUS"
    :none_up_to(_) => "CLEAR"
    // This isn't an all-clear, since some lengths weren't tried.
    :out_of_budget(_) => "UNFINISHED"
  })

  Console.print("{outcome}")
}

fn main() {
  dangling = language([
    [:token("go")],
    [:token("if"), :rule("test"), :rule("statement")],
    [:token("if"), :rule("test"), :rule("statement"), :token("else"), :rule("statement")],
  ])
  review(dangling)

  Console.print("\nWith each \"else\" given to the nearest \"if\":")
  review(dangling, Declarations { pairs: [NearestPair { rule: "statement", short: 1, long: 2 }] })

  Console.print("\nWith an \"end\" to close each \"if\":")
  review(language([
    [:token("go")],
    [:token("if"), :rule("test"), :rule("statement"), :token("end")],
    [
      :token("if"),
      :rule("test"),
      :rule("statement"),
      :token("else"),
      :rule("statement"),
      :token("end"),
    ],
  ]))
}
