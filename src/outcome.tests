fn shown(outcome: Outcome) -> Text { "{outcome}" }

test shown {
  :none_up_to(12)      => "No input of up to 12 tokens has two parse trees."
  :out_of_budget(1)    => "No input of up to 1 token has two parse trees. The budget ran out after that."
  :out_of_budget(none) => "The budget ran out before any length was finished."
}
