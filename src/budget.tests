test "a budget can be spent to its last step, and no further" {
  var budget = Budget.new(7)
  budget.spend_product(2, 3)
  expect budget.spend(2) fails OutOfBudget {}
  budget.spend(1)
  expect budget.steps_left == 0
}

test "a product that's too large for a number is over any budget" {
  var budget = Budget.new(1 << 56)
  count: Size = each(1 << 29, 1 << 40)
  expect budget.spend_product(count, count) fails OutOfBudget {}
}
