fn answer(left: Int, operator: Operator, right: Int) -> Text {
  combine(operator, literal(:number(left)), literal(:number(right))).value.text() catch problem {
    problem.message
  }
}

test "each operator on numbers" {
  operators: List<Operator> = [:plus, :minus, :times, :divide, :remainder]
  expect operators.map(operator => answer(17, operator, 5)) == ["22", "12", "85", "3", "2"]
  expect operators.map(operator => answer(-17, operator, 5)) == ["-12", "-22", "-85", "-3", "-2"]
}

test "each comparison" {
  operators: List<Operator> = [:equal, :unequal, :less, :at_most, :greater, :at_least]
  expect operators.filter(operator => answer(1, operator, 1) == "true")
    == [:equal, :at_most, :at_least]
  expect operators.filter(operator => answer(1, operator, 2) == "true")
    == [:unequal, :less, :at_most]
}

test "what can't be worked out is explained" {
  expect answer(1, :divide, 0) == "A number can't be divided by zero."
  expect answer(1, :remainder, 0) == "A number can't be divided by zero."
  expect answer(1, :both, 1) == "This needs true or false, but 1 is a number."
  expect answer(Int.max_value(), :plus, 1) == too_big
  expect answer(Int.min_value(), :divide, -1) == too_big
  expect answer(Int.min_value(), :remainder, -1) == "0"
  expect negative(literal(:number(Int.min_value()))) fails Problem { .. }
}

test "no two numbers cause a panic" (left: Int, operator: Operator, right: Int) {
  expect not answer(left, operator, right).is_empty()
}

test "a settled `and` or `or` shows that its right side was skipped" {
  (yes, no) = (literal(:truth(true)), literal(:truth(false)))
  expect short_circuit(:both, no)?.working.text() == "false and …"
  expect short_circuit(:either, yes)?.working.text() == "true or …"
  expect short_circuit(:both, yes) is none and short_circuit(:either, no) is none
}
