fn error_in(text: Str) -> Text {
  _ = read_expression(text) catch error { return error.message }
  "none"
}

test "operators bind as they do in arithmetic" {
  (a, b, c) = (Expression.variable("a"), Expression.variable("b"), Expression.variable("c"))
  expect read_expression("a + b * c") == :binary(:plus, a, :binary(:times, b, c))
  expect read_expression("a - b - c") == :binary(:minus, :binary(:minus, a, b), c)
  expect read_expression("not a < b and c") == :binary(:both, :opposite(:binary(:less, a, b)), c)
  expect read_expression("-a[b][c]") == :negative(:slot(:slot(a, b), c))
  expect read_expression("f([], (a))") == :call("f", [:list([]), :group(a)])
}

test "a mistake is explained" {
  expect error_in("1 +") == "Expected a value, but the line ends."
  expect error_in("[1 2]") == "Expected “,” or “]”, but found “2”."
  expect error_in("a = 1") == "A single “=” stores a value. To compare two, write “==”."
  expect error_in("a;") == "Pebble doesn't use the character “;”."
  expect error_in(`"a`) == "These words need a closing quote."
  expect error_in(`"a"`) == "Words in quotes can only go in print(…)."
  expect error_in("9".repeat(20)) == "That number is too big."
  expect error_in("(".repeat(5000)) == "This line is too long. Split it up."
}
