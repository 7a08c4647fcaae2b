fn read(text: Str) -> Expression {
  var reader = LineReader(text, 1)
  expression = reader.expression()
  reader.need_end()
  expression
}

fn complaint(text: Str) -> Text {
  _ = read(text) catch error { return error.message }
  "none"
}

test "operators bind as they do in arithmetic" {
  (a, b, c) = (Expression.variable("a"), Expression.variable("b"), Expression.variable("c"))
  expect read("a + b * c") == :binary(:plus, a, :binary(:times, b, c))
  expect read("a - b - c") == :binary(:minus, :binary(:minus, a, b), c)
  expect read("not a < b and c") == :binary(:both, :opposite(:binary(:less, a, b)), c)
  expect read("-a[b][c]") == :negative(:slot(:slot(a, b), c))
  expect read("f([], (a))") == :call("f", [:list([]), :group(a)])
}

test "a mistake is explained" {
  expect complaint("1 +") == "Expected a value, but the line ends."
  expect complaint("[1 2]") == "Expected “,” or “]”, but found “2”."
  expect complaint("a = 1") == "A single “=” stores a value. To compare two, write “==”."
  expect complaint("a;") == "Pebble doesn't use the character “;”."
  expect complaint(`"a`) == "These words need a closing quote."
  expect complaint(`"a"`) == "Words in quotes can only go in print(…)."
  expect complaint("9".repeat(20)) == "That number is too big."
  expect complaint("(".repeat(5000)) == "This line is too long. Split it up."
}
