import ../helpers/runs { complaint }

test "an else-if is a branch inside a branch, with its own line" {
  inner = Statement {
    line: 3,
    command: :branch(:variable("b"), [], [Statement { line: 5, command: :print([:words("c")]) }]),
  }

  expect parse("if a\n\nelse if b\nelse\n  print(\"c\")\nend").main
    == [Statement { line: 1, command: :branch(:variable("a"), [], [inner]) }]
}

test "a function's end is runnable unless it follows a return" {
  program = parse("def f(a, b)\n  return a\nend\n# note\ndef g()\nend\ng()")
  expect program.runnable_lines == Set.of([2, 6, 7])
  expect program.functions.get("f") is some(f) and f.parameters == ["a", "b"] and f.last_line == 3
}

test "a mistake is reported at its line" {
  expect complaint("x = 1\nwhile true\n  x = 2") == "2: This line begins a block that has no “end”."
  expect complaint("end") == "1: This “end” has no block to close."
  expect complaint("while true\nelse\nend") == "2: This “else” doesn't belong to an “if”."
  expect complaint("if x = 1\nend") == "1: A single “=” stores a value. To compare two, write “==”."
  expect complaint("return 1") == "1: “return” only works inside a function."
  expect complaint("if true\nbreak\nend") == "2: This only works inside a loop."
  expect complaint("x == 1") == "1: This value isn't used. Store it with “=”, or print it."
  expect complaint("1 = x") == "1: Only a variable or a slot can go before “=”."
  expect complaint("x = 1 2") == "1: Expected the end of the line, but found “2”."
  expect complaint("if true\n".repeat(500)).ends_with("This is nested too deeply.")
}

test "calls are checked, even those above their function" {
  expect complaint("f()\ndef f()\nend") == "none"
  expect complaint("f(1)\ndef f(a, b)\nend") == "1: f takes 2 values, but is given 1."
  expect complaint("\nx = len()") == "2: len takes 1 value, but is given 0."
  expect complaint("x = [g()]") == "1: There's no function called g."
  expect complaint("def len(a)\nend") == "1: There's already a function called len."
  expect complaint("def f(a, a)\nend") == "1: Two parameters are called a."
}

test "any jumble of words is read or refused, without a panic" (picks: List<u8>) {
  words = "def f ( ) [ ] , x 1 = + += not if elif else end for in to while return break print \n \n".split(
    ' '
  ).list()
  expect not complaint(picks.map(pick => words[Int(pick) % words.size]).join(" ")).is_empty()
}
