import ../helpers/runs { recorded, stops }

const fibonacci = "def f(n); if n < 2; return n; end; return f(n - 1) + f(n - 2); end; x = f(4)"

test "a condition sees the variables of the call that's running" {
  recording = recorded(fibonacci)
  found = stops(recording, [Breakpoint { line: 5, condition: "n != 3" }], :forward)
  expect found.map(position => recording.calls[recording.steps[position].call].title)
    == ["f(4)", "f(2)", "f(2)"]
}

test "the first and last lines are hit from both sides" {
  breakpoints = [Breakpoint { line: 1 }, Breakpoint { line: 2 }]
  expect stops(recorded("a = 1; b = 2"), breakpoints, :forward) == [1, 2]
  expect stops(recorded("a = 1; b = 1 / 0"), breakpoints, :backward) == [2, 1]
}

test "backward meets the same hits as forward" (picks: List<(u8, u8)>) {
  texts = ["", "n == 2", "n % 2 == 1", "1 / n == 1", "x > 0", "("]
  breakpoints =
    picks.map(((line, text)) => Breakpoint { line: line % 8, condition: texts[text % 6] })
  recording = recorded(fibonacci)
  expect stops(recording, breakpoints, :backward)
    == stops(recording, breakpoints, :forward).reversed()
}
