import ../running/statements { recorded }
import ./travel { Direction, destination }

const fibonacci = "def f(n); if n < 2; return n; end; return f(n - 1) + f(n - 2); end; x = f(4)"

// The positions where running stops, from one end of the run to the other.
pub fn stops(recording: Recording, breakpoints: [Breakpoint], direction: Direction) -> List<Int> {
  hits = survey(recording, breakpoints).hits
  var position = if direction == :forward { 0 } else { recording.last_position() }
  var found = List<Int>()
  loop {
    position = destination(recording.steps, hits, position, direction, :run)
    if position == 0 or position == recording.last_position() { return found }
    found.push(position)
  }
}

fn tally(source: Str, line: Int, condition: Str) -> Tally? {
  survey(recorded(source), [Breakpoint { line, condition }]).tallies.get(line)
}

test "a condition sees the variables of the call that's running" {
  recording = recorded(fibonacci)
  found = stops(recording, [Breakpoint { line: 5, condition: "n != 3" }], :forward)
  expect found.map(position => recording.calls[recording.steps[position].call].title)
    == ["f(4)", "f(2)", "f(2)"]
}

test "a condition sees the values from before its line runs" {
  source = "xs = [0]; while xs[0] < 3; xs[0] = xs[0] + 1; end"
  expect tally(source, 3, "xs[len(xs) - 1] == 0") == Tally { visits: 3, hits: 1 }
  expect tally(source, 3, "not (-xs[0] > -3)") == Tally { visits: 3, hits: 0 }
}

test "the first and last lines are hit from both sides" {
  breakpoints = [Breakpoint { line: 1 }, Breakpoint { line: 2 }]
  expect stops(recorded("a = 1; b = 2"), breakpoints, :forward) == [1, 2]
  expect stops(recorded("a = 1; b = 1 / 0"), breakpoints, :backward) == [2, 1]
}

test "a condition that can't be checked doesn't stop, and says why" {
  source = "for i in 1 to 2; end"
  expect tally(source, 1, "i == 1")
    == Tally { visits: 3, hits: 1, unknowns: 1, complaint: "i has no value here." }
  expect tally(source, 1, "i ==")
    == Tally { visits: 3, complaint: "Expected a value, but the line ends." }
  expect tally("a = [1]; b = 1", 2, "pop(a) == 1")?.unknowns == 1
}

test "backward meets the same hits as forward" (picks: List<(u8, u8)>) {
  texts = ["", "n == 2", "n % 2 == 1", "1 / n == 1", "x > 0", "("]
  breakpoints =
    picks.map(((line, text)) => Breakpoint { line: line % 8, condition: texts[text % 6] })
  recording = recorded(fibonacci)
  expect stops(recording, breakpoints, :backward)
    == stops(recording, breakpoints, :forward).reversed()
}
