import ../helpers/runs { recorded }
import ./breakpoints { Breakpoint, survey }

fn tally(source: Str, line: Int, condition: Str, watch: Str = "") -> Tally? {
  survey(recorded(source), [Breakpoint { line, condition, watch }]).tallies.get(line)
}

fn only(topic: Topic, skipped: Int, reason: Str) -> Map<Topic, Complaint> {
  Map.of([topic], key => (key, Complaint { reason, skipped }))
}

const no_calls =
  "A breakpoint can use variables, slots and len(…), but can't make lists or call functions."

test "a condition sees the values from before its line runs" {
  source = "xs = [0]; while xs[0] < 3; xs[0] = xs[0] + 1; end"
  expect tally(source, 3, "xs[len(xs) - 1] == 0") == Tally { visits: 3, hits: 1 }
  expect tally(source, 3, "not (-xs[0] > -3)") == Tally { visits: 3, hits: 0 }
}

test "a condition that can't be checked doesn't stop, and says why" {
  source = "for i in 1 to 2; end"
  expect tally(source, 1, "i == 1")
    == Tally { visits: 3, hits: 1, complaints: only(:condition, 1, "i has no value here.") }
  expect tally(source, 1, "i ==")
    == Tally { visits: 3, complaints: only(:condition, 0, "Expected a value, but the line ends.") }
  expect tally("a = [1]; b = 1", 2, "pop(a) == 1")?.complaints == only(:condition, 1, no_calls)
}

test "a value that can't be watched says why, even where the condition is false" {
  source = "xs = [4, 4, 6]; for i in [0, 7, 1, 8, 2]; print(i); end"
  (watch, complaints) = each(
    ("xs[i]", only(:watch, 2, "xs has no slot 7. Its slots go from 0 to 2.")),
    ("xs", only(:whole_list, 5, "This is a whole list. Watch a slot or len(…) instead.")),
    ("pop(xs)", only(:watch, 5, no_calls)),
    ("[i]", only(:watch, 5, no_calls)),
    ("xs +", only(:watch, 0, "Expected a value, but the line ends.")),
  )
  expect tally(source, 3, "false", watch: watch) == Tally { visits: 5, complaints }
}

test "no complaint hides another" {
  found = tally("for i in 1 to 3; xs = [i]; end", 2, "1 / (i - 3) < 0", watch: "xs")
  expect found?.complaints == Map.of(
    [
      (Topic.condition, 1, "A number can't be divided by zero."),
      (Topic.watch, 1, "xs has no value here."),
      (Topic.whole_list, 2, whole_list_advice),
    ],
    ((topic, skipped, reason)) => (topic, Complaint { reason, skipped }),
  )
}

test "text that can't be read is complained of on a line that never ran" {
  found = tally("if false; x = 1; end", 2, "(", watch: "x x") else panic("it has a breakpoint")
  expect found.visits == 0 and found.complaints.keys() == [:condition, :watch]
}
