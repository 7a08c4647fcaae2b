import ../helpers/runs { recorded, with_newlines }
import ../language/syntax { Operator }
import ../model/programs { random_program }
import ./breakpoints { Breakpoint, survey }
import ./tallies { Tally }

test "an `and` or an `or` that's settled by its left side leaves its right side alone" {
  recording = recorded("xs = [1, 10]; for i in 0 to 2; print(i); end")
  (condition, hits) = each(("i >= len(xs) or xs[i] > 9", 2), ("i < len(xs) and xs[i] > 9", 1))
  expect survey(recording, [Breakpoint { line: 3, condition }]).tallies[3]
    == Tally { visits: 3, hits }
}

test "whatever is typed in either box, its line's visits are counted" (
  picks: List<u8>,
  stray: Text,
) {
  words = `xs i len ( ) [ ] , 0 - / == = < not and " #`.split(' ').list()
  jumble = picks.map(pick => words[Int(pick) % words.size]).join(" ")
  text: Text = each(jumble, jumble + stray, "{"-".repeat(246)}i == 1")
  breakpoint = each(Breakpoint { line: 3, condition: text }, Breakpoint { line: 3, watch: text })
  recording = recorded("xs = [1]; for i in 0 to 1; print(i); end")
  expect survey(recording, [breakpoint]).tallies[3].visits == 2
}

const operands: List<Text> = [
  "0", "n", "-n", "big", "-big - 1", "t", "(not t)", "xs", "xs[1][0]", "xs[n]", "n[0]", "len(xs)",
  "len(n)", "unset",
]

test "a condition gets the answer or the complaint that an `if` would" {
  (left, right) = (operands[each(0..operands.size)], operands[each(0..operands.size)])
  for operator in Operator.all {
    joined = "({left}) {operator.symbol} ({right})"
    for condition in [joined, "({joined}) > 0"] {
      recording = recorded(
        "n = 2; big = {Int.max_value()}; t = true; xs = [n, [-1]]; if {condition}; print(); end"
      )
      tally = survey(recording, [Breakpoint { line: 5, condition }]).tallies[5]
      expect tally.hits == recording.output.size
      expect tally.complaints.get(:condition)?.reason == recording.problem?.message
    }
  }
}

// Whether it neither makes a list nor calls anything but `len`.
fn is_allowed(condition: Str) -> Bool {
  not ["f(", "h(", "copy(", " [", "([", "-["].any(sign => " {condition}".contains(sign))
}

test "a breakpoint with its own `if`'s condition is hit just when that's taken" (seed: Int) {
  source = random_program(seed)
  var breakpoints = List<Breakpoint>()
  for index, text in with_newlines(source).lines() {
    if text.strip_prefix("if ") is some(condition) and is_allowed(condition) {
      breakpoints.push(Breakpoint { line: index + 1, condition })
    }
  }

  recording = recorded(source)
  taken = recording.ledger.writes
    .filter(write => write.cell == :decision and write.value == :truth(true))
    .map(write => write.step)
    .filter(step => breakpoints.any(breakpoint => breakpoint.line == recording.steps[step].line))
  expect survey(recording, breakpoints).hits.positions == taken
}

test "a box that calls print is told that it can't call functions" {
  tally = survey(recorded("x = 1"), [Breakpoint { line: 1, condition: "print(1)" }]).tallies[1]
  expect tally.complaints.get(:condition) is some(complaint)
    and complaint.reason.ends_with("can't make lists or call functions.")
}
