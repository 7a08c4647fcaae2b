import ../helpers/runs { parsed, recorded }
import ./machine { max_effort }

// The recording of a run that has only a little effort left to spend. It's here, and not in
// helpers/, since it needs `run_main`.
pub fn recorded_within(source: Str, effort: u16) -> Recording {
  program = parsed(source)
  var machine = Machine(program)
  machine.spend(max_effort - Int(effort))
  problem = run_main(edit machine, program.main)
  machine.finish(problem)
}

// All that the program prints, and then its problem if it has one.
fn outcome(source: Str) -> Text {
  recording = recorded(source)
  var parts = recording.output.flat_map(line => line.items).map(item => match item {
    :words(words) => words
    :value(write) => recording.ledger.writes[write].value.text()
  })

  if recording.problem is some(problem) { parts.push(problem.message) }
  parts.join(" ")
}

test "branches and loops" {
  expect outcome("for i in 2 to 4; print(i); end; print(i)") == "2 3 4 4"
  expect outcome("for i in 2 to 1; print(i); end; for x in []; print(x); end") == ""
  expect outcome(
    `for x in [1, 2, 3]; if x == 1; print("a"); else if x == 2; print("b"); else; print("c"); end; end`
  ) == "a b c"
  expect outcome(
    "n = 0; while true; n = n + 1; if n == 2; continue; end; if n > 3; break; end; print(n); end"
  ) == "1 3"
  expect outcome("print(false and 1 / 0 == 1, true or 1 / 0 == 1, not true or true)")
    == "false true true"
}

test "a count can end at the largest number" {
  expect outcome("for i in {Int.max_value()} to {Int.max_value()}; end; print(\"done\")") == "done"
}

test "a count takes each number from its first to its last, and then goes on" (drawn: Int) {
  last = each(drawn, Int.min_value(), -1, Int.max_value() - 1, Int.max_value())
  first = last.checked_sub(each(-1..3)) else return
  var expected = ""
  for number in first..=last { expected += "{number} " }

  // The lowest number can only be written as a sum.
  (from, to) = ("{first / 2} + {first - first / 2}", "{last / 2} + {last - last / 2}")
  expect outcome("for i in {from} to {to}; print(i); end; print(\"done\")") == "{expected}done"
}

test "functions have their own variables" {
  expect outcome(
    "def f(n); if n < 2; return 1; end; return f(n - 1) * n; end; n = 5; print(f(n), n)"
  ) == "120 5"
  expect outcome("def first(xs); for x in xs; return x; end; end; print(first([4, 5]))") == "4"
  expect outcome("def f(); print(x); end; x = 1; f()")
    == "x has no value here. A function only sees its own variables, so pass it in."
  expect outcome("def f(); end; f(); x = f()") == "f didn't return a value, so there's none to use."
}

test "a list is shared until it's copied" {
  expect outcome(
    "a = [1]; b = a; c = copy(a); b[0] = 2; push(b, 3); print(a[0], len(a), c[0], len(c))"
  ) == "2 2 1 1"
  expect outcome("a = [1, 2]; print(pop(a), len(a)); print(a[1])")
    == "2 1 a has no slot 1. Its slots go from 0 to 0."
  expect outcome("a = []; pop(a)") == "a is empty, so there's nothing to pop."
  expect outcome("a = 1; a[0] = 1") == "This needs a list, but a is a number."
}

test "a line is resumed after each of its calls" {
  steps = recorded("def f(); return 1; end; x = f() + f()").steps
  expect steps.map(step => "{step.kind.name} {step.line} {step.call}").join(", ")
    == "start 0 0, line 4 0, line 2 1, resume 4 0, line 2 2, resume 4 0, finish 0 0"
}

test "a runaway program is cut off" {
  set_time_limit(120s)
  expect outcome("while true; end")
    == "The program met the limit of 20,000 steps. It may never end, or it may just be too big for this page."
  expect outcome("def f(); f(); end; f()")
    == "The program met the limit of 200 nested calls. It may never end, or it may just be too big for this page."
  expect outcome("a = []; while true; push(a, 1); a = copy(a); end")
    .starts_with("The program met the limit on values")
  expect outcome("def f(); return {"-".repeat(200)}f(); end; f()")
    .starts_with("The program met the limit on nested code")
}

test "values that are made while a recursion unwinds count toward the limit" {
  set_time_limit(120s)
  function = "def f(n, xs); if n == 0; return xs; end; return copy(f(n - 1, xs)); end"
  expect outcome("{function}; xs = []; for i in 1 to 3000; push(xs, i); end; ys = f(100, xs)")
    .starts_with("The program met the limit on values")
}

test "a correct recursion that's cut off is told how to take less room, and that works" {
  (head, tail) = ("def j(n); if n == 1; return 1; end", "end; print(j(100))")
  message = outcome("{head}; return (j(n - 1) + 3 - 1) % n + 1; {tail}")
  for part in [" 92 calls", "may just be too big", "on a line of its own"] {
    expect message.contains(part)
  }

  expect outcome("{head}; r = j(n - 1); return (r + 3 - 1) % n + 1; {tail}") == "91"
}
