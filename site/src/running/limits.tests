import ../debugger/output { printed_text }
import ../helpers/runs { recorded }
import ../history/recording { Recording }
import ../model/programs { random_program }
import ./statements { recorded_within }

// The page can't know whether a program would have ended, so a cut-off has to allow for both.
fn expect_cut_off(recording: Recording, limit: Str) {
  message = recording.problem?.message else ""
  expect message.contains("the limit {limit}")
  expect message.contains("may never end") and message.contains("may just be too big for this page")

  advice = "A call on a line of its own, inside fewer blocks, takes less room."
  expect message.contains(advice) == limit.starts_with("on nested code")
}

test "a recursion that ends is finished, or is told which limit it met" (
  calls: u8,
  blocks: u8,
  brackets: u8,
) {
  (around, inside) = (Int(blocks) % 12, Int(brackets) % 12)
  call = "{"(".repeat(inside)}f(n - 1){")".repeat(inside)}"
  body = "{"if true; ".repeat(around)}return {call}{"; end".repeat(around)}"
  recording = recorded("def f(n); if n == 0; return 0; end; {body}; end; f({255 - calls})")
  if recording.problem is none { return }

  // This is how many calls the page draws above the main program.
  reached = recording.steps[recording.last_position()].depth
  expect_cut_off(
    recording,
    if reached == 200 { "of 200 nested calls" } else { "on nested code, {reached} calls deep" },
  )
}

test "a run that meets the limit on values says so, wherever it is" (seed: Int, effort: u16) {
  source = random_program(seed)
  part = recorded_within(source, effort % 2000)
  if part.problem != recorded(source).problem { expect_cut_off(part, "on values") }
}

test "a run that meets the limit on steps says so, in a loop or a recursion" {
  set_time_limit(120s)
  source = each(
    "for i in 1 to 30000; end",
    "def f(n); if n < 2; return n; end; return f(n - 1) + f(n - 2); end; f(20)",
  )
  expect_cut_off(recorded(source), "of 20,000 steps")
}

test "ordinary recursion gets its 200 calls, and no more" {
  body = each(
    "if n == 1; return 1; else; return n + f(n - 1); end",
    "if n == 1; return 1; end; return f(n - 1) + n",
    "r = 0; if n > 1; r = f(n - 1); end; return (r + n) % 99999",
  )
  expect printed_text(recorded("def f(n); {body}; end; print(f(200))")) == ["20100"]
  expect_cut_off(recorded("def f(n); {body}; end; print(f(201))"), "of 200 nested calls")
}

test "ordinary arithmetic gets its 20,000 steps" {
  set_time_limit(120s)
  squares = recorded("s = 0; for i in 1 to 9000; s = s + i * i; end; print(s)")
  expect printed_text(squares) == ["243040501500"] and squares.last_position() == 18_004

  // Its last line is step 20,000, and the finish comes after that.
  longest = recorded("s = 0; for i in 1 to 9999; s = (s * 31 + i * i) % 1000; end")
  expect longest.problem is none and longest.last_position() == 20_001
}
