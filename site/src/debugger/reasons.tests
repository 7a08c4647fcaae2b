import ../helpers/runs { charted, parsed, reason_text }
import ../model/deciding { plain_deciders, plain_reason }
import ../model/plain { plain_run }
import ../model/programs { branching_program, random_program }

fn reasons(source: Str, positions: [Int]) -> List<Text> {
  (recording, chart) = charted(source)
  positions.map(
    position => reason_for(recording, chart, position).map(lead => reason_text(recording, lead))
      else "none"
  )
}

test "in a recursion, a reason is a test in that very call, or the call itself" {
  source = "def f(n); if n == 0; return 0; end; r = f(n - 1); return r + n; end; print(f(2))"
  expect reasons(source, [10, 11, 9]) == ["2: line 2 false", "2: line 2 false", "4: line 2 false"]
  expect reasons(source, [6, 2]) == ["5: line 5 f(0)", "1: line 8 f(2)"]
  expect reasons(source, [0, 1, 12, 13]) == ["none", "none", "none", "none"]
}

test "a test that didn't continue or break is the reason for the rest of its loop" {
  source = `for x in [1, 2, 9, 4]; if x == 1; continue; end; if x > 5; break; end; print(x); end; print("done")`
  expect reasons(source, [7, 6, 5]) == ["6: line 5 false", "5: line 2 false", "4: line 1 true"]
  expect reasons(source, [8, 4, 1, 12]) == ["6: line 5 false", "2: line 2 true", "none", "none"]
}

test "a test's step is the one where it comes out, after any call in it" {
  source = `def big(n); return n > 9; end; x = 5; if x < 0; print("low"); else if big(x); `
    + `print("high"); else; print("middle"); end`
  expect reasons(source, [6, 3, 5]) == ["5: line 7 false", "2: line 5 false", "2: line 5 false"]
}

test "a function's end has a reason like any other line" {
  expect reasons("def f(n); if n > 0; return; end; end; f(0)", [3]) == ["2: line 2 false"]
  expect reasons("def f(n); if n > 0; n = 0; end; end; f(0)", [3]) == ["1: line 6 f(0)"]
}

test "a line after a long loop has the reason that the loop had" {
  set_time_limit(120s)
  source = `x = 1; if x > 0; for i in 1 to 9000; x = x + 1; end; print("done"); end`
  expect reasons(source, [18_004, 18_003]) == ["2: line 2 true", "18001: line 3 true"]
}

test "a loop's last test isn't its own reason when the run is cut off just after it" {
  set_time_limit(120s)

  // The test at step 20,000 comes out false, and there's no room for the next line.
  source = "s = 0; for i in 1 to 9999; s = i; end; print(s)"
  expect reasons(source, [20_001]) == ["19998: line 2 true"]
}

test "each step has the model's reason, and no test that turned away is one" (seed: Int) {
  source = if each(true, false) { branching_program(seed) } else { random_program(seed) }
  (recording, chart) = charted(source)
  (program, model) = (parsed(source), plain_run(source))
  deciders = Map.of(program.runnable_lines.keys(), line => (line, plain_deciders(program, line)))
  expect recording.steps.size == model.pauses.size
  for position, step in recording.steps {
    reason = reason_for(recording, chart, position)
    expect reason.map(lead => lead.position(recording)) == plain_reason(model, deciders, position)
    if reason is some(:write(id)) {
      toward = deciders[step.line][recording.line_of(id)]
      expect recording.ledger.writes[id].value == :truth(toward)
    }
  }
}
