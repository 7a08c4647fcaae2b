import ../helpers/runs { charted, parsed, reason_text, with_newlines }
import ../model/deciding { plain_turning_step, plain_unreachable }
import ../model/plain { plain_run }
import ../model/programs { branching_program, random_program }

// Each dimmed line with its answer, as in "4 <- 5: line 3 false" or "3 unreachable".
fn answers(source: Str) -> List<Text> {
  program = parsed(source)
  (recording, chart) = charted(source)
  dimmed_lines(program, recording)
    .keys()
    .sorted()
    .map(line => match why_not(program, recording, chart, line) {
      :turned_away(test) => "{line} <- {reason_text(recording, :write(test))}"
      :excused(:never_called(name)) => "{line} {name} never called"
      :excused(:unreachable) => "{line} unreachable"
      :excused(:stopped_first) => "{line} stopped"
    })
}

test "blanks, comments, def, end and a bare else are never dimmed" {
  expect answers("") == []
  expect answers("def f(); ; # note; end; if true; x = 1; else; end") == []
  expect answers("if true; else if true; end") == ["2 <- 1: line 1 true"]
}

test "each branch that wasn't taken leads to its own test" {
  source = `def big(n); return n > 9; end; x = 5; if x < 0; print("low"); else if big(x); `
    + `print("high"); else; print("middle"); end`
  expect answers(source) == ["6 <- 2: line 5 false", "8 <- 5: line 7 false"]
}

test "a line is decided through a test that never ran, by the last test of the run" {
  source = "c = 0; for x in [4, 7]; if x / 2 == 0; if x > 0; c = c + 1; end; end; end; print(c)"
  expect answers(source) == ["4 <- 5: line 3 false", "5 <- 5: line 3 false"]
  expect answers("def f(n); if n > 5; n = 0; end; end; f(1); f(2)") == ["3 <- 6: line 2 false"]
}

test "with no test that turned away, the first true excuse is given" {
  source = "def g(); return 1; print(2); end; for i in 1 to 2; if i == 2; x = 1 / 0; print(g()); end; end; print(3)"
  expect answers(source) == ["2 g never called", "3 unreachable", "8 stopped", "11 stopped"]
  expect answers("for i in [1]; if true; break; else; continue; end; x = 1; end")
    == ["5 <- 2: line 2 true", "7 unreachable"]
}

test "a test that never came out, or that was leading to the line, isn't followed" {
  expect answers("for i in [1, 0]; if i == 0; if 1 / i > 0; x = 1; end; end; end") == ["4 stopped"]

  // Line 2 turned away from line 10 directly, but was leading to line 6, which also decides it.
  source = "def f(a); if a; x = 1; else; x = 1 / 0; if a; return; end; end; x = 2; end; f(false)"
  expect answers(source) == ["3 <- 2: line 2 false", "6 stopped", "7 stopped", "10 stopped"]
}

test "the dimmed lines and their answers are the model's" (seed: Int) {
  source = if each(true, false) { branching_program(seed) } else { random_program(seed) }
  (recording, chart) = charted(source)
  (program, model) = (parsed(source), plain_run(source))
  (dimmed, unreachable) = (dimmed_lines(program, recording), plain_unreachable(program))
  var function: Text? = none
  for index, text in with_newlines(source).lines() {
    line = index + 1
    if text.strip_prefix("def ") is some(heading) { function = Text(heading.cut('(').0) }
    if program.functions.any((_, other) => other.last_line == line) { function = none }
    is_statement = text != "end" and text != "else" and not text.starts_with("def ")
    expect dimmed.has(line) == (is_statement and not model.has_begun(line))
    if not dimmed.has(line) { continue }

    answer = why_not(program, recording, chart, line)
    if plain_turning_step(program, model, line) is some(step) {
      expect answer is :turned_away(test) and recording.position_of(test) == step
    } else if unreachable.has(line) {
      expect answer == :excused(:unreachable)
    } else if function is some(name) and not model.has_begun(program.functions[name].body[0].line) {
      expect answer == :excused(:never_called(name))
    } else {
      // Nobody is told that a program stopped when it finished.
      expect answer == :excused(:stopped_first) and model.has_crashed
    }
  }
}

test "the branching programs get every kind of answer" {
  all = List.filled_by(100, seed => answers(branching_program(seed)))
  for kind in ["true", "false", "unreachable", "never called", "stopped"] {
    expect all.count(found => found.any(answer => answer.ends_with(kind))) >= 10
  }
}
