// The lines that never ran, and what kept a run from each.
import ../history/recording { Recording }
import ../language/flowchart { Flowchart }
import ../language/syntax { Program }

// Why there's no test to follow.
pub type Excuse = unreachable | never_called(function: Text) | stopped_first

// `test` is the write in which the test came out.
pub type Answer = turned_away(test: Int) | excused(Excuse)

// The statements that never began. A function's `end` can run too, but isn't one.
pub fn dimmed_lines(program: Program, recording: Recording) -> Set<Int> {
  var dimmed = copy program.runnable_lines
  for _, function in program.functions { _ = dimmed.swap_remove(function.last_line) }
  for step in recording.steps {
    if step.kind == :line { _ = dimmed.swap_remove(step.line) }
  }

  dimmed
}

// `gates` are a line, and the dimmed test lines through which it's decided. `tests` decide a gate.
data Approach { gates: List<Int>, tests: Set<Int> }

fn approach_to(chart: Flowchart, dimmed: Set<Int>, line: Int) -> Approach {
  var gates: List<Int> = [line], tests = Set<Int>(), next = 0
  while next < gates.size {
    for test in chart.deciders(gates[next]) {
      if dimmed.has(test) and not tests.has(test) { gates.push(test) }
      tests.add(test)
    }

    next += 1
  }

  Approach { gates, tests }
}

// The run's last test that decides the line, directly or through dimmed ones, if it came out away.
fn turning_test(recording: Recording, chart: Flowchart, dimmed: Set<Int>, line: Int) -> Int? {
  Approach { gates, tests } = approach_to(chart, dimmed, line)
  writes = recording.ledger.writes
  last = try writes.find_last_where(
    write => write.cell == :decision and tests.has(recording.steps[write.step].line)
  )
  (test, outcome) = (recording.line_of(last), writes[last].value == :truth(true))
  if gates.any(gate => chart.is_bound(test, outcome, gate)) { none } else { last }
}

pub fn why_not(program: Program, recording: Recording, chart: Flowchart, line: Int) -> Answer {
  dimmed = dimmed_lines(program, recording)
  if turning_test(recording, chart, dimmed, line) is some(test) { return :turned_away(test) }
  if not chart.can_reach(line) { return :excused(:unreachable) }
  if program.function_at(line) is some(name)
      and not recording.calls.any(call => call.function == name) {
    return :excused(:never_called(name))
  }

  :excused(:stopped_first)
}
