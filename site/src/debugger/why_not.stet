// The lines that never ran, and what kept a run from each.
import ../history/recording { Recording }
import ../language/flowchart { Flowchart }
import ../language/syntax { Program }

// Why there's no test to follow.
pub type Excuse = unreachable | never_called(function: Text) | stopped_first

// `test` is the write in which the test came out.
pub type Answer = turned_away(test: Int) | excused(Excuse)

// The statements that never began. A function's `end` can run too, but isn't one.
pub fn dimmed_lines(program: Program, recording: Recording) -> Set<Int> {
  claim every line: Int {
    result.has(line)
      == (program.runnable_lines.has(line)
        and (every _, function in program.functions { function.last_line != line })
        and every step in recording.steps { step.kind != :line or step.line != line })
  }

  var dimmed = copy program.runnable_lines
  for _, function in program.functions { _ = dimmed.swap_remove(function.last_line) }
  for step in recording.steps {
    if step.kind == :line { _ = dimmed.swap_remove(step.line) }
  }

  dimmed
}

// `gates` are a line, and the dimmed test lines through which it's decided. `tests` decide a gate.
data Approach { gates: List<Int>, tests: Set<Int> }

// The first is the line, and each other is a dimmed line that decides one before it.
spec fn are_gates(chart: Flowchart, dimmed: Set<Int>, line: Int, gates: [Int]) -> Bool {
  gates.first() == line and every later in 1..gates.size {
    dimmed.has(gates[later])
      and any earlier in 0..later { chart.decides(gates[later], gates[earlier]) }
  }
}

fn approach_to(chart: Flowchart, dimmed: Set<Int>, line: Int) -> Approach {
  claim are_gates(chart, dimmed, line, result.gates)
  claim every test: Int {
    result.tests.has(test) == any gate in result.gates { chart.decides(test, gate) }
  }

  // No gate is missed.
  claim every test in result.tests {
    if dimmed.has(test) { result.gates.has(test) }
  }

  var gates: List<Int> = [line], tests = Set<Int>(), next = 0
  while next < gates.size {
    invariant every test: Int {
      tests.has(test) == any done in 0..next { chart.decides(test, gates[done]) }
    }

    invariant every test in tests {
      if dimmed.has(test) { gates.has(test) }
    }

    spec (gates_before, tests_before) = (gates, tests)
    deciders = chart.deciders(gates[next])
    for test in deciders {
      invariant are_gates(chart, dimmed, line, gates)
      invariant every other: Int {
        tests.has(other)
          == (tests_before.has(other) or (deciders.has(other) and not _rest.has(other)))
      }

      if dimmed.has(test) and not tests.has(test) { gates.push(test) }
      tests.add(test)
    }

    next += 1
  }

  Approach { gates, tests }
}

// Whether the write is a test that decides one of the gates.
spec fn is_test_of(recording: Recording, chart: Flowchart, gates: [Int], id: Int) -> Bool {
  recording.ledger.writes.get(id) is some(write)
    and write.cell == :decision
    and recording.steps.get(write.step) is some(step)
    and any gate in gates { chart.decides(step.line, gate) }
}

// Whether the test's outcome left a way for its call to end without that line.
spec fn came_out_away(recording: Recording, chart: Flowchart, id: Int, line: Int) -> Bool {
  recording.ledger.writes.get(id) is some(write)
    and write.cell == :decision
    and recording.steps.get(write.step) is some(step)
    and not chart.must_lead(step.line, write.value == :truth(true), line)
}

spec fn is_turning_test(recording: Recording, chart: Flowchart, gates: [Int], id: Int) -> Bool {
  is_test_of(recording, chart, gates, id)
    and (every later in id + 1..recording.ledger.writes.size {
      not is_test_of(recording, chart, gates, later)
    })
    and every gate in gates { came_out_away(recording, chart, id, gate) }
}

// The run's last test that decides the line, directly or through dimmed ones, if it came out away.
fn turning_test(recording: Recording, chart: Flowchart, dimmed: Set<Int>, line: Int) -> Int? {
  claim every id: Int {
    (result == id) == is_turning_test(recording, chart, approach_to(chart, dimmed, line).gates, id)
  }

  claim if result is some(id) { came_out_away(recording, chart, id, line) }

  Approach { gates, tests } = approach_to(chart, dimmed, line)
  writes = recording.ledger.writes
  last = try writes.find_last_where(
    write => write.cell == :decision and tests.has(recording.steps[write.step].line)
  )
  (test, outcome) = (recording.line_of(last), writes[last].value == :truth(true))
  if gates.any(gate => chart.is_bound(test, outcome, gate)) { none } else { last }
}

pub fn why_not(program: Program, recording: Recording, chart: Flowchart, line: Int) -> Answer {
  // It follows the last test that decides a gate, exactly when that came out away from them all.
  claim every id: Int {
    (result == :turned_away(id)) == is_turning_test(
      recording,
      chart,
      approach_to(chart, dimmed_lines(program, recording), line).gates,
      id,
    )
  }

  // Nobody is sent to a test that was leading to their line, or told that a function that ran
  // didn't.
  claim if result is :turned_away(id) { came_out_away(recording, chart, id, line) }
  claim if result is :excused(:never_called(name)) {
    every call in recording.calls { call.function != name }
  }

  dimmed = dimmed_lines(program, recording)
  if turning_test(recording, chart, dimmed, line) is some(test) { return :turned_away(test) }
  if not chart.can_reach(line) { return :excused(:unreachable) }
  if program.function_at(line) is some(name)
      and not recording.calls.any(call => call.function == name) {
    return :excused(:never_called(name))
  }

  :excused(:stopped_first)
}
