// Why a step ran: the test that decided its line, or else the call that it's in.
import ../history/recording { Recording }
import ../language/flowchart { Flowchart }
import ./leads { Lead }

// Whether the write is an earlier test, in that step's very call, that decides the step's line.
spec fn is_deciding(recording: Recording, chart: Flowchart, position: Int, id: Int) -> Bool {
  recording.ledger.writes.get(id) is some(write)
    and write.cell == :decision
    and write.step < position
    and recording.steps.get(write.step) is some(test)
    and recording.steps.get(position) is some(step)
    and test.call == step.call
    and chart.decides(test.line, step.line)
}

spec fn is_reason_of_step(
  recording: Recording,
  chart: Flowchart,
  position: Int,
  reason: Lead?,
) -> Bool {
  step = recording.steps.get(position) else return false
  if step.kind is :start | :finish { return reason is none }
  if reason is some(:write(latest)) {
    return is_deciding(recording, chart, position, latest)
      and every later in latest + 1..recording.ledger.writes.size {
        not is_deciding(recording, chart, position, later)
      }
  }

  (every id in 0..recording.ledger.writes.size { not is_deciding(recording, chart, position, id) })
    and (if step.depth == 0 {
      reason is none
    } else {
      reason is some(:call(call)) and call == step.call
    })
}

// The start and a normal finish run no line. Where a program stopped, it's still on its last step.
pub spec fn is_reason(
  recording: Recording,
  chart: Flowchart,
  position: Int,
  reason: Lead?,
) -> Bool {
  if recording.steps.get(position)?.kind == :finish and recording.problem is not none {
    is_reason_of_step(recording, chart, position - 1, reason)
  } else {
    is_reason_of_step(recording, chart, position, reason)
  }
}

pub fn reason_for(recording: Recording, chart: Flowchart, position: Int) -> Lead? {
  require 0 <= position < recording.steps.size
  claim every reason: Lead? {
    (result == reason) == is_reason(recording, chart, position, reason)
  }

  // Following reasons always goes back in time, so it never goes round in a circle.
  claim if result is some(lead) { lead.step(recording) is some(step) and step < position }

  has_stopped = position == recording.last_position() and recording.problem is not none
  reason_of_step(recording, chart, if has_stopped { position - 1 } else { position })
}

fn reason_of_step(recording: Recording, chart: Flowchart, position: Int) -> Lead? {
  require 0 <= position < recording.steps.size
  claim is_reason_of_step(recording, chart, position, result)

  step = recording.steps[position]
  if step.kind is :start | :finish { return none }

  deciders = chart.deciders(step.line)
  calling_step = recording.calls[step.call].calling_step
  call_began = recording.steps[calling_step else 0].moment
  for id in reverse call_began..step.moment {
    write = recording.ledger.writes[id]
    if write.cell != :decision { continue }
    test = recording.steps[write.step]
    if test.call == step.call and deciders.has(test.line) { return :write(id) }
  }

  if calling_step is none { none } else { :call(step.call) }
}
