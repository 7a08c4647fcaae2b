// Why a step ran: the test that decided its line, or else the call that it's in.
import ../history/recording { Recording }
import ../language/flowchart { Flowchart }
import ./leads { Lead }

// The start and a normal finish run no line. Where a program stopped, it's still on its last step.
pub fn reason_for(recording: Recording, chart: Flowchart, position: Int) -> Lead? {
  has_stopped = position == recording.last_position() and recording.problem is not none
  step = recording.steps[if has_stopped { position - 1 } else { position }]
  if step.kind is :start | :finish { return none }

  deciders = chart.deciders(step.line)
  calling_step = recording.calls[step.call].calling_step
  call_began = recording.steps[calling_step else 0].moment
  for id in reverse call_began..step.moment {
    write = recording.ledger.writes[id]
    if write.cell != :decision { continue }
    test = recording.steps[write.step]
    if test.call == step.call and deciders.has(test.line) { return :write(id) }
  }

  if calling_step is none { none } else { :call(step.call) }
}
