// The proofs of where stepping over and out land, in terms of calls and lines. `destination` goes
// by depth alone, so these rest on how a recording's calls nest.
import ../history/recording { Recording }
import ./travel { Direction, Hits, destination }

// Stepping back out goes to the step that made the running call, unless a hit comes first.
pub proof fn back_out_goes_to_the_calling_step(recording: Recording, hits: Hits, from: Int) {
  require 0 <= from < recording.steps.size and recording.steps[from].depth > 0

  spec to = destination(recording.steps, hits, from, :backward, :out)
  claim hits.positions.has(to) or to == calling_step(recording, from)
  claim every passed in to + 1..from { passed != calling_step(recording, from) }
}

// Stepping out goes to just after the running call returns, unless a hit or the finish comes first.
pub proof fn out_goes_to_the_return(recording: Recording, hits: Hits, from: Int) {
  require 0 <= from < recording.steps.size and recording.steps[from].depth > 0

  spec to = destination(recording.steps, hits, from, :forward, :out)
  claim hits.positions.has(to) or to == recording.steps.size - 1 or is_return(recording, from, to)
  claim every passed in from + 1..to { not is_return(recording, from, passed) }
}

// Stepping over goes to the running call's next line, or out if it has no more.
pub proof fn over_goes_to_the_next_line(recording: Recording, hits: Hits, from: Int) {
  require 0 <= from < recording.steps.size

  spec to = destination(recording.steps, hits, from, :forward, :over)
  claim hits.positions.has(to)
    or to == recording.steps.size - 1
    or is_own_line(recording, from, to)
    or is_return(recording, from, to)
  claim every passed in from + 1..to {
    not is_own_line(recording, from, passed) and not is_return(recording, from, passed)
  }
}

// Stepping back over goes to where the running call last began a line, or back out if it hasn't.
pub proof fn back_over_goes_to_the_previous_line(recording: Recording, hits: Hits, from: Int) {
  require 0 <= from < recording.steps.size

  spec to = destination(recording.steps, hits, from, :backward, :over)
  claim hits.positions.has(to)
    or to == 0
    or is_own_line(recording, from, to)
    or to == calling_step(recording, from)
  claim every passed in to + 1..from {
    not is_own_line(recording, from, passed) and passed != calling_step(recording, from)
  }
}

// The step that made the call that's running at `from`.
spec fn calling_step(recording: Recording, from: Int) -> Int? {
  recording.calls[recording.steps[from].call].calling_step
}

// Whether the call that's running at `from` begins a line at `position`.
spec fn is_own_line(recording: Recording, from: Int, position: Int) -> Bool {
  step = recording.steps[position]
  step.kind == :line and step.call == recording.steps[from].call
}

// Whether that very call has just returned at `position`, to the call and the line that made it.
spec fn is_return(recording: Recording, from: Int, position: Int) -> Bool {
  made_at = calling_step(recording, from) else return false
  calling = recording.steps[made_at]
  step = recording.steps[position]
  step.kind == :resume
    and recording.steps[position - 1].call == recording.steps[from].call
    and (step.call, step.line) == (calling.call, calling.line)
}
