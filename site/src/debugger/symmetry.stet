// The proof that running backward stops at the same hits as running forward, in reverse order.
import ../history/recording { Recording }
import ../history/steps { Step }
import ./breakpoints { Breakpoint, survey }
import ./travel { Direction, Hits, destination }

// Each place where someone stops who keeps running forward, until they come to the finish.
spec fn stops_forward(steps: [Step], hits: Hits, from: Int) -> [Int] {
  require 0 <= from < steps.size
  decreases steps.size - from

  next = destination(steps, hits, from, :forward, :run)
  if next == steps.size - 1 { [] } else { [next] + stops_forward(steps, hits, next) }
}

// The same for running backward, until they come to the start.
spec fn stops_backward(steps: [Step], hits: Hits, from: Int) -> [Int] {
  require 0 <= from < steps.size
  decreases from

  next = destination(steps, hits, from, :backward, :run)
  if next == 0 { [] } else { [next] + stops_backward(steps, hits, next) }
}

pub proof fn backward_mirrors_forward(recording: Recording, breakpoints: [Breakpoint]) {
  claim if survey(recording, breakpoints) returns found {
    stops_forward(recording.steps, found.hits, 0) == found.hits.positions
      and stops_backward(recording.steps, found.hits, recording.last_position())
        == found.hits.positions.reversed()
  }

  if survey(recording, breakpoints) returns found {
    meets_later_hits(recording.steps, found.hits, 0, 0)
    meets_earlier_hits(
      recording.steps,
      found.hits,
      recording.last_position(),
      found.hits.positions.size,
    )
  }
}

// From anywhere, running forward meets just the later hits. `passed` counts the others.
pub proof fn meets_later_hits(steps: [Step], hits: Hits, from: Int, passed: Int) {
  require 0 <= from < steps.size and 0 <= passed <= hits.positions.size
  require every hit in hits.positions { 0 < hit < steps.size - 1 }
  require every i in 0..hits.positions.size { (i < passed) == (hits.positions[i] <= from) }
  claim stops_forward(steps, hits, from) == hits.positions[passed..]
  decreases hits.positions.size - passed

  if passed < hits.positions.size {
    meets_later_hits(steps, hits, hits.positions[passed], passed + 1)
  }
}

// From anywhere, running backward meets just the `earlier` hits, latest first.
pub proof fn meets_earlier_hits(steps: [Step], hits: Hits, from: Int, earlier: Int) {
  require 0 <= from < steps.size and 0 <= earlier <= hits.positions.size
  require every hit in hits.positions { 0 < hit < steps.size - 1 }
  require every i in 0..hits.positions.size { (i < earlier) == (hits.positions[i] < from) }
  claim stops_backward(steps, hits, from) == hits.positions[..earlier].reversed()
  decreases earlier

  if earlier > 0 {
    meets_earlier_hits(steps, hits, hits.positions[earlier - 1], earlier - 1)
  }
}
