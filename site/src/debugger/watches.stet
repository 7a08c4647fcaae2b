// The value that a breakpoint watches, and the visits at which it has changed. Those are found in
// the order of the run, so they don't depend on the way that someone travels through it.
import ../history/ledger { Ledger }
import ../history/steps { Step }
import ../language/values { Value }
import ../running/meaning { value_of }
import ../running/memory { Memory }
import ./boxes { Entry, Sighting }

// The number or truth that a watch comes to as a step begins its line, if it comes to one.
pub spec fn value_seen(watch: Entry, step: Step, ledger: Ledger) -> Value? {
  (:expression(expression), :line) = (watch, step.kind) else return none
  value = try value_of(expression, Memory { ledger, moment: step.moment }, step.call)
  if value is :list(_) { none } else { value }
}

// Whether a watch has a value at a step, and had another the last time that it had one on that
// line.
pub spec fn has_changed(watch: Entry, steps: [Step], ledger: Ledger, position: Int) -> Bool {
  require 0 <= position < steps.size

  line = steps[position].line
  value_seen(watch, steps[position], ledger) is some(now) and any earlier in 0..position {
    steps[earlier].line == line
      and value_seen(watch, steps[earlier], ledger) is some(before)
      and before != now
      and every between in earlier + 1..position {
        steps[between].line != line or value_seen(watch, steps[between], ledger) is none
      }
  }
}

// Says for each step whether it saw a value that differs from the last one seen on its line.
pub fn find_changes(steps: [Step], sightings: [Sighting]) -> List<Bool> {
  require sightings.size == steps.size
  claim result.size == steps.size
  claim every position in 0..steps.size { result[position] == differs(steps, sightings, position) }

  var changes = List<Bool>(), last_seen_at = Map<Int, Int>()
  for position, step in steps {
    invariant changes.size == position

    // Each line is mapped to the latest step that saw its value.
    invariant every line, at in last_seen_at {
      0 <= at < position and steps[at].line == line and sightings[at] is :seen(_)
    }

    invariant every done in 0..position {
      if sightings[done] is :seen(_) {
        last_seen_at.get(steps[done].line) is some(at) and done <= at
      }
    }

    if sightings[position] is :seen(_) {
      changes.push(
        last_seen_at.get(step.line) is some(earlier) and sightings[earlier] != sightings[position]
      )
      last_seen_at[step.line] = position
    } else {
      changes.push(false)
    }
  }

  changes
}

spec fn differs(steps: [Step], sightings: [Sighting], position: Int) -> Bool {
  require 0 <= position < steps.size and sightings.size == steps.size

  line = steps[position].line
  sightings[position] is :seen(_) and any earlier in 0..position {
    steps[earlier].line == line
      and sightings[earlier] is :seen(_)
      and sightings[earlier] != sightings[position]
      and every between in earlier + 1..position {
        steps[between].line != line or sightings[between] is not :seen(_)
      }
  }
}
