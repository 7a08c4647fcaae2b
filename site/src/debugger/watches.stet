// The value that a breakpoint watches, and the visits at which it has changed. Those are found in
// the order of the run, so they don't depend on the way that someone travels through it.
import ../history/ledger { Ledger }
import ../history/steps { Step }
import ../language/line_reader { read_expression }
import ../language/syntax { Expression }
import ../language/values { Value }
import ../running/memory { Memory }
import ./conditions { evaluate }

pub type Watch = nothing | value(Expression) | invalid(message: Text)

pub fn Watch.new(text: Str) -> Watch {
  if text.is_blank() { return :nothing }
  Watch.value(read_expression(text)) catch error { :invalid(error.message) }
}

// What was seen at one step. A list is the same list whatever is in it, so it can't be watched.
pub type Sighting = unwatched | unreadable | seen(Value) | whole_list | unknown(message: Text)

// `by_line` has each breakpoint's watch.
pub fn look(step: Step, ledger: Ledger, by_line: Map<Int, Watch>) -> Sighting {
  if step.kind != :line { return :unwatched }
  match by_line.get(step.line) else return :unwatched {
    :nothing => :unwatched
    :invalid(_) => :unreadable
    :value(expression) => {
      memory = Memory { ledger, moment: step.moment }
      value = evaluate(expression, memory, step.call).value catch problem {
        return :unknown(problem.message)
      }

      if value is :list(_) { :whole_list } else { :seen(value) }
    }
  }
}

// Says for each step whether it saw a value that differs from the last one seen on its line.
pub fn find_changes(steps: [Step], sightings: [Sighting]) -> List<Bool> {
  var changes = List<Bool>(), last_seen_at = Map<Int, Int>()
  for position, step in steps {
    if sightings[position] is :seen(_) {
      changes.push(
        last_seen_at.get(step.line) is some(earlier) and sightings[earlier] != sightings[position]
      )
      last_seen_at[step.line] = position
    } else {
      changes.push(false)
    }
  }

  changes
}
