// Decides what This step says. The view draws just that, and Lists draws the lists that it shows.
import ../history/recording { Recording }
import ../history/writes { Problem, Reading }
import ./explanation { Explanation, explain }
import ./inspection { memory_after, memory_at }
import ./leads { Lead }

// Something that the workings alone don't say. `from_text` says that nothing fed what's being
// followed, though its step's reason may still lead on.
pub type Remark =
  | not_begun
  | finished
  | stopped(Problem)
  | back_from(call: Int, answer: Int?)
  | makes_nothing
  | about_to_run
  | calls(call: Int)
  | prints(output: Int)
  | from_text(ends_chain: Bool)

// `workings` has the writes whose workings are drawn. A remark can go above them, inside the box of
// a followed one, or below them.
pub data Narration {
  above: Remark? = none,
  workings: List<Int> = [],
  inside: Remark? = none,
  below: Remark? = none,
}

// `reason` is what the step ran because of.
pub fn narrate(recording: Recording, position: Int, followed: Lead?, reason: Lead?) -> Narration {
  require 0 <= position < recording.steps.size

  match recording.steps[position].kind {
    :start => Narration { above: :not_begun }
    :finish => Narration {
      above: if recording.problem is some(problem) { :stopped(problem) } else { :finished },
    }
    :line | :resume => {
      explanation = explain(recording, position, followed)
      match followed {
        some(lead) => narrate_lead(lead, explanation, reason)
        none => narrate_step(recording, position, explanation.writes)
      }
    }
  }
}

// What's being followed is told without the rest of its step.
fn narrate_lead(lead: Lead, explanation: Explanation, reason: Lead?) -> Narration {
  workings = explanation.writes
  dead_end: Remark? = if explanation.inputs.is_empty() { :from_text(reason is none) } else { none }
  match lead {
    :write(_) => Narration { workings, inside: dead_end }
    :call(call) => Narration { above: :calls(call), workings, below: dead_end }
    :output(index) => Narration { above: :prints(index), workings, below: dead_end }
  }
}

// A step that's come to by stepping is told whole.
fn narrate_step(recording: Recording, position: Int, workings: [Int]) -> Narration {
  // A call that has arguments is shown by their workings.
  below: Remark? = match call_made(recording, position) {
    some(call) if Lead.call(call).writes(recording).is_empty() => :calls(call)
    else => none
  }

  above: Remark? = if recording.steps[position].kind == :resume {
    call = recording.steps[position - 1].call
    :back_from(call, memory_at(recording, position).origin(:returned(call)))
  } else if makes_nothing(recording, position) {
    :makes_nothing
  } else if workings.is_empty() and below is none {
    :about_to_run
  } else {
    none
  }

  Narration { above, workings, below }
}

fn makes_nothing(recording: Recording, position: Int) -> Bool {
  require 0 <= position < recording.steps.size - 1
  claim result
    == (not recording.calls.any(call => call.calling_step == position)
      and not recording.ledger.writes.any(write => write.step == position))

  (first, end) = (memory_at(recording, position).moment, memory_after(recording, position).moment)
  prove if first < end { recording.ledger.writes[first].step == position }
  first == end and call_made(recording, position) is none
}

fn call_made(recording: Recording, position: Int) -> Int? {
  recording.calls.find_where(call => call.calling_step == position)
}

// The writes whose values it shows. The results come first, then what fed them, and then what chose
// their slots.
pub fn Narration.shown_writes(self, recording: Recording) -> List<Int> {
  var results = List<Int>(), inputs = List<Reading>(), pickers = List<Reading>()
  for remark in [@above, @inside, @below] {
    match remark else continue {
      :back_from(_, answer) => if answer is some(write) { results.push(write) }
      :stopped(problem) => inputs += problem.clues
      :not_begun | :finished | :makes_nothing | :about_to_run => {}
      :calls(_) | :prints(_) | :from_text(_) => {}
    }
  }

  for write in @workings {
    working = recording.ledger.writes[write].working
    results.push(write)
    inputs += working.inputs()
    pickers += working.pickers
  }

  results + (inputs + pickers).map(reading => reading.write)
}
