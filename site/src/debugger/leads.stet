// The things that can be followed back to a step.
import ../history/recording { Recording }

// Each is known by its position among the recording's writes, calls or lines of output. A test is
// a write, to the cell `decision`.
pub type Lead = write(Int) | call(Int) | output(Int)

// The step that made the write or the call, or printed the line.
pub spec fn Lead.step(self, recording: Recording) -> Int? {
  match self {
    :write(write) => recording.ledger.writes.get(write)?.step
    :call(call) => recording.calls.get(call)?.calling_step
    :output(index) => recording.output.get(index)?.step
  }
}

// Where a click on it lands.
pub fn Lead.position(self, recording: Recording) -> Int {
  claim @step(recording) == result

  match self {
    :write(write) => recording.position_of(write)
    :call(call) => recording.calls[call].calling_step else panic("no step calls the main program")
    :output(index) => recording.output[index].step
  }
}

pub spec fn Lead.has_write(self, recording: Recording, id: Int) -> Bool {
  match self {
    :write(write) => id == write
    :call(call) => recording.ledger.writes.get(id) is some(write)
      and @step(recording) == write.step
      and write.cell is :variable(owner, _)
      and owner == call
    :output(index) => recording.output.get(index) is some(line) and line.items.has(:value(id))
  }
}

// The writes whose workings explain it. A call has one for each argument, and a line of output one
// for each value that it prints.
pub fn Lead.writes(self, recording: Recording) -> List<Int> {
  claim if self is :write(write) { result == [write] }
  claim every id: Int { result.has(id) == @has_write(recording, id) }

  match self {
    :write(write) => [write]
    :call(call) => {
      position = @position(recording)
      var passed = List<Int>()
      for id in recording.steps[position].moment..recording.steps[position + 1].moment {
        if recording.ledger.writes[id].cell is :variable(owner, _) and owner == call {
          passed.push(id)
        }
      }

      passed
    }
    :output(index) => recording.output[index].items.filter_map(item => if item is :value(write) {
      some(write)
    } else {
      none
    })
  }
}
