// The things that can be followed back to a step.
import ../history/recording { Recording }

// Each is known by its position among the recording's writes, calls or lines of output. A test is
// a write, to the cell `decision`.
pub type Lead = write(Int) | call(Int) | output(Int)

// Where a click on it lands.
pub fn Lead.position(self, recording: Recording) -> Int {
  match self {
    :write(write) => recording.position_of(write)
    :call(call) => recording.calls[call].calling_step else panic("no step calls the main program")
    :output(index) => recording.output[index].step
  }
}

// The writes whose workings explain it. A call has one for each argument, and a line of output one
// for each value that it prints.
pub fn Lead.writes(self, recording: Recording) -> List<Int> {
  match self {
    :write(write) => [write]
    :call(call) => {
      position = @position(recording)
      var passed = List<Int>()
      for id in recording.steps[position].moment..recording.steps[position + 1].moment {
        if recording.ledger.writes[id].cell is :variable(owner, _) and owner == call { passed.push(id) }
      }

      passed
    }
    :output(index) => recording.output[index].items.filter_map(item => if item is :value(write) {
      some(write)
    } else {
      none
    })
  }
}
