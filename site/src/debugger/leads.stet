// The things that can be followed back to a step.
import ../history/recording { Recording }

// Each is known by its position among the recording's writes or its lines of output.
pub type Lead = write(Int) | output(Int)

// Where a click on it lands.
pub fn Lead.position(self, recording: Recording) -> Int {
  match self {
    :write(write) => recording.position_of(write)
    :output(index) => recording.output[index].step
  }
}

// The writes whose workings explain it. A line of output has one for each value that it prints.
pub fn Lead.writes(self, recording: Recording) -> List<Int> {
  match self {
    :write(write) => [write]
    :output(index) => recording.output[index].items.filter_map(item => if item is :value(write) {
      some(write)
    } else {
      none
    })
  }
}
