// What one step does, and which values feed it.
import ../history/recording { Recording }
import ../history/writes { Reading }
import ./inspection { memory_after, memory_at }

// `writes` are those to explain. `inputs` and `pickers` are what they were worked out from.
pub data Explanation { writes: List<Int> = [], inputs: List<Reading>, pickers: List<Reading> = [] }

// A step may make several writes. If one of them is being followed, only that one is explained.
pub fn explain(recording: Recording, position: Int, followed: Int?) -> Explanation {
  if position == recording.last_position() {
    return Explanation { inputs: recording.problem?.clues else [] }
  }

  all = recording.ledger.writes
  writes: List<Int> = if followed is some(write) {
    [write]
  } else {
    main_writes(recording, position)
  }

  Explanation {
    writes,
    inputs: writes.flat_map(write => all[write].working.inputs()),
    pickers: writes.flat_map(write => all[write].working.pickers),
  }
}

fn main_writes(recording: Recording, position: Int) -> List<Int> {
  var writes = List<Int>()
  for write in memory_at(recording, position).moment..memory_after(recording, position).moment {
    if not recording.ledger.writes[write].is_incidental { writes.push(write) }
  }

  writes
}

// Keeps just the first reading of each write.
pub fn distinct(readings: [Reading]) -> List<Reading> {
  var first = Map<Int, Reading>()
  for reading in readings { _ = first.get_or_insert(reading.write, reading) }
  first.values()
}

// At a step that resumes a line, this says which call has just come back.
pub fn returned_call(recording: Recording, position: Int) -> Int? {
  if recording.steps[position].kind == :resume { recording.steps[position - 1].call } else { none }
}
