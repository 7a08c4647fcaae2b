// What one step does, and which values feed it.
import ../history/recording { Recording }
import ../history/writes { Reading }
import ./inspection { memory_after, memory_at }
import ./leads { Lead }

// `writes` are those to explain. `inputs` and `pickers` are what they were worked out from.
pub data Explanation { writes: List<Int> = [], inputs: List<Reading>, pickers: List<Reading> = [] }

// A step may make several writes. If something is being followed, only its own are explained.
pub fn explain(recording: Recording, position: Int, followed: Lead?) -> Explanation {
  require 0 <= position < recording.steps.size

  claim if position < recording.steps.size - 1 and followed is some(:write(id)) {
    result.writes == [id]
  }

  claim if position < recording.steps.size - 1 and followed is some(lead) {
    every id: Int { result.writes.has(id) == lead.has_write(recording, id) }
  }

  claim if followed is none {
    every id: Int {
      result.writes.has(id) == is_main_write(recording, position, id)
    }
  }

  // What lights up is all that was noted as feeding those writes, and nothing else.
  claim if position < recording.steps.size - 1 {
    every reading: Reading {
      result.inputs.has(reading) == any id in result.writes {
        recording.ledger.writes[id].working.terms.has(:reading(reading))
      }
    }
  }

  // The same goes for the values that chose their slots.
  claim every reading: Reading {
    result.pickers.has(reading)
      == any id in result.writes { recording.ledger.writes[id].working.pickers.has(reading) }
  }

  if position == recording.last_position() {
    return Explanation { inputs: recording.problem?.clues else [] }
  }

  all = recording.ledger.writes
  writes: List<Int> = if followed is some(lead) {
    lead.writes(recording)
  } else {
    main_writes(recording, position)
  }

  Explanation {
    writes,
    inputs: writes.flat_map(write => all[write].working.inputs()),
    pickers: writes.flat_map(write => all[write].working.pickers),
  }
}

spec fn is_main_write(recording: Recording, position: Int, id: Int) -> Bool {
  recording.ledger.writes.get(id) is some(write)
    and write.step == position
    and not write.is_incidental
}

fn main_writes(recording: Recording, position: Int) -> List<Int> {
  require 0 <= position < recording.steps.size - 1
  claim every id: Int { result.has(id) == is_main_write(recording, position, id) }

  var writes = List<Int>()
  for write in memory_at(recording, position).moment..memory_after(recording, position).moment {
    if not recording.ledger.writes[write].is_incidental { writes.push(write) }
  }

  writes
}

// Keeps just the first reading of each write.
pub fn distinct(readings: [Reading]) -> List<Reading> {
  var first = Map<Int, Reading>()
  for reading in readings { _ = first.get_or_insert(reading.write, reading) }
  first.values()
}

// At a step that resumes a line, this says which call has just come back.
pub fn returned_call(recording: Recording, position: Int) -> Int? {
  if recording.steps[position].kind == :resume { recording.steps[position - 1].call } else { none }
}

// Whether "This step" may say that it makes no new value.
pub fn makes_nothing(recording: Recording, position: Int) -> Bool {
  require 0 <= position < recording.steps.size - 1
  claim result
    == (not recording.calls.any(call => call.calling_step == position)
      and not recording.ledger.writes.any(write => write.step == position))

  (first, end) = (memory_at(recording, position).moment, memory_after(recording, position).moment)
  prove if first < end { recording.ledger.writes[first].step == position }
  first == end and call_made(recording, position) is none
}

// The call that a step makes, if its arguments' workings aren't there to show it.
pub fn bare_call(recording: Recording, position: Int) -> Int? {
  call = try call_made(recording, position)
  if Lead.call(call).writes(recording).is_empty() { call } else { none }
}

fn call_made(recording: Recording, position: Int) -> Int? {
  recording.calls.find_where(call => call.calling_step == position)
}

// The writes whose values "This step" shows.
pub fn shown_writes(recording: Recording, position: Int, followed: Lead?) -> List<Int> {
  Explanation { writes, inputs, pickers } = explain(recording, position, followed)
  var shown = writes + (inputs + pickers).map(reading => reading.write)
  if followed is none
      and returned_call(recording, position) is some(call)
      and memory_at(recording, position).origin(:returned(call)) is some(answer) {
    shown.insert(0, answer)
  }

  shown
}
