// What one step does, and which values feed it.
import ../history/recording { Recording }
import ../history/writes { Reading }
import ./inspection { memory_after, memory_at }
import ./leads { Lead }

// `writes` are those to explain. `inputs` and `pickers` are what they were worked out from.
pub data Explanation { writes: List<Int> = [], inputs: List<Reading>, pickers: List<Reading> = [] }

// A step may make several writes. If something is being followed, only its own are explained.
pub fn explain(recording: Recording, position: Int, followed: Lead?) -> Explanation {
  require 0 <= position < recording.steps.size

  claim if position < recording.steps.size - 1 and followed is some(:write(id)) {
    result.writes == [id]
  }

  claim if position < recording.steps.size - 1 and followed is some(lead) {
    every id: Int { result.writes.has(id) == lead.has_write(recording, id) }
  }

  claim if followed is none {
    every id: Int {
      result.writes.has(id) == is_main_write(recording, position, id)
    }
  }

  // What lights up is all that was noted as feeding those writes, and nothing else.
  claim if position < recording.steps.size - 1 {
    every reading: Reading {
      result.inputs.has(reading) == any id in result.writes {
        recording.ledger.writes[id].working.terms.has(:reading(reading))
      }
    }
  }

  // The same goes for the values that chose their slots.
  claim every reading: Reading {
    result.pickers.has(reading)
      == any id in result.writes { recording.ledger.writes[id].working.pickers.has(reading) }
  }

  if position == recording.last_position() {
    return Explanation { inputs: recording.problem?.clues else [] }
  }

  all = recording.ledger.writes
  writes: List<Int> = if followed is some(lead) {
    lead.writes(recording)
  } else {
    main_writes(recording, position)
  }

  Explanation {
    writes,
    inputs: writes.flat_map(write => all[write].working.inputs()),
    pickers: writes.flat_map(write => all[write].working.pickers),
  }
}

spec fn is_main_write(recording: Recording, position: Int, id: Int) -> Bool {
  recording.ledger.writes.get(id) is some(write)
    and write.step == position
    and not write.is_incidental
}

fn main_writes(recording: Recording, position: Int) -> List<Int> {
  require 0 <= position < recording.steps.size - 1
  claim every id: Int { result.has(id) == is_main_write(recording, position, id) }

  var writes = List<Int>()
  for write in memory_at(recording, position).moment..memory_after(recording, position).moment {
    if not recording.ledger.writes[write].is_incidental { writes.push(write) }
  }

  writes
}

// Keeps just the first reading of each write.
pub fn distinct(readings: [Reading]) -> List<Reading> {
  var first = Map<Int, Reading>()
  for reading in readings { _ = first.get_or_insert(reading.write, reading) }
  first.values()
}
