// What a program printed, in pieces that each know their origin.
import ../history/recording { OutputLine, Printed, Recording }
import ../running/memory { Memory }
import ./inspection { memory_at }

// A printed list is cut short with "…" once its line has this many pieces.
const max_pieces = 400

// Spells out a line's lists as they were when it was printed.
pub fn pieces(recording: Recording, line: OutputLine) -> List<Printed> {
  memory = memory_at(recording, line.step + 1)
  var found = List<Printed>()
  for index, item in line.items {
    if index > 0 { found.push(:words(" ")) }
    match item {
      :words(_) => found.push(item)
      :value(write) => add_value(edit found, memory, producer(recording, write), [])
    }
  }

  found
}

// `print(x)` only passes a value on, so a click on it goes straight to where x got it.
fn producer(recording: Recording, write: Int) -> Int {
  if recording.ledger.writes[write].working.terms is [:reading(only)] { only.write } else { write }
}

// `enclosing` has the lists that the value is inside, since a list may hold itself.
fn add_value(edit found: List<Printed>, memory: Memory, write: Int, enclosing: [Int]) {
  :list(list) = memory.ledger.writes[write].value else return found.push(:value(write))
  found.push(:words("["))
  for index in 0..memory.size(list) {
    if index > 0 { found.push(:words(", ")) }
    if enclosing.has(list) or found.size >= max_pieces {
      found.push(:words("…"))
      break
    }

    origin = memory.origin(:slot(list, index)) else panic("each slot of a list has been written")
    add_value(edit found, memory, origin, enclosing + [list])
  }

  found.push(:words("]"))
}

pub fn printed_text(recording: Recording) -> List<Text> {
  recording.output.map(
    line => pieces(recording, line).map(piece => piece_text(recording, piece)).join("")
  )
}

fn piece_text(recording: Recording, piece: Printed) -> Text {
  match piece {
    :words(words) => words
    :value(write) => recording.ledger.writes[write].value.text()
  }
}
