// What a program printed, in pieces that each know their origin.
import ../history/recording { OutputLine, Recording }
import ../running/memory { Memory }
import ./inspection { memory_at }

// A printed list is cut short with "…" once its line has this many pieces.
const max_pieces = 400

// A click on a value goes to `write`.
pub type Piece = words(Text) | value(write: Int, text: Text)

// Spells out a line's lists as they were when it was printed.
pub fn pieces(recording: Recording, line: OutputLine) -> List<Piece> {
  memory = memory_at(recording, line.step + 1)
  var found = List<Piece>()
  for index, item in line.items {
    if index > 0 { found.push(:words(" ")) }
    match item {
      :words(words) => found.push(:words(words))
      :value(write) => add_value(edit found, memory, producer(recording, write), [])
    }
  }

  found
}

// `print(x)` only passes a value on, so a click on it goes straight to where x got it.
fn producer(recording: Recording, write: Int) -> Int {
  if recording.ledger.writes[write].working.terms is [:reading(only)] { only.write } else { write }
}

// `enclosing` has the lists that the value is inside, since a list may hold itself.
fn add_value(edit found: List<Piece>, memory: Memory, write: Int, enclosing: [Int]) {
  value = memory.ledger.writes[write].value
  :list(list) = value else return found.push(:value(write, value.text()))

  // An empty list has no items to follow, so it leads to whatever left it empty.
  if memory.size(list) == 0 { return found.push(:value(memory.length_origin(list), "[]")) }

  found.push(:words("["))
  for index in 0..memory.size(list) {
    if index > 0 { found.push(:words(", ")) }
    if enclosing.has(list) or found.size >= max_pieces {
      found.push(:words("…"))
      break
    }

    add_value(edit found, memory, memory.slot_origin(list, index), enclosing + [list])
  }

  found.push(:words("]"))
}

pub fn printed_text(recording: Recording) -> List<Text> {
  recording.output.map(line => line_text(recording, line))
}

pub fn line_text(recording: Recording, line: OutputLine) -> Text {
  pieces(recording, line).map(piece_text).join("")
}

fn piece_text(piece: Piece) -> Text {
  match piece {
    :words(text) | :value(_, text) => text
  }
}
