// What is remembered about each value that a program makes.
import ../language/values { Value }

// A place that holds a value. A variable belongs to one call, so recursive calls that share a name
// still have different cells.
pub type Cell =
  | variable(call: Int, name: Text)
  | slot(list: Int, index: Int)
  | length(list: Int)
  | returned(call: Int)
  | decision
  | output

// One use of an earlier write. `label` is what the reader called it, such as "scores[2]".
pub data Reading { write: Int, label: Text }

pub type Term = text(Text) | reading(Reading)

// How a value was worked out. `terms` is the expression with its readings filled in. `pickers` are
// the readings that only chose a list or a slot, as `scores` and `i` do in `scores[i]`.
pub data Working { terms: List<Term> = [], pickers: List<Reading> = [] }

// An incidental write is a detail of another, as each slot of a new list is.
pub data Write {
  cell: Cell,
  value: Value,
  step: Int,
  label: Text,
  working: Working,
  is_incidental: Bool = false,
}

// Why a program couldn't go on. `clues` are the values that were involved.
pub data Problem { message: Text, clues: List<Reading> = [] }

// The readings that the value was made from.
pub fn Working.inputs(self) -> List<Reading> {
  @terms.filter_map(term => if term is :reading(reading) { some(reading) } else { none })
}

pub fn Working.readings(self) -> List<Reading> { @inputs() + @pickers }

pub fn Working.text(self) -> Text {
  @terms
    .map(term => match term {
      :text(text) => text
      :reading(reading) => reading.label
    })
    .join("")
}
