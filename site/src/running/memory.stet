// The ledger as it stood at one moment. A running program, a breakpoint's condition and the page
// all read values through this, so they agree about each value and its origin.
import ../history/ledger { Ledger }
import ../history/writes { Cell, Problem, Reading, Working }
import ./operators { Traced }

pub data Memory { ledger: read Ledger, moment: Int }

pub fn Memory.origin(self, cell: Cell) -> Int? { @ledger.origin(cell, @moment) }

pub fn Memory.fetch(self, cell: Cell, label: Str, take pickers: List<Reading>) -> Traced? {
  write = try @origin(cell)
  working = Working { terms: [:reading(Reading { write, label })], pickers }
  Traced { value: @ledger.writes[write].value, working }
}

pub fn Memory.variable(self, call: Int, name: Str) -> Traced {
  if @fetch(:variable(call, name), name, []) is some(found) { return found }
  is_in_main = @origin(:variable(0, name)) is not none
  hint = if is_in_main { " A function only sees its own variables, so pass it in." } else { "" }
  fail Problem { message: "{name} has no value here.{hint}" }
}

pub fn Memory.size(self, list: Int) -> Int {
  write = @origin(:length(list)) else panic("a list is given its length when it's made")
  :number(size) = @ledger.writes[write].value else panic("a length is a number")
  size
}

pub fn Memory.length(self, list: Traced) -> Traced {
  @fetch(:length(list.list()), "len({list.working.text()})", list.working.readings())
    else panic("a list is given its length when it's made")
}

// A slot that exists, with the readings that chose it.
pub data Place { cell: Cell, label: Text, pickers: List<Reading> }

pub fn Memory.place(self, list: Traced, index: Traced) -> Place {
  (name, size, position) = (list.working.text(), @size(list.list()), index.number())
  if not 0 <= position < size {
    extent = if size == 0 { "It's empty." } else { "Its slots go from 0 to {size - 1}." }
    clues = index.working.inputs() + @length(list).working.inputs()
    fail Problem { message: "{name} has no slot {position}. {extent}", clues }
  }

  pickers = list.working.readings() + index.working.readings()
  Place { cell: :slot(list.list(), position), label: "{name}[{position}]", pickers }
}

pub fn Memory.slot(self, list: Traced, index: Traced) -> Traced {
  place = @place(list, index)
  @fetch(place.cell, place.label, place.pickers) else panic("each slot of a list has been written")
}
