// The ledger as it stood at one moment. A running program, a breakpoint's condition and the page
// all read values through this, so they agree about each value and its origin.
import ../history/ledger { Ledger }
import ../history/writes { Cell, Problem, Reading, Working }
import ./operators { Traced }

pub data Memory { ledger: read Ledger, moment: Int }

pub fn Memory.origin(self, cell: Cell) -> Int? { @ledger.origin(cell, @moment) }

pub fn Memory.length_origin(self, list: Int) -> Int {
  @origin(:length(list)) else panic("a list is given its length when it's made")
}

pub fn Memory.slot_origin(self, list: Int, index: Int) -> Int {
  @origin(:slot(list, index)) else panic("each slot of a list has been written")
}

fn Memory.reading_of(self, write: Int, label: Str, take pickers: List<Reading>) -> Traced {
  working = Working { terms: [:reading(Reading { write, label })], pickers }
  Traced { value: @ledger.writes[write].value, working }
}

pub fn Memory.fetch(self, cell: Cell, label: Str) -> Traced? {
  @reading_of(try @origin(cell), label, [])
}

pub fn Memory.variable(self, call: Int, name: Str) -> Traced {
  if @fetch(:variable(call, name), name) is some(found) { return found }
  is_in_main = @origin(:variable(0, name)) is not none
  hint = if is_in_main { " A function only sees its own variables, so pass it in." } else { "" }
  fail Problem { message: "{name} has no value here.{hint}" }
}

pub fn Memory.size(self, list: Int) -> Int {
  :number(size) = @ledger.writes[@length_origin(list)].value else panic("a length is a number")
  size
}

pub fn Memory.length(self, list: Traced) -> Traced {
  @reading_of(@length_origin(list.list()), "len({list.working.text()})", list.working.readings())
}

// A slot that exists, with the readings that chose it.
pub data ChosenSlot { list: Int, index: Int, label: Text, pickers: List<Reading> }

pub fn Memory.choose_slot(self, list: Traced, index: Traced) -> ChosenSlot {
  (name, size, position) = (list.working.text(), @size(list.list()), index.number())
  if not 0 <= position < size {
    extent = if size == 0 { "It's empty." } else { "Its slots go from 0 to {size - 1}." }
    clues = index.working.inputs() + @length(list).working.inputs()
    fail Problem { message: "{name} has no slot {position}. {extent}", clues }
  }

  pickers = list.working.readings() + index.working.readings()
  ChosenSlot { list: list.list(), index: position, label: "{name}[{position}]", pickers }
}

pub fn Memory.slot(self, list: Traced, index: Traced) -> Traced {
  chosen = @choose_slot(list, index)
  @reading_of(@slot_origin(chosen.list, chosen.index), chosen.label, chosen.pickers)
}
