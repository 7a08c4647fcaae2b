// The ledger is a program's only memory. Nothing in it is ever overwritten, so the state at any
// moment is just the writes made so far, and finding a value is the same as finding its origin.
import ./writes { Cell, Write }

// A write's id is its position in `writes`.
pub type Ledger { pub readonly writes: List<Write>, by_cell: Map<Cell, List<Int>> }
  // The index lists every write under its own cell and no other, oldest first.
  claim every cell, ids in @by_cell {
    every i in 0..ids.size { 0 <= ids[i] < @writes.size and @writes[ids[i]].cell == cell }
  }
  claim every _, ids in @by_cell {
    every later in 0..ids.size {
      every earlier in 0..later { ids[earlier] < ids[later] }
    }
  }
  claim every id in 0..@writes.size { @by_cell.get(@writes[id].cell) is some(ids) and ids.has(id) }

pub fn Ledger.new() -> Ledger { Ledger { writes: [], by_cell: Map() } }

// Returns the new write's id.
pub fn Ledger.add(edit self, take write: Write) -> Int {
  claim @writes == old @writes + [write]
  claim result == old @writes.size

  id = @writes.size
  @by_cell.get_or_insert(write.cell, []).push(id)
  @writes.push(write)
  id
}

// Returns the write that `cell` held when just `moment` writes had been made.
pub fn Ledger.origin(self, cell: Cell, moment: Int) -> Int? {
  // The origin is a write to that very cell, which had been made by then.
  claim if result is some(id) {
    0 <= id < min(moment, @writes.size) and @writes[id].cell == cell
  }

  // No write to the cell is later, and there's an origin if the cell had been written at all.
  claim every other in 0..min(moment, @writes.size) {
    if @writes[other].cell == cell { result is some(id) and other <= id }
  }

  ids = try @by_cell.get(cell)
  made = ids.partition_point(id => id < moment)
  if made == 0 { none } else { ids[made - 1] }
}

// Writing to one call's variable never changes where another call's variable came from, even if
// they have the same name.
pub proof fn calls_keep_their_own_variables(
  before: Ledger,
  after: Ledger,
  write: Write,
  writer: Int,
  other: Int,
  name: Text,
) {
  require after.writes == before.writes + [write]
  require write.cell == :variable(writer, name) and writer != other

  spec cell = Cell.variable(other, name)
  claim after.origin(cell, after.writes.size) == before.origin(cell, before.writes.size)
}

// Whatever a program goes on to write, looking back gives the answer that it got at the time.
pub proof fn the_past_stays_put(
  before: Ledger,
  after: Ledger,
  write: Write,
  cell: Cell,
  moment: Int,
) {
  require after.writes == before.writes + [write] and moment <= before.writes.size
  claim after.origin(cell, moment) == before.origin(cell, moment)
}
