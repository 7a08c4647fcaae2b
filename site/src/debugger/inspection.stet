// What there is to see at one position of a recording. Each value is given as the id of the write
// that made it, so the page can't show a value without having its origin.
import ../history/recording { Recording }
import ../history/writes { Cell }
import ../language/syntax { Program }
import ../running/meaning { held_by }
import ../running/memory { Memory }

// A variable or a slot. `origin` is none if it's about to get its first value, and `upcoming` is
// the write that the current step makes to it.
pub data Holder { key name: Text, origin: Int?, upcoming: Int? }

// A call that has begun and hasn't returned, and the line that it's on.
pub data Frame { key call: Int, function: Text?, title: Text, line: Int, variables: List<Holder> }

pub fn Frame.origin_of(self, name: Str) -> Int? {
  @variables.first_where(variable => variable.name == name)?.origin
}

pub fn memory_at(recording: Recording, position: Int) -> Memory {
  Memory { ledger: recording.ledger, moment: recording.steps[position].moment }
}

pub fn memory_after(recording: Recording, position: Int) -> Memory {
  memory_at(recording, min(position + 1, recording.last_position()))
}

// Whether `upcoming` is the last write that this step makes to the cell, or none if it makes none.
spec fn is_upcoming(recording: Recording, position: Int, cell: Cell, upcoming: Int?) -> Bool {
  writes = recording.ledger.writes
  (if upcoming is some(id) {
    writes.get(id) is some(write) and write.cell == cell and write.step == position
  })
    and every other, write in writes {
      if write.cell == cell and write.step == position { upcoming is some(id) and other <= id }
    }
}

fn holder(recording: Recording, position: Int, cell: Cell, name: Str) -> Holder {
  require 0 <= position < recording.steps.size
  claim is_upcoming(recording, position, cell, result.upcoming)

  origin = memory_at(recording, position).origin(cell)
  next = memory_after(recording, position).origin(cell)
  Holder { name, origin, upcoming: if next == origin { none } else { next } }
}

// The running call comes first, and the main program last.
pub fn stack(recording: Recording, position: Int) -> List<Frame> {
  require 0 <= position < recording.steps.size

  // Each variable is given with the latest write to it in its own frame's call.
  claim every frame in result {
    every variable in frame.variables {
      variable.origin == recording.ledger.origin(
        :variable(frame.call, variable.name),
        recording.steps[position].moment,
      )
    }
  }

  // Its arrow shows just what this step leaves in it.
  claim every frame in result {
    every variable in frame.variables {
      is_upcoming(recording, position, :variable(frame.call, variable.name), variable.upcoming)
    }
  }

  // No variable that has a value is left out.
  claim every frame in result {
    lists_every_variable(recording, position, frame.call, frame.variables)
  }

  // Nor is any call, from the running one to the main program.
  claim is_chain_of_callers(recording, position, result) and result.last()?.call == 0

  var frames = List<Frame>(), paused_at: Int? = position
  while paused_at is some(at) {
    invariant paused_at == pause_of(recording, position, frames, frames.size)

    step = recording.steps[at]
    call = recording.calls[step.call]
    frames.push(Frame {
      call: step.call,
      function: call.function,
      title: call.title,
      line: step.line,
      variables: variables(recording, position, step.call),
    })

    paused_at = call.calling_step
  }

  frames
}

spec fn is_chain_of_callers(recording: Recording, position: Int, frames: [Frame]) -> Bool {
  every index, frame in frames {
    pause_of(recording, position, frames, index) is some(at)
      and recording.steps.get(at) is some(step)
      and (frame.call, frame.line) == (step.call, step.line)
  }
}

// The first frame is paused at `position`, and each other at the step that made the one before it.
spec fn pause_of(recording: Recording, position: Int, frames: [Frame], index: Int) -> Int? {
  if index == 0 { return position }
  inner = try frames.get(index - 1)
  recording.calls.get(inner.call)?.calling_step
}

spec fn lists_every_variable(
  recording: Recording,
  position: Int,
  call: Int,
  listed: [Holder],
) -> Bool {
  every write in recording.ledger.writes {
    if write.cell is :variable(owner, name) and owner == call and write.step < position {
      any variable in listed { variable.name == name }
    }
  }
}

fn variables(recording: Recording, position: Int, call: Int) -> List<Holder> {
  require 0 <= position < recording.steps.size
  claim every variable in result {
    variable.origin
      == recording.ledger.origin(:variable(call, variable.name), recording.steps[position].moment)
  }

  claim every variable in result {
    is_upcoming(recording, position, :variable(call, variable.name), variable.upcoming)
  }

  claim lists_every_variable(recording, position, call, result)

  recording.calls[call].names
    .map(name => holder(recording, position, :variable(call, name), name))
    .filter(variable => variable.origin is not none or variable.upcoming is not none)
}

// The first `limit` slots of a list.
pub fn slots(recording: Recording, position: Int, list: Int, limit: Int) -> List<Holder> {
  require 0 <= position < recording.steps.size
  claim every index in 0..result.size {
    result[index].origin
      == recording.ledger.origin(:slot(list, index), recording.steps[position].moment)
  }

  claim every index, slot in result {
    is_upcoming(recording, position, :slot(list, index), slot.upcoming)
  }

  claim held_by(:length(list), memory_at(recording, position)) is some(:number(length))
    and result.size == min(length, limit)

  size = memory_at(recording, position).size(list)
  List.filled_by(
    min(size, limit),
    index => holder(recording, position, :slot(list, index), "{index}"),
  )
}

// The slot that the current step adds to a list. It has no origin yet, even if a value was once
// popped from the same place.
pub fn pushed_slot(recording: Recording, position: Int, list: Int) -> Holder? {
  (size, after) = (memory_at(recording, position).size(list), memory_after(recording, position))
  if after.size(list) <= size { return none }
  Holder { name: "{size}", origin: none, upcoming: after.origin(:slot(list, size)) }
}

// The frame that a name on this line refers to. In a recursion, that's the innermost call.
pub fn frame_for_line(program: Program, frames: [Frame], line: Int) -> read Frame? {
  owner = program.function_at(line)
  frames.first_where(frame => frame.function == owner)
}
