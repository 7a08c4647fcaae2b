// Everything that happened in one run of a program.
import ./ledger { Ledger }
import ./nesting { are_nested }
import ./steps { Step }
import ./writes { Cell, Problem, Write }

// A call's id is its position among the calls, and the main program is call 0. `title` shows the
// arguments, as in "fib(3)". `names` are its variables, in the order that they appeared.
pub data Call {
  function: Text? = none,
  title: Text,
  depth: Int = 0,
  calling_step: Int? = none,
  names: List<Text> = [],
}

pub type Printed = words(Text) | value(write: Int)
pub data OutputLine { step: Int, items: List<Printed> }

pub type Recording {
  pub readonly ledger: Ledger,
  pub readonly steps: List<Step>,
  pub readonly calls: List<Call>,
  pub readonly output: List<OutputLine>,
  pub readonly problem: Problem?,
}
  claim @steps.size >= 2 and @steps[0].kind == :start and @steps[@steps.size - 1].kind == :finish
  // Time begins before the first write, never goes back, and ends after the last.
  claim are_in_order(@steps) and @steps[@steps.size - 1].moment == @ledger.writes.size
  // A write's step is the one during which it was made.
  claim every id, write in @ledger.writes {
    0 <= write.step < @steps.size - 1
      and @steps[write.step].moment <= id < @steps[write.step + 1].moment
  }
  // The page finds what's been printed so far by a binary search.
  claim is_printed_in_order(@output, @steps.size - 2)
  // Calls begin and end as a stack's do.
  claim are_nested(@steps, @calls)
  claim are_all_named(@ledger.writes, @calls)

spec fn are_in_order(steps: [Step]) -> Bool {
  steps.first()?.moment == 0 and every later in 0..steps.size {
    every earlier in 0..later { steps[earlier].moment <= steps[later].moment }
  }
}

spec fn is_printed_in_order(output: [OutputLine], last_step: Int) -> Bool {
  every later in 0..output.size {
    0 <= output[later].step <= last_step
      and every earlier in 0..later { output[earlier].step <= output[later].step }
  }
}

// Each variable that's been written is among its call's names.
spec fn are_all_named(writes: [Write], calls: [Call]) -> Bool {
  every write in writes {
    if write.cell is :variable(call, name) {
      0 <= call < calls.size and calls[call].names.has(name)
    }
  }
}

pub fn Recording.last_position(self) -> Int { @steps.size - 1 }

// Where a click on a write's value lands.
pub fn Recording.position_of(self, write: Int) -> Int {
  // It's the last position at which the write hasn't been made yet.
  claim 0 <= result < @steps.size - 1
  claim every position, step in @steps { (position <= result) == (step.moment <= write) }

  @ledger.writes[write].step
}

pub fn Recording.line_of(self, write: Int) -> Int { @steps[@position_of(write)].line }

// A click on what a variable or a slot holds goes back to a step that wrote to that very cell, and
// no step since then has.
pub proof fn a_click_finds_the_latest_writer(recording: Recording, position: Int, cell: Cell) {
  require 0 <= position < recording.steps.size

  spec origin = recording.ledger.origin(cell, recording.steps[position].moment)
  claim if origin is some(id) {
    recording.position_of(id) < position and any write in recording.ledger.writes {
      write.cell == cell and write.step == recording.position_of(id)
    }
  }

  claim every write in recording.ledger.writes {
    if write.cell == cell and write.step < position {
      origin is some(id) and write.step <= recording.position_of(id)
    }
  }
}

// A recording that's still being made. `running` is the call that the next line belongs to.
pub type Recorder {
  pub readonly ledger: Ledger,
  pub readonly steps: List<Step>,
  pub readonly calls: List<Call>,
  pub readonly running: Int = 0,
  output: List<OutputLine>,
}
  claim @steps.size >= 1 and @steps[0].kind == :start
  claim are_all_named(@ledger.writes, @calls)
  claim are_in_order(@steps) and @steps[@steps.size - 1].moment <= @ledger.writes.size
  claim every id, write in @ledger.writes {
    0 <= write.step < @steps.size
      and @steps[write.step].moment <= id
      and (write.step == @steps.size - 1 or id < @steps[write.step + 1].moment)
  }
  claim is_printed_in_order(@output, @steps.size - 1)
  claim are_nested(@steps, @calls) and @steps[@steps.size - 1].kind != :finish
  // The running call is the latest step's own, or one that it has just made.
  claim @running == @steps[@steps.size - 1].call
    or (@calls.get(@running) is some(call)
      and call.calling_step == @steps.size - 1
      and call.depth == @steps[@steps.size - 1].depth + 1)

pub fn Recorder.new() -> Recorder {
  start = Step { kind: :start, line: 0, call: 0, depth: 0, moment: 0 }
  Recorder { ledger: Ledger(), steps: [start], calls: [Call { title: "main program" }], output: [] }
}

pub fn Recorder.position(self) -> Int { @steps.size - 1 }

pub fn Recorder.begin_line(edit self, line: Int) {
  (depth, moment) = (@calls[@running].depth, @ledger.writes.size)
  @steps.push(Step { kind: :line, line, call: @running, depth, moment })
}

// Ends the latest step's call, and goes on with the line that made it.
pub fn Recorder.resume_caller(edit self) {
  made_at = @calls[@steps[@position()].call].calling_step else panic("only a function returns")
  @running = @steps[made_at].call
  @steps.push(Step { ..@steps[made_at], kind: :resume, moment: @ledger.writes.size })
}

// Returns the id of a new call, which the latest step makes, and which is now running.
pub fn Recorder.add_call(edit self, function: Str, title: Str) -> Int {
  claim result == old @calls.size and @calls.size == result + 1

  // A call never inherits a variable, not even from an earlier call of the same function.
  claim every name: Text {
    @ledger.origin(:variable(result, name), @ledger.writes.size) is none
  }

  depth = @steps[@position()].depth + 1
  @calls.push(Call { function, title, depth, calling_step: @position() })
  @running = @calls.size - 1
  @running
}

pub fn Recorder.add_write(edit self, take write: Write) {
  proved require write.step == @position()
  claim @ledger.writes == old @ledger.writes + [write]

  if write.cell is :variable(call, name) and not @calls[call].names.has(name) {
    @calls[call].names.push(name)
  }

  _ = @ledger.add(write)
}

pub fn Recorder.add_output(edit self, take items: List<Printed>) {
  @output.push(OutputLine { step: @position(), items })
}

// A run that ends in a problem stays on its line and in its call, so that they can be looked at.
pub fn Recorder.finish(take self, take problem: Problem?) -> Recording {
  place = if problem is none { @steps[0] } else { @steps[@position()] }
  @steps.push(Step { ..place, kind: :finish, moment: @ledger.writes.size })
  Recorder { ledger, steps, calls, output, running: _ } = take self
  Recording { ledger, steps, calls, output, problem }
}
