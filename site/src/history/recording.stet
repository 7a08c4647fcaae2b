// Everything that happened in one run of a program.
import ./ledger { Ledger }
import ./steps { Step }
import ./writes { Problem, Write }

// A call's id is its position among the calls, and the main program is call 0. `title` shows the
// arguments, as in "fib(3)". `names` are its variables, in the order that they appeared.
pub data Call {
  function: Text? = none,
  title: Text,
  depth: Int = 0,
  calling_step: Int? = none,
  names: List<Text> = [],
}

pub type Printed = words(Text) | value(write: Int)
pub data OutputLine { step: Int, items: List<Printed> }

pub type Recording {
  pub readonly ledger: Ledger,
  pub readonly steps: List<Step>,
  pub readonly calls: List<Call>,
  pub readonly output: List<OutputLine>,
  pub readonly problem: Problem?,
}
  claim @steps.size >= 2 and @steps[0].kind == :start and @steps[@steps.size - 1].kind == :finish

pub fn Recording.last_position(self) -> Int { @steps.size - 1 }

pub fn Recording.line_of(self, write: Int) -> Int { @steps[@ledger.writes[write].step].line }

// A recording that's still being made.
pub type Recorder {
  pub readonly ledger: Ledger,
  pub readonly steps: List<Step>,
  pub readonly calls: List<Call>,
  output: List<OutputLine>,
}
  claim @steps.size >= 1 and @steps[0].kind == :start
  claim every write in @ledger.writes {
    if write.cell is :variable(call, _) { call < @calls.size }
  }

pub fn Recorder.new() -> Recorder {
  start = Step { kind: :start, line: 0, call: 0, depth: 0, moment: 0 }
  Recorder { ledger: Ledger(), steps: [start], calls: [Call { title: "main program" }], output: [] }
}

pub fn Recorder.position(self) -> Int { @steps.size - 1 }

pub fn Recorder.add_step(edit self, line: Int, call: Int, is_resuming: Bool = false) {
  (depth, moment) = (@calls[call].depth, @ledger.writes.size)
  @steps.push(Step { kind: if is_resuming { :resume } else { :line }, line, call, depth, moment })
}

// Returns the id of a new call, which the latest step makes.
pub fn Recorder.add_call(edit self, function: Str, title: Str) -> Int {
  claim result == old @calls.size and @calls.size == result + 1

  // A call never inherits a variable, not even from an earlier call of the same function.
  claim every name: Text {
    @ledger.origin(:variable(result, name), @ledger.writes.size) is none
  }

  depth = @steps[@position()].depth + 1
  @calls.push(Call { function, title, depth, calling_step: @position() })
  @calls.size - 1
}

pub fn Recorder.add_write(edit self, take write: Write) {
  claim @ledger.writes == old @ledger.writes + [write]

  if write.cell is :variable(call, name) and not @calls[call].names.has(name) {
    @calls[call].names.push(name)
  }

  _ = @ledger.add(write)
}

pub fn Recorder.add_output(edit self, take items: List<Printed>) {
  @output.push(OutputLine { step: @position(), items })
}

// A run that ends in a problem stays on its line and in its call, so that they can be looked at.
pub fn Recorder.finish(take self, take problem: Problem?) -> Recording {
  place = if problem is none { @steps[0] } else { @steps[@position()] }
  @steps.push(Step { ..place, kind: :finish, moment: @ledger.writes.size })
  Recorder { ledger, steps, calls, output } = take self
  Recording { ledger, steps, calls, output, problem }
}
