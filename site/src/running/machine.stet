// The state of a program that's being run, and the ways in which it changes the recording.
import ../history/recording { Printed, Recorder, Recording }
import ../history/writes { Cell, Problem, Write }
import ../language/syntax { Program }
import ./limits { cut_off }
import ./memory { Memory }
import ./operators { Traced }

// A whole run is recorded before any of it is shown, so one that never ends has to be cut off.
pub const max_steps = 20_000
pub const max_effort = 500_000

// `effort` grows with the time and memory that have been used.
pub type Machine {
  pub readonly program: read Program,
  pub readonly recorder: Recorder,
  list_count: Int = 0,
  effort: Int = 0,
}
  // Each write costs two at least, and none is made that can't be afforded.
  claim 2 * @recorder.ledger.writes.size <= min(@effort, max_effort)

pub fn Machine.new(program: Program) -> Machine { Machine { program, recorder: Recorder() } }

pub fn Machine.finish(take self, take problem: Problem?) -> Recording {
  Machine { recorder, .. } = take self
  recorder.finish(problem)
}

pub fn Machine.memory(self) -> Memory {
  Memory { ledger: @recorder.ledger, moment: @recorder.ledger.writes.size }
}

pub fn Machine.call(self) -> Int { @recorder.running }

pub fn Machine.line(self) -> Int { @recorder.steps[@recorder.position()].line }

// How many calls the latest step is inside.
pub fn Machine.depth(self) -> Int { @recorder.steps[@recorder.position()].depth }

pub fn Machine.begin_line(edit self, line: Int) {
  @need_room_for_step()
  @recorder.begin_line(line)
}

// Returns the id of the call.
pub fn Machine.add_call(edit self, function: Str, title: Str) -> Int {
  @recorder.add_call(function, title)
}

// Returns the number of a list that has no cells yet.
pub fn Machine.add_list(edit self) -> Int {
  @list_count += 1
  @list_count - 1
}

pub fn Machine.add_output(edit self, take items: List<Printed>) { @recorder.add_output(items) }

pub fn Machine.resume_caller(edit self) {
  @need_room_for_step()
  @recorder.resume_caller()
}

fn Machine.need_room_for_step(self) {
  if @recorder.position() >= max_steps { fail cut_off(:steps(max_steps)) }
}

pub fn Machine.is_spent(self) -> Bool { @effort > max_effort }

pub fn Machine.spend(edit self, effort: Size) {
  @effort += effort
  if @is_spent() { fail cut_off(:values) }
}

// Returns the id of the write.
pub fn Machine.write(
  edit self,
  cell: Cell,
  label: Str,
  take traced: Traced,
  is_incidental: Bool = false,
) -> ignorable Int {
  Traced { value, working } = take traced
  @spend(2 + working.terms.size + working.pickers.size)
  @recorder.add_write(Write {
    cell,
    value,
    step: @recorder.position(),
    label,
    working,
    is_incidental,
  })

  @recorder.ledger.writes.size - 1
}

pub fn Machine.assign(edit self, name: Str, take traced: Traced) {
  @write(:variable(@call(), name), name, traced)
}
