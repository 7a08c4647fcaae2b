// The state of a program that's being run, and the ways in which it changes the recording.
import ../history/recording { Recorder }
import ../history/writes { Cell, Problem, Write }
import ../language/syntax { Program }
import ./memory { Memory }
import ./operators { Traced }

// A whole run is recorded before any of it is shown, so one that never ends has to be cut off.
pub const max_steps = 20_000
const max_effort = 500_000

// `effort` grows with the time and memory that have been used.
pub data Machine { program: read Program, recorder: Recorder, list_count: Int = 0, effort: Int = 0 }

pub fn Machine.memory(self) -> Memory {
  Memory { ledger: @recorder.ledger, moment: @recorder.ledger.writes.size }
}

pub fn Machine.call(self) -> Int { @recorder.running }

pub fn Machine.line(self) -> Int { @recorder.steps[@recorder.position()].line }

pub fn Machine.begin_line(edit self, line: Int) {
  @need_room_for_step()
  @recorder.begin_line(line)
}

pub fn Machine.resume_caller(edit self) {
  @need_room_for_step()
  @recorder.resume_caller()
}

fn Machine.need_room_for_step(self) {
  if @recorder.position() >= max_steps {
    fail Problem {
      message: "The program was stopped after {max_steps.with_commas()} steps. Does a loop never end?",
    }
  }
}

pub fn Machine.is_spent(self) -> Bool { @effort > max_effort }

pub fn Machine.spend(edit self, effort: Int) {
  @effort += effort
  if @is_spent() {
    fail Problem {
      message: "The program made more values than can be remembered. Does a loop never end?",
    }
  }
}

// Returns the id of the write.
pub fn Machine.write(
  edit self,
  cell: Cell,
  label: Str,
  take traced: Traced,
  is_incidental: Bool = false,
) -> ignorable Int {
  Traced { value, working } = take traced
  @effort += 2 + working.terms.size + working.pickers.size
  @recorder.add_write(Write {
    cell,
    value,
    step: @recorder.position(),
    label,
    working,
    is_incidental,
  })

  @recorder.ledger.writes.size - 1
}

pub fn Machine.assign(edit self, name: Str, take traced: Traced) {
  @write(:variable(@call(), name), name, traced)
}
