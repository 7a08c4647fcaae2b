// A run begins with a `start` and ends with a `finish`, which run no code. A `line` begins a line,
// and a `resume` goes on with one after a call in it has returned.
pub type StepKind = start | line | resume | finish

// A place where the debugger can pause, just before some code runs. `moment` is how many writes
// had been made by then, and `depth` is how many calls were waiting for this one.
pub data Step { kind: StepKind, line: Int, call: Int, depth: Int, moment: Int }
