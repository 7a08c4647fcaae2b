// The program that's open, and its recording.
import ../cases/cases
import ../debugger/breakpoints { Breakpoint }
import ../language/parser { parse }
import ../language/syntax { Program }
import ../running/statements { record }

pub live source = cases.all[0].source
pub live program = parse(@source) catch _ { Program {} }
pub live recording = record(@program)

pub var breakpoints = List<Breakpoint>()

pub fn toggle_breakpoint(line: Int) {
  if @breakpoints.any(breakpoint => breakpoint.line == line) {
    @breakpoints.retain(breakpoint => breakpoint.line != line)
  } else {
    @breakpoints.push(Breakpoint { line })
    @breakpoints.sort_by(breakpoint => breakpoint.line)
  }
}

pub fn set_condition(line: Int, condition: Str) {
  for edit breakpoint in @breakpoints {
    if breakpoint.line == line { breakpoint.condition = condition }
  }
}
