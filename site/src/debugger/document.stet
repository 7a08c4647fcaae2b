// A program with its breakpoints, as it's kept between visits.
import json { Json }
import ./breakpoints { Breakpoint }
import ./line_moves { lines_of, moved_lines }

// `draft` is an edit that hasn't been run yet.
pub data Document { source: Text, draft: Text? = none, breakpoints: List<Breakpoint> = [] }
pub Document is Json

pub fn Document.toggle_breakpoint(edit self, line: Int) {
  if @breakpoints.any(breakpoint => breakpoint.line == line) {
    @breakpoints.retain(breakpoint => breakpoint.line != line)
  } else {
    @breakpoints.push(Breakpoint { line })
    @breakpoints.sort_by(breakpoint => breakpoint.line)
  }
}

pub fn Document.set_condition(edit self, line: Int, condition: Str) {
  for edit breakpoint in @breakpoints {
    if breakpoint.line == line { breakpoint.condition = condition }
  }
}

pub fn Document.set_watch(edit self, line: Int, watch: Str) {
  for edit breakpoint in @breakpoints {
    if breakpoint.line == line { breakpoint.watch = watch }
  }
}

// Each breakpoint moves with its line, and goes if that's deleted or can no longer run.
pub fn Document.rewrite(edit self, source: Str) {
  before = lines_of(@source)
  moves = moved_lines(before, lines_of(source))
  var kept = List<Breakpoint>()
  for breakpoint in @breakpoints {
    if before.get(breakpoint.line - 1) is some(from)
        and moves.get(from) is some(to)
        and to.can_run {
      kept.push(Breakpoint { ..breakpoint, line: to.number })
    }
  }

  self = Document { source, breakpoints: kept.sorted_by(breakpoint => breakpoint.line) }
}
