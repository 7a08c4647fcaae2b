// A program with its breakpoints, as it's kept between visits.
import diff
import json { Json }
import ../language/parser { parse }
import ./breakpoints { Breakpoint }

// `draft` is an edit that hasn't been run yet.
pub data Document { source: Text, draft: Text? = none, breakpoints: List<Breakpoint> = [] }
pub Document is Json

pub fn Document.toggle_breakpoint(edit self, line: Int) {
  if @breakpoints.any(breakpoint => breakpoint.line == line) {
    @breakpoints.retain(breakpoint => breakpoint.line != line)
  } else {
    @breakpoints.push(Breakpoint { line })
    @breakpoints.sort_by(breakpoint => breakpoint.line)
  }
}

pub fn Document.set_condition(edit self, line: Int, condition: Str) {
  for edit breakpoint in @breakpoints {
    if breakpoint.line == line { breakpoint.condition = condition }
  }
}

// Each breakpoint moves with its line, and goes if that's deleted or can no longer run.
pub fn Document.rewrite(edit self, source: Str) {
  runnable = parse(source).runnable_lines catch _ { Set<Int>() }
  moves = moved_lines(@source, source)
  kept = @breakpoints.filter_map(breakpoint => {
    line = (try moves.get(breakpoint.line - 1)) + 1
    if runnable.has(line) { some(Breakpoint { ..breakpoint, line }) } else { none }
  })

  self = Document { source, breakpoints: kept }
}

// Maps each old line's index to its new one. A line that's replaced counts as edited.
fn moved_lines(before: Str, after: Str) -> Map<Int, Int> {
  var moves = Map<Int, Int>(), removed = Deque<Int>()
  for change in diff.items(trimmed_lines(before), trimmed_lines(after)) {
    match change {
      :removed(from) => removed.push_back(from)
      :added(to) => if removed.pop_front() is some(from) { moves[from] = to }
      :same(from, to) => {
        moves[from] = to
        removed.clear()
      }
    }
  }

  moves
}

fn trimmed_lines(source: Str) -> List<Text> { source.lines().map(line => Text(line.trim())) }
