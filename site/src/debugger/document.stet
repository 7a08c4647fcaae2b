// A program with its breakpoints, as it's kept between visits.
import diff
import json { Json }
import ../language/parser { parse }
import ./breakpoints { Breakpoint }

// `draft` is an edit that hasn't been run yet.
pub data Document { source: Text, draft: Text? = none, breakpoints: List<Breakpoint> = [] }
pub Document is Json

pub fn Document.toggle_breakpoint(edit self, line: Int) {
  if @breakpoints.any(breakpoint => breakpoint.line == line) {
    @breakpoints.retain(breakpoint => breakpoint.line != line)
  } else {
    @breakpoints.push(Breakpoint { line })
    @breakpoints.sort_by(breakpoint => breakpoint.line)
  }
}

pub fn Document.set_condition(edit self, line: Int, condition: Str) {
  for edit breakpoint in @breakpoints {
    if breakpoint.line == line { breakpoint.condition = condition }
  }
}

pub fn Document.set_watch(edit self, line: Int, watch: Str) {
  for edit breakpoint in @breakpoints {
    if breakpoint.line == line { breakpoint.watch = watch }
  }
}

// Each breakpoint moves with its line, and goes if that's deleted or can no longer run.
pub fn Document.rewrite(edit self, source: Str) {
  moves = moved_lines(lines_of(@source), lines_of(source))
  kept = @breakpoints.filter_map(breakpoint => moves.get(breakpoint.line)
    .map(line => Breakpoint { ..breakpoint, line }))

  self = Document { source, breakpoints: kept.sorted_by(breakpoint => breakpoint.line) }
}

data Line { number: Int, text: Text, can_run: Bool }

// The lines that could run and went from one place in a program, and those that came there.
data Replacement { removed: List<Line> = [], added: List<Line> = [] }

fn lines_of(source: Str) -> List<Line> {
  runnable = parse(source).runnable_lines catch _ { Set<Int>() }
  var lines = List<Line>()
  for index, text in source.lines() {
    lines.push(Line { number: index + 1, text: text.trim(), can_run: runnable.has(index + 1) })
  }

  lines
}

// Maps each old line's number to its new one, if it can still run.
fn moved_lines(before: [Line], after: [Line]) -> Map<Int, Int> {
  var moves = Map<Int, Int>(), replacements: List<Replacement> = [Replacement {}]
  for change in diff.items(before.map(line => line.text), after.map(line => line.text)) {
    last = replacements.size - 1
    match change {
      :removed(from) => if before[from].can_run { replacements[last].removed.push(before[from]) }
      :added(to) => if after[to].can_run { replacements[last].added.push(after[to]) }
      :same(from, to) => {
        if after[to].can_run { moves[before[from].number] = after[to].number }
        replacements.push(Replacement {})
      }
    }
  }

  // A line that turns up unchanged in another place was cut and pasted.
  var unclaimed = replacements.flat_map(replacement => replacement.added)
  for line in replacements.flat_map(replacement => replacement.removed) {
    index = unclaimed.find_where(other => other.text == line.text) else continue
    moves[line.number] = unclaimed.remove(index).number
  }

  // Any other was edited into whichever line in its place is most like it.
  for replacement in replacements {
    removed = replacement.removed.filter(line => not moves.has(line.number))
    added = replacement.added.filter(line => unclaimed.has(line))
    for (from, to) in diff.pair_lines(removed, added, line => line.text.bytes) {
      moves[removed[from].number] = added[to].number
    }
  }

  moves
}
