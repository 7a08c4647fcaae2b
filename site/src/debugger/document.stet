// A program with its breakpoints, as it's kept between visits.
import json { Json }
import ./boxes { BoxKind }
import ./breakpoints { Breakpoint }
import ./line_moves { moved_lines }
import ./lines { Line, lines_of }

// A breakpoint that an edit removed, or may have put on other code. `was` and its line's `text` are
// from before the edit.
pub data DisturbedBreakpoint { was: Breakpoint, text: Text, new_line: Int? }
pub DisturbedBreakpoint is Json

// `draft` is an edit that hasn't been run yet, and `notice` is about the last one that was.
pub data Document {
  source: Text,
  draft: Text? = none,
  breakpoints: List<Breakpoint> = [],
  notice: List<DisturbedBreakpoint> = [],
}

pub Document is Json

pub fn Document.toggle_breakpoint(edit self, line: Int) {
  if @breakpoints.any(breakpoint => breakpoint.line == line) {
    @breakpoints.retain(breakpoint => breakpoint.line != line)
  } else {
    @breakpoints.push(Breakpoint { line })
    @breakpoints.sort_by(breakpoint => breakpoint.line)
  }
}

pub fn Document.set_box(edit self, line: Int, kind: BoxKind, text: Str) {
  for edit breakpoint in @breakpoints {
    if breakpoint.line != line { continue }
    match kind {
      :condition => breakpoint.condition = text
      :watch => breakpoint.watch = text
    }
  }
}

// Makes an edit the program's text, and drops the draft. Each breakpoint moves with its line, and
// goes if that's deleted or can no longer run. A new notice replaces the old, and names those that
// went, and those whose line now has both another number and another text.
pub fn Document.rewrite(edit self, source: Str) {
  // The breakpoints are just those whose lines became lines that can run, each with both its boxes.
  spec old_lines = lines_of(old @source)
  spec line_moves = moved_lines(old_lines, lines_of(source))
  claim every now: Breakpoint {
    @breakpoints.has(now)
      == any was in old @breakpoints { becomes(was, now, old_lines, line_moves) }
  }

  // The notice names each breakpoint, unless it's still there with its line's number or text.
  claim every was in old @breakpoints {
    is_accounted_for(was, old @source, source, @breakpoints, @notice)
  }

  // As many are said to be removed as have gone, so one can't pass for another that's like it.
  claim @notice.count(disturbed => disturbed.new_line is none)
    == old @breakpoints.size - @breakpoints.size

  before = lines_of(@source)
  moves = moved_lines(before, lines_of(source))
  var kept = List<Breakpoint>(), notice = List<DisturbedBreakpoint>()
  for index, was in @breakpoints {
    invariant every now: Breakpoint {
      kept.has(now) == any done in @breakpoints[..index] { becomes(done, now, before, moves) }
    }

    invariant every done in @breakpoints[..index] {
      is_accounted_for(done, @source, source, kept, notice)
    }

    line = before.get(was.line - 1)
    if line is some(from) and moves.get(from) is some(to) and to.can_run {
      kept.push(Breakpoint { ..was, line: to.number })
      if to.number != from.number and to.text != from.text {
        notice.push(DisturbedBreakpoint { was, text: from.text, new_line: to.number })
      }
    } else {
      notice.push(DisturbedBreakpoint { was, text: line?.text else "", new_line: none })
    }
  }

  self = Document { source, breakpoints: kept.sorted_by(breakpoint => breakpoint.line), notice }
}

spec fn becomes(was: Breakpoint, now: Breakpoint, before: [Line], moves: Map<Line, Line>) -> Bool {
  before.get(was.line - 1) is some(from)
    and moves.get(from) is some(to)
    and to.can_run
    and (now.line, now.condition, now.watch) == (to.number, was.condition, was.watch)
}

spec fn is_accounted_for(
  was: Breakpoint,
  before: Str,
  after: Str,
  kept: [Breakpoint],
  notice: [DisturbedBreakpoint],
) -> Bool {
  notice.any(disturbed => disturbed.was == was) or any now in kept {
    (now.condition, now.watch) == (was.condition, was.watch)
      and (now.line == was.line or text_at(after, now.line) == text_at(before, was.line))
  }
}

spec fn text_at(source: Str, line: Int) -> Str? { source.lines().get(line - 1)?.trim() }
