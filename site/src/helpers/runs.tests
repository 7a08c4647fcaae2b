// Helpers for the tests that run a program without the page.
import ../debugger/breakpoints { Breakpoint, survey }
import ../debugger/leads { Lead }
import ../debugger/travel { Direction, destination }
import ../history/recording { Recording }
import ../language/flowchart { Flowchart }
import ../language/parser { parse }
import ../language/syntax { Program }
import ../running/statements { record }

// To keep the tests' programs short, a semicolon stands for a new line.
pub fn with_newlines(source: Str) -> Text { source.replace("; ", "\n") }

pub fn parsed(source: Str) -> Program { parse(with_newlines(source)) }

pub fn recorded(source: Str) -> Recording { record(parsed(source)) }

pub fn charted(source: Str) -> (Recording, Flowchart) {
  program = parsed(source)
  (record(program), Flowchart(program))
}

// The parser's error, after its line's number. This takes the text just as it's given.
pub fn complaint(text: Str) -> Text {
  _ = parse(text) catch error { return "{error.line}: {error.message}" }
  "none"
}

// The positions where running stops, from one end of the run to the other.
pub fn stops(recording: Recording, breakpoints: [Breakpoint], direction: Direction) -> List<Int> {
  hits = survey(recording, breakpoints).hits
  var position = if direction == :forward { 0 } else { recording.last_position() }
  var found = List<Int>()
  loop {
    position = destination(recording.steps, hits, position, direction, :run)
    if position == 0 or position == recording.last_position() { return found }
    found.push(position)
  }
}

// A test or a call, as in "6: line 4 true" or "1: line 8 f(2)", where the first number is its step.
pub fn reason_text(recording: Recording, lead: Lead) -> Text {
  what: Text = match lead {
    :write(id) => recording.ledger.writes[id].value.text()
    :call(call) => recording.calls[call].title
    :output(_) => panic("a line of output is never a reason")
  }

  position = lead.position(recording)
  "{position}: line {recording.steps[position].line} {what}"
}

// A program with a value to watch, on line 3.
pub const best_so_far =
  "best = 0; for x in [3, 1, 7, 7, 2, 9, 4]; if x > best; best = x; end; end; print(best)"
