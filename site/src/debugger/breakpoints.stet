// Finds every hit of a run once, so that both directions of travel share the same ones.
import json { Json }
import ../history/ledger { Ledger }
import ../history/recording { Recording }
import ../history/steps { Step }
import ../running/meaning { value_of }
import ../running/memory { Memory }
import ./boxes { Boxes, Entry, look }
import ./tallies { Tally, tally_visits }
import ./travel { Hits }
import ./watches { find_changes, has_changed, value_seen }

// It stops where its line begins, if its condition holds and the value in `watch` has changed.
// Either may be blank, and then doesn't hold it back.
pub data Breakpoint { key line: Int, condition: Text = "", watch: Text = "" }
pub Breakpoint is Json

fn Breakpoint.boxes(self) -> Boxes { Boxes { condition: Entry(@condition), watch: Entry(@watch) } }

// `tallies` is keyed by line.
pub data Survey { hits: Hits, tallies: Map<Int, Tally> }

pub fn survey(recording: Recording, breakpoints: [Breakpoint]) -> Survey {
  // A step is a hit exactly when it begins a line whose breakpoint's condition is true just then,
  // and whose watched value, if it has one, has changed.
  claim every position in 0..recording.steps.size {
    result.hits.positions.has(position)
      == (condition_allows(recording.steps[position], recording.ledger, breakpoints)
        and watch_allows(recording, position, breakpoints))
  }

  // A run can stop at any hit from either side, since none is at an end.
  claim every hit in result.hits.positions { 0 < hit < recording.steps.size - 1 }

  // Breakpoints that watch nothing, such as those saved long ago, go by their conditions alone.
  claim if breakpoints.all(breakpoint => breakpoint.watch.is_blank()) {
    every position in 0..recording.steps.size {
      result.hits.positions.has(position)
        == condition_allows(recording.steps[position], recording.ledger, breakpoints)
    }
  }

  // Nobody is stopped to look at a value that has been the same at every visit so far, or has none.
  claim every hit in result.hits.positions {
    watch_on(recording.steps[hit].line, breakpoints) is :blank
      or has_had_another_value(recording, hit, watch_on(recording.steps[hit].line, breakpoints))
  }

  by_line = boxes_by_line(breakpoints)
  conditions = recording.steps.map(step => look(:condition, by_line, step, recording.ledger))
  watches = recording.steps.map(step => look(:watch, by_line, step, recording.ledger))
  prove every position, step in recording.steps {
    match value_seen(watch_on(step.line, breakpoints), step, recording.ledger) {
      some(value) => watches[position] == :seen(value)
      none => watches[position] is not :seen(_)
    }
  }

  changes = find_changes(recording.steps, watches)
  is_hit = List.filled_by(
    recording.steps.size,
    position => (conditions[position] is :blank | :seen(:truth(true)))
      and (watches[position] == :blank or changes[position]),
  )

  tallies = tally_visits(by_line, recording.steps, conditions, watches, is_hit)
  Survey { hits: Hits(is_hit), tallies }
}

fn boxes_by_line(breakpoints: [Breakpoint]) -> Map<Int, Boxes> {
  claim every line: Int {
    match breakpoints.last_where(breakpoint => breakpoint.line == line) {
      some(breakpoint) => result.get(line) is some(boxes)
        and boxes.condition == Entry(breakpoint.condition)
        and boxes.watch == Entry(breakpoint.watch)
      none => not result.has(line)
    }
  }

  Map.of(breakpoints, breakpoint => (breakpoint.line, breakpoint.boxes()))
}

// The page gives a line one breakpoint at most. If it were given several, the last would count.
spec fn condition_allows(step: Step, ledger: Ledger, breakpoints: [Breakpoint]) -> Bool {
  step.kind == :line
    and breakpoints.last_where(breakpoint => breakpoint.line == step.line) is some(breakpoint)
    and is_met(Entry(breakpoint.condition), step, ledger)
}

spec fn watch_on(line: Int, breakpoints: [Breakpoint]) -> Entry {
  breakpoint = breakpoints.last_where(other => other.line == line) else return :blank
  Entry(breakpoint.watch)
}

spec fn watch_allows(recording: Recording, position: Int, breakpoints: [Breakpoint]) -> Bool {
  require 0 <= position < recording.steps.size

  watch = watch_on(recording.steps[position].line, breakpoints)
  watch is :blank or has_changed(watch, recording.steps, recording.ledger, position)
}

spec fn has_had_another_value(recording: Recording, position: Int, watch: Entry) -> Bool {
  require 0 <= position < recording.steps.size

  step = recording.steps[position]
  value_seen(watch, step, recording.ledger) is some(now) and any earlier in 0..position {
    recording.steps[earlier].line == step.line
      and value_seen(watch, recording.steps[earlier], recording.ledger) is some(before)
      and before != now
  }
}

spec fn is_met(condition: Entry, step: Step, ledger: Ledger) -> Bool {
  match condition {
    :blank => true
    :unreadable(_) => false
    :expression(expression) => {
      value_of(expression, Memory { ledger, moment: step.moment }, step.call) is some(:truth(true))
    }
  }
}
