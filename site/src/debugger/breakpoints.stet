// Finds every hit of a run once, so that both directions of travel share the same ones.
import json { Json }
import ../history/ledger { Ledger }
import ../history/recording { Recording }
import ../history/steps { Step }
import ../running/meaning { value_of }
import ../running/memory { Memory }
import ./conditions { Condition, evaluate }
import ./travel { Hits }
import ./watches { Sighting, Watch, find_changes, has_changed, look, value_seen }

// It stops where its line begins, if its condition holds and the value in `watch` has changed.
// Either may be blank, and then doesn't hold it back.
pub data Breakpoint { key line: Int, condition: Text = "", watch: Text = "" }
pub Breakpoint is Json

// What a breakpoint's condition came to at one step.
type Verdict = no_breakpoint | met | unmet | unknown(message: Text)

// What a complaint is about. A whole list has its own, so that another reason can't hide its
// advice.
pub table Topic | box: Str {
  condition     | "Condition"
  watch         | "“And this changed” box"
  whole_list    | "“And this changed” box"
}

const whole_list_advice = "This is a whole list. Watch a slot or len(…) instead."

// `reason` is that of the first visit that was `skipped`, or else why a box's text can't be read.
pub data Complaint { reason: Text, skipped: Int = 0 }

// How one breakpoint fared.
pub data Tally { visits: Int = 0, hits: Int = 0, complaints: Map<Topic, Complaint> = Map() }

// `tallies` is keyed by line.
pub data Survey { hits: Hits, tallies: Map<Int, Tally> }

pub fn survey(recording: Recording, breakpoints: [Breakpoint]) -> Survey {
  // A run can stop at any hit from either side, since none is at an end.
  claim every hit in result.hits.positions { 0 < hit < recording.steps.size - 1 }

  // A line that's resumed after a call isn't hit a second time.
  claim every hit in result.hits.positions { recording.steps[hit].kind == :line }
  claim every hit in result.hits.positions {
    any breakpoint in breakpoints { breakpoint.line == recording.steps[hit].line }
  }

  // A breakpoint with both boxes blank is hit whenever its line begins.
  claim every position in 0..recording.steps.size {
    if always_stops(recording.steps[position], breakpoints) { result.hits.positions.has(position) }
  }

  // A step is a hit exactly when it begins a line whose breakpoint's condition is true just then,
  // and whose watched value, if it has one, has changed.
  claim every position in 0..recording.steps.size {
    result.hits.positions.has(position)
      == (condition_allows(recording.steps[position], recording.ledger, breakpoints)
        and watch_allows(recording, position, breakpoints))
  }

  // Breakpoints that watch nothing, such as those saved long ago, go by their conditions alone.
  claim if breakpoints.all(breakpoint => breakpoint.watch.is_blank()) {
    every position in 0..recording.steps.size {
      result.hits.positions.has(position)
        == condition_allows(recording.steps[position], recording.ledger, breakpoints)
    }
  }

  // Nobody is stopped to look at a value that has been the same at every visit so far, or has none.
  claim every hit in result.hits.positions {
    watch_on(recording.steps[hit].line, breakpoints) is :nothing
      or has_had_another_value(recording, hit, watch_on(recording.steps[hit].line, breakpoints))
  }

  (conditions, watches) = (conditions_by_line(breakpoints), watches_by_line(breakpoints))
  verdicts = recording.steps.map(step => judge(step, recording.ledger, conditions))
  sightings = recording.steps.map(step => look(step, recording.ledger, watches))
  changes = find_changes(recording.steps, sightings)
  is_hit = List.filled_by(
    recording.steps.size,
    position => verdicts[position] == :met
      and (sightings[position] == :unwatched or changes[position]),
  )

  var tallies = first_tallies(conditions, watches)
  for position, step in recording.steps {
    if verdicts[position] == :no_breakpoint { continue }
    tallies[step.line].add_visit(verdicts[position], sightings[position], is_hit[position])
  }

  Survey { hits: Hits(is_hit), tallies }
}

spec fn always_stops(step: Step, breakpoints: [Breakpoint]) -> Bool {
  step.kind == :line
    and breakpoints.any(breakpoint => breakpoint.line == step.line)
    and breakpoints.all(
      breakpoint => breakpoint.line != step.line
        or (breakpoint.condition.is_blank() and breakpoint.watch.is_blank())
    )
}

// The page gives a line one breakpoint at most. If it were given several, the last would count.
spec fn condition_allows(step: Step, ledger: Ledger, breakpoints: [Breakpoint]) -> Bool {
  step.kind == :line
    and breakpoints.last_where(breakpoint => breakpoint.line == step.line) is some(breakpoint)
    and is_met(Condition(breakpoint.condition), step, ledger)
}

spec fn watch_on(line: Int, breakpoints: [Breakpoint]) -> Watch {
  breakpoint = breakpoints.last_where(other => other.line == line) else return :nothing
  Watch(breakpoint.watch)
}

spec fn watch_allows(recording: Recording, position: Int, breakpoints: [Breakpoint]) -> Bool {
  require 0 <= position < recording.steps.size

  watch = watch_on(recording.steps[position].line, breakpoints)
  watch is :nothing or has_changed(watch, recording.steps, recording.ledger, position)
}

spec fn has_had_another_value(recording: Recording, position: Int, watch: Watch) -> Bool {
  require 0 <= position < recording.steps.size

  step = recording.steps[position]
  value_seen(watch, step, recording.ledger) is some(now) and any earlier in 0..position {
    recording.steps[earlier].line == step.line
      and value_seen(watch, recording.steps[earlier], recording.ledger) is some(before)
      and before != now
  }
}

spec fn is_met(condition: Condition, step: Step, ledger: Ledger) -> Bool {
  match condition {
    :always => true
    :invalid(_) => false
    :test(expression) => {
      value_of(expression, Memory { ledger, moment: step.moment }, step.call) is some(:truth(true))
    }
  }
}

fn conditions_by_line(breakpoints: [Breakpoint]) -> Map<Int, Condition> {
  claim every line: Int {
    match breakpoints.last_where(breakpoint => breakpoint.line == line) {
      some(breakpoint) => result.get(line) == Condition(breakpoint.condition)
      none => not result.has(line)
    }
  }

  Map.of(breakpoints, breakpoint => (breakpoint.line, Condition(breakpoint.condition)))
}

fn watches_by_line(breakpoints: [Breakpoint]) -> Map<Int, Watch> {
  claim every line: Int {
    (result.get(line) else Watch.nothing) == watch_on(line, breakpoints)
  }

  Map.of(breakpoints, breakpoint => (breakpoint.line, Watch(breakpoint.watch)))
}

fn judge(step: Step, ledger: Ledger, by_line: Map<Int, Condition>) -> Verdict {
  claim if result == :met { step.kind == :line and by_line.has(step.line) }
  claim if step.kind == :line and by_line.get(step.line) is some(:always) { result == :met }
  claim if step.kind == :line and by_line.get(step.line) is some(condition) {
    (result == :met) == is_met(condition, step, ledger)
  }

  if step.kind != :line { return :no_breakpoint }
  match by_line.get(step.line) else return :no_breakpoint {
    :always => :met
    :invalid(_) => :unmet
    :test(expression) => {
      memory = Memory { ledger, moment: step.moment }
      is_true = evaluate(expression, memory, step.call).is_true() catch problem {
        return :unknown(problem.message)
      }

      if is_true { :met } else { :unmet }
    }
  }
}

// Each breakpoint's tally before any visit. Text that can't be read is complained of even then.
fn first_tallies(conditions: Map<Int, Condition>, watches: Map<Int, Watch>) -> Map<Int, Tally> {
  var tallies = Map<Int, Tally>()
  for line, condition in conditions {
    edit tally = tallies.get_or_insert(line, Tally {})
    if condition is :invalid(reason) { tally.complaints[:condition] = Complaint { reason } }
    if watches[line] is :invalid(reason) { tally.complaints[:watch] = Complaint { reason } }
  }

  tallies
}

fn Tally.add_visit(edit self, verdict: Verdict, sighting: Sighting, is_hit: Bool) {
  @visits += 1
  if is_hit { @hits += 1 }
  if verdict is :unknown(reason) { @add_skip(:condition, reason) }
  if sighting is :unknown(reason) { @add_skip(:watch, reason) }
  if sighting == :whole_list { @add_skip(:whole_list, whole_list_advice) }
}

fn Tally.add_skip(edit self, topic: Topic, reason: Str) {
  @complaints.get_or_insert(topic, Complaint { reason }).skipped += 1
}
