// Compares breakpoints with a plain debugger, which goes through the plain model's run and
// remembers one value for each.
import random
import ../debugger/breakpoints { Breakpoint, survey }
import ../helpers/runs { recorded, with_newlines }
import ../language/line_reader { read_expression }
import ../language/values { Value }
import ./plain { Pause, PlainRun, plain_run }
import ./programs { random_program }

const conditions: List<Text> = ["", "", "", "t", "n < m", "xs[n] > 1", "n", "n <"]

const watches: List<Text> = [
  "", "n", "m / 2", "t", "depth", "xs[0]", "xs[n]", "len(ys)", "g[1][0]", "n > 1 or xs[m] > 1",
  "6 / n", "fuel[0] / 4", "only_in_main", "xs", "g[n]", "n +",
]

data Outcome { stops: List<Int> = [], visits: Int = 0, unknowns: Int = 0, lists: Int = 0 }

fn worked_out(text: Str, pause: Pause) -> Value? {
  pause.value_of(read_expression(text)) catch _ { none }
}

fn plain_outcome(run: PlainRun, breakpoint: Breakpoint) -> Outcome {
  var outcome = Outcome {}
  var last: Value? = none
  for position, pause in run.pauses {
    if pause.kind != :line or pause.frames.last()?.line != breakpoint.line { continue }
    outcome.visits += 1
    var stops =
      breakpoint.condition == "" or worked_out(breakpoint.condition, pause) == Value.truth(true)
    if breakpoint.watch != "" {
      match worked_out(breakpoint.watch, pause) {
        none => {
          if breakpoint.watch != "n +" { outcome.unknowns += 1 }
          stops = false
        }
        some(:list(_)) => {
          outcome.lists += 1
          stops = false
        }
        some(value) => {
          if last is none or last == value { stops = false }
          last = value
        }
      }
    }

    if stops { outcome.stops.push(position) }
  }

  outcome
}

test "a breakpoint on every line stops and counts as the plain debugger's would" (seed: Int) {
  source = random_program(seed)
  var rng = random.new(seed), breakpoints = List<Breakpoint>()
  for line in 1..=with_newlines(source).lines().size {
    condition = conditions[rng.below(conditions.size)]
    breakpoints.push(Breakpoint { line, condition, watch: watches[rng.below(watches.size)] })
  }

  (recording, run) = (recorded(source), plain_run(source))
  found = survey(recording, breakpoints)
  for breakpoint in breakpoints {
    tally = found.tallies[breakpoint.line]
    stops = found.hits.positions.filter(hit => recording.steps[hit].line == breakpoint.line)
    expect tally.hits == stops.size
    expect plain_outcome(run, breakpoint) == Outcome {
      stops,
      visits: tally.visits,
      unknowns: tally.complaints.get(:watch)?.skipped else 0,
      lists: tally.complaints.get(:whole_list)?.skipped else 0,
    }
  }
}
