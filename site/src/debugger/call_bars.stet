// Lays out a run's calls as bars along its timeline, each under the call that made it.
import ../history/recording { Recording }

// A long or deep run has more calls than can be seen, so it's drawn no finer than this.
const columns = 300
const max_rows = 24

// It covers the positions from `first` to `last`. Tiny calls share one bar, which has no title.
pub data Bar { row: Int, first: Int, last: Int, title: Text, function: Text? }

pub fn call_bars(recording: Recording) -> List<Bar> {
  exact = exact_bars(recording)
  depths_per_row = (exact.map(bar => bar.row).max() else 0) / max_rows + 1
  least_width = recording.steps.size / columns
  var rows = List.filled(max_rows, List<Bar>())
  for bar in exact {
    if bar.row % depths_per_row != 0 { continue }
    row = bar.row / depths_per_row
    add_bar(edit rows[row], Bar { ..bar, row }, least_width)
  }

  rows.flat_map(row => row)
}

// One bar for each call, in the row of its depth.
fn exact_bars(recording: Recording) -> List<Bar> {
  var bars = recording.calls.map(call => {
    first = call.calling_step.map(position => position + 1) else 0
    Bar {
      row: call.depth,
      first,
      last: recording.last_position(),
      title: call.title,
      function: call.function,
    }
  })

  for position, step in recording.steps {
    if step.kind == :resume { bars[recording.steps[position - 1].call].last = position - 1 }
  }

  bars
}

fn add_bar(edit row: List<Bar>, take bar: Bar, least_width: Int) {
  if bar.last - bar.first >= least_width { return row.push(bar) }
  if edit row.last() is some(previous)
      and previous.title.is_empty()
      and bar.first - previous.last <= least_width {
    previous.last = bar.last
  } else {
    row.push(Bar { ..bar, title: "" })
  }
}
