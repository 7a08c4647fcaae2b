// The whole run from left to right: its calls, its breakpoint hits, and the trail's jumps.
import ../debugger/call_bars { Bar, call_bars }
import ../state/session
import ../state/workspace

live bars = call_bars(workspace.recording)
live row_count = max((@bars.map(bar => bar.row).max() else 0) + 1, 2)

// How far along the timeline a position is, as a percentage.
fn across(position: F64) -> F64 {
  (position * 100.0 / F64(workspace.recording.last_position())).clamp(0.0, 100.0)
}

fn x_of(position: Int) -> Text { across(F64(position)).to_fixed(1) }

// Hits that fall on the same spot are drawn once.
live hit_marks = Set.of(session.survey.hits.positions.map(position => x_of(position)))

pub view Timeline() {
  <div class="timeline">
    <svg class="marks" viewBox="0 0 100 10" preserveAspectRatio="none" aria-hidden="true">
      for x in @hit_marks { <path class="hit" d="M{x} 8.2v0.01"/> }
      for hop in session.trail.hops {
        (from, to) = (x_of(hop.from), x_of(hop.lead.position(workspace.recording)))
        <path
          class="hop"
          class.latest={session.followed == hop.lead}
          d="M{from} 10C{from} -2 {to} -2 {to} 10"
        />
      }
    </svg>
    <div class="bars" aria-hidden="true">
      for index, bar in @bars key index { <CallBar bar={bar}/> }
    </div>
    <div class="future" style.left="{across(F64(session.position))}%"></div>
    <input
      type="range"
      aria-label="Timeline"
      min="0"
      max={workspace.recording.last_position()}
      value={session.position}
      on.input={session.go_to(value)}
    />
  </div>
}

view CallBar(bar: Bar) {
  (left, right) = (across(F64(bar.first) - 0.5), across(F64(bar.last) + 0.5))
  number = workspace.program.functions.keys().find_where(name => name == bar.function)

  <div
    class="bar shade-{number.map(index => index % 4 + 1) else 0}"
    style.left="{left}%"
    style.width="{right - left}%"
    style.top="{F64(bar.row * 100) / F64(@row_count)}%"
    style.height="{100.0 / F64(@row_count)}%"
  >
    <span>{bar.title}</span>
  </div>
}
