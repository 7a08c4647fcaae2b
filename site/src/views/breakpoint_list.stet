// The breakpoints, each with its condition and how often that's met.
import icons { Icon }
import ../debugger/breakpoints { Breakpoint, Tally }
import ../state/session
import ../state/workspace

pub view BreakpointList() {
  <ul class="breakpoints" aria-label="Breakpoints" tabindex="-1">
    for breakpoint in workspace.breakpoints { <Row breakpoint={breakpoint}/> }
    if workspace.breakpoints.is_empty() {
      <li class="note">
        "Click a line's number to set a breakpoint. It works in both directions."
      </li>
    }
  </ul>
}

view Row(breakpoint: Breakpoint) {
  line = breakpoint.line
  tally = session.survey.tallies.get(line) else return

  <li>
    <span class="where">"Line {line} if"</span>
    <input
      aria-label="Condition for line {line}"
      placeholder="always, or try i == 2"
      autocomplete="off"
      autocapitalize="off"
      spellcheck="false"
      value={breakpoint.condition}
      on.input={workspace.set_condition(line, value)}
    />
    <span class="note tally">
      "{tally.hits.with_noun("hit", "hits")} in {tally.visits.with_noun("visit", "visits")}"
    </span>
    <button
      class="ghost icon small"
      aria-label="Remove the breakpoint on line {line}"
      on.click={workspace.toggle_breakpoint(line)}
    >
      <Icon name={icons.x}/>
    </button>
    if complaint(tally) is some(text) { <p class="complaint">{text}</p> }
  </li>
}

fn complaint(tally: Tally) -> Text? {
  reason = try tally.complaint
  if tally.unknowns == 0 {
    reason
  } else {
    "Skipped {tally.unknowns.with_noun("visit", "visits")}: {reason}"
  }
}
