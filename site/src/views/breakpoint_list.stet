// The breakpoints, each with its condition and how often that's met.
import icons { Icon }
import ../debugger/breakpoints { Breakpoint, Complaint, Topic }
import ../state/session
import ../state/workspace

pub view BreakpointList() {
  <ul class="breakpoints" aria-label="Breakpoints" tabindex="-1">
    for breakpoint in workspace.breakpoints { <Row breakpoint={breakpoint}/> }
    if workspace.breakpoints.is_empty() {
      <li class="note">
        "Click a line's number to set a breakpoint. It works in both directions."
      </li>
    }
  </ul>
}

view Row(breakpoint: Breakpoint) {
  line = breakpoint.line
  tally = session.survey.tallies.get(line) else return

  <li>
    <span class="where">"Line {line} if"</span>
    <input
      aria-label="Condition for line {line}"
      placeholder="always, or try i == 2"
      autocomplete="off"
      autocapitalize="off"
      spellcheck="false"
      value={breakpoint.condition}
      on.input={workspace.set_condition(line, value)}
    />
    <span class="note tally">
      "{tally.hits.with_noun("hit", "hits")} in {tally.visits.with_noun("visit", "visits")}"
    </span>
    <button
      class="ghost icon small"
      aria-label="Remove the breakpoint on line {line}"
      on.click={workspace.toggle_breakpoint(line)}
    >
      <Icon name={icons.x}/>
    </button>
    for topic in Topic.all {
      complaint = tally.complaints.get(topic) else continue
      <p class="complaint"><b>"{topic.box}."</b> " " <span>{wording(complaint)}</span></p>
    }
  </li>
}

fn wording(complaint: Complaint) -> Text {
  if complaint.skipped == 0 { return complaint.reason }
  "Skipped {complaint.skipped.with_noun("visit", "visits")}: {complaint.reason}"
}
