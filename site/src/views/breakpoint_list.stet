// The breakpoints, each with its condition, the value that it watches and how often it's hit.
import icons { Icon }
import ../debugger/breakpoints { Breakpoint }
import ../debugger/tallies { Topic }
import ../state/session
import ../state/workspace

pub view BreakpointList() {
  <ul class="breakpoints" aria-label="Breakpoints" tabindex="-1">
    for breakpoint in workspace.breakpoints { <Row breakpoint={breakpoint}/> }
    if workspace.breakpoints.is_empty() {
      <li class="note">
        "Click a line's number to set a breakpoint. It works in both directions."
      </li>
    }
  </ul>
}

view Row(breakpoint: Breakpoint) {
  line = breakpoint.line
  tally = session.survey.tallies.get(line) else return

  // What's typed may bring a complaint, which mustn't be left scrolled out of sight.
  <li
    id="breakpoint-{line}"
    class="breakpoint"
    on.input={Window.scroll_into_view("breakpoint-{line}")}
  >
    <span class="where">"Line {line}"</span>
    <div class="boxes">
      <label>
        "if"
        <Field
          name="Condition for line {line}"
          hint="always, or try i == 2"
          text={breakpoint.condition}
          on.write={workspace.set_box(line, :condition, value)}
        />
      </label>
      <label>
        "and this changed"
        <Field
          name="And this changed, for line {line}"
          hint="optional"
          text={breakpoint.watch}
          on.write={workspace.set_box(line, :watch, value)}
        />
      </label>
    </div>
    <span class="note tally">
      "{tally.hits.with_noun("hit", "hits")} in {tally.visits.with_noun("visit", "visits")}"
    </span>
    <button
      class="ghost icon small"
      aria-label="Remove the breakpoint on line {line}"
      on.click={workspace.toggle_breakpoint(line)}
    >
      <Icon name={icons.x}/>
    </button>
    for topic in Topic.all {
      complaint = tally.complaints.get(topic) else continue
      <p class="complaint"><b>"{topic.box}."</b> " " <span>{complaint.text()}</span></p>
    }
  </li>
}

view Field(name: Str, hint: Str, text: Str, on.write: Text) {
  <input
    aria-label={name}
    placeholder={hint}
    autocomplete="off"
    autocapitalize="off"
    spellcheck="false"
    value={text}
    on.input={on.write(value)}
  />
}
