// The chains that have been followed so far.
import ../debugger/leads { Lead }
import ../debugger/output { line_text }
import ../debugger/trail { Hop }
import ../state/session
import ../state/workspace
import ./chips { ValueText }

pub view TrailList() {
  if session.trail.hops.is_empty() { return }

  <section class="trail" aria-label="Your trail">
    <header>
      <h2>"Your trail"</h2>
      <button class="ghost small" on.click={session.clear_trail()}>"Clear"</button>
    </header>
    <div class="chains">
      for hops in session.trail.chains(workspace.recording, workspace.chart) key hops[0].lead {
        <Chain hops={hops}/>
      }
    </div>
  </section>
}

view Chain(hops: [Hop]) {
  start = hops[0].from

  <ol>
    <li>
      <button class="plain" aria-label="Where you started" on.click={session.go_to(start)}>
        "Where you started" <span class="when">"step {start.with_commas()}"</span>
      </button>
    </li>
    for hop in hops { <Crumb lead={hop.lead}/> }
  </ol>
}

view Crumb(lead: Lead) {
  position = lead.position(workspace.recording)
  step = workspace.recording.steps[position]
  is_current = session.followed == lead

  <li id={if is_current { some("current-crumb") } else { none }}>
    <button class="plain crumb" aria-current={is_current} on.click={session.follow(lead)}>
      <span class="value"><Summary lead={lead}/></span>
      <span class="place">
        <small>"line {step.line}, in {workspace.recording.calls[step.call].title}"</small>
        <span class="when">"step {position.with_commas()}"</span>
      </span>
    </button>
  </li>
}

view Summary(lead: Lead) {
  match lead {
    :write(id) => {
      write = workspace.recording.ledger.writes[id]
      if write.cell == :decision {
        "Test " <span class="clipped">{write.working.text()}</span> " is "
      } else {
        "{write.label} = "
      }

      <ValueText value={write.value}/>
    }
    :call(call) => {
      "Call " <b class="clipped">{workspace.recording.calls[call].title}</b>
    }
    :output(index) => {
      "Output "
      <b class="clipped">"“{line_text(workspace.recording, workspace.recording.output[index])}”"</b>
    }
  }
}
