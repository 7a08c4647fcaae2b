// Why the current step's line ran, ready to be followed.
import ../debugger/leads { Lead }
import ../state/session
import ../state/workspace

pub view RanBecause() {
  if session.step.line == 0 { return }

  <section class="reason" aria-label="Ran because">
    <h2>"Ran because"</h2>
    match session.reason {
      some(lead) => <Reason lead={lead}/>
      none => <p class="note">"No test decides this line."</p>
    }
  </section>
}

view Reason(lead: Lead) {
  line = workspace.recording.steps[lead.position(workspace.recording)].line

  <button class="plain" on.click={session.follow(lead)}>
    <span class="outcome">
      "Line {line} "
      match lead {
        :write(test) => {
          "was " <b>{workspace.recording.ledger.writes[test].value.text()}</b>
        }
        :call(call) => { "called " <b>{workspace.recording.calls[call].title}</b> }
        :output(_) => {}
      }
    </span>
    " "
    <code>{workspace.source.lines()[line - 1].trim()}</code>
  </button>
}
