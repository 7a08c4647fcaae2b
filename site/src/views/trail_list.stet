// The chain of values that has been followed so far.
import ../state/session
import ../state/workspace
import ./chips { ValueText }

pub view TrailList() {
  first = session.trail.hops.first() else return

  <section class="trail" aria-label="Your trail">
    <header>
      <h2>"Your trail"</h2>
      <button class="ghost small" on.click={session.clear_trail()}>"Clear"</button>
    </header>
    <ol>
      <li>
        <button class="plain" aria-label="Where you started" on.click={session.go_to(first.from)}>
          "Where you started" <small>"step {first.from.with_commas()}"</small>
        </button>
      </li>
      for hop in session.trail.hops { <Crumb id={hop.write}/> }
    </ol>
  </section>
}

view Crumb(id: Int) {
  write = workspace.recording.ledger.writes.get(id) else return
  step = workspace.recording.steps[write.step]

  <li>
    <button class="plain crumb" aria-current={session.followed == id} on.click={session.follow(id)}>
      <span class="value">"{write.label} = " <ValueText value={write.value}/></span>
      <small>"line {step.line}, in {workspace.recording.calls[step.call].title}"</small>
    </button>
  </li>
}
