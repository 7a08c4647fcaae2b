// The chains of values that have been followed so far.
import ../debugger/trail { Hop }
import ../state/session
import ../state/workspace
import ./chips { ValueText }

pub view TrailList() {
  if session.trail.hops.is_empty() { return }

  <section class="trail" aria-label="Your trail">
    <header>
      <h2>"Your trail"</h2>
      <button class="ghost small" on.click={session.clear_trail()}>"Clear"</button>
    </header>
    <div class="chains">
      for hops in session.trail.chains(workspace.recording.ledger.writes) key hops[0].write {
        <Chain hops={hops}/>
      }
    </div>
  </section>
}

view Chain(hops: [Hop]) {
  start = hops[0].from

  <ol>
    <li>
      <button class="plain" aria-label="Where you started" on.click={session.go_to(start)}>
        "Where you started" <span class="when">"step {start.with_commas()}"</span>
      </button>
    </li>
    for hop in hops { <Crumb id={hop.write}/> }
  </ol>
}

view Crumb(id: Int) {
  write = workspace.recording.ledger.writes.get(id) else return
  step = workspace.recording.steps[write.step]

  <li id="crumb-{id}">
    <button class="plain crumb" aria-current={session.followed == id} on.click={session.follow(id)}>
      <span class="value">"{write.label} = " <ValueText value={write.value}/></span>
      <small>"line {step.line}, in {workspace.recording.calls[step.call].title}"</small>
      <span class="when">"step {write.step.with_commas()}"</span>
    </button>
  </li>
}
