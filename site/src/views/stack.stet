// The calls that are under way, with the running one on top.
import ../state/session
import ./chips { HolderView }

pub view StackPanel() {
  <section class="panel" aria-label="Call stack">
    <header><h2>"Call stack"</h2><small>"Click a value for its origin"</small></header>
    <ol class="panel-body frames" id="frames">
      for frame in session.frames {
        is_running = frame.call == session.step.call
        <li class="frame" class.running={is_running}>
          <header>
            <h3>{frame.title}</h3>
            if frame.line > 0 {
              <small>"{if is_running { "at" } else { "waiting at" }} line {frame.line}"</small>
            }
          </header>
          <ul>
            for variable in frame.variables { <HolderView holder={variable} placing={:beside}/> }
            if frame.variables.is_empty() { <li class="note">"No variables"</li> }
          </ul>
        </li>
      }
    </ol>
  </section>
}
