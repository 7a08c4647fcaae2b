// The lists, which are drawn apart from the stack because several variables can share one.
import ../debugger/drawn_lists { lists_to_draw }
import ../debugger/inspection
import ../debugger/reach { KnownList }
import ../state/session
import ../state/workspace
import ./chips { Chip, HolderView, ValueText }

// How many lists, or slots of a list, are drawn before "Show more" is needed.
const batch = 40

pub view ListsPanel() {
  var limit = batch
  live shown = session.narration.shown_writes(workspace.recording)
  live drawn = lists_to_draw(workspace.recording, session.position, session.frames, @shown, @limit)

  <section class="panel" aria-label="Lists">
    <header><h2>"Lists"</h2></header>
    <div class="panel-body lists">
      for known in @drawn.lists { <ListView known={known}/> }
      if @drawn.lists.is_empty() { <p class="note">"No variable holds a list just now."</p> }
      if @drawn.has_more {
        <button class="small" on.click={@limit *= 4}>"Show more lists"</button>
      }
    </div>
  </section>
}

view ListView(known: KnownList) {
  var limit = batch

  memory = inspection.memory_at(workspace.recording, session.position)
  length = memory.origin(:length(known.list)) else return

  <div class="known-list">
    <header>
      <ValueText value={:list(known.list)}/>
      if known.names.is_empty() {
        <h3 class="note">"No variable reaches it"</h3>
      } else {
        <h3>{known.names.join(", ")}</h3>
      }
    </header>
    <ol>
      for slot in inspection.slots(workspace.recording, session.position, known.list, @limit) {
        <HolderView holder={slot} placing={:above}/>
      }
      if memory.size(known.list) > @limit {
        <li class="more"><button class="small" on.click={@limit *= 4}>"Show more"</button></li>
      }
      if inspection.pushed_slot(workspace.recording, session.position, known.list) is some(slot) {
        <HolderView holder={slot} placing={:above}/>
      }
      <li class="length"><Chip write={length} label="len" placing={:above}/></li>
    </ol>
  </div>
}
