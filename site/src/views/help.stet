import widgets/dialog
import widgets/shortcuts
import ./transport

pub view Help(on.close) {
  <dialog.Dialog class="help" aria-label="How it works" on.close={on.close()}>
    <h2>"How it works"</h2>
    <div class="parts">
      <div class="stack">
        <p>
          <b>"The whole run is recorded,"</b>
          " so you can go through it either way. The "
          <mark class="now">"amber"</mark>
          " line is about to run, and an arrow shows what it will change."
        </p>
        <p>
          <b>"Click any value"</b>
          " to travel to just before it was made. It shows in "
          <mark class="followed">"pink"</mark>
          ", and the values that fed it in "
          <mark class="fed">"teal"</mark>
          ". Click one of those to go further back."
        </p>
        <p>
          <b>"Why did this run?"</b>
          " “Ran because” gives the test that decided a line, or the call that it's in. Click it to go there. “Why?” takes a line of output to the step that printed it."
        </p>
        <p>
          <b>"Why not?"</b>
          " A dimmed line never ran. Click the question beside it to go to the last test that turned away from it, or to be told why there's none."
        </p>
        <p>
          <b>"Click a line's number"</b>
          " for a breakpoint, and give it a condition if you like. Every button below the timeline stops at each hit, in both directions."
        </p>
        <p>
          <b>"“And this changed”"</b>
          " is a breakpoint's second box. Give it a value to watch, such as "
          <code>"best"</code>
          ", "
          <code>"xs[0]"</code>
          " or "
          <code>"sum > 100"</code>
          ". It then stops only if the condition holds and the value differs from the last one that it saw on that line, in any call. The first value isn't a change. For a list, watch a slot or its "
          <code>"len"</code>
          "."
        </p>
        <p><b>"Drag along the timeline,"</b> " where each bar is a call, to go anywhere."</p>
      </div>
      <shortcuts.Sheet commands={transport.commands()}/>
    </div>
    <footer><button class="primary" on.click={on.close()}>"Got it"</button></footer>
  </dialog.Dialog>
}
