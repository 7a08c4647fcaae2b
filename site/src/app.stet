import icons { Icon }
import widgets/shortcuts
import widgets/tooltips
import ./state/session
import ./state/workspace
import ./views/editor { Editor }
import ./views/layout { Debugger }
import ./views/timeline { Timeline }
import ./views/transport { Transport }

view Page() {
  var listener = shortcuts.Listener()

  <div
    class="app"
    on.keydown={
      if workspace.is_editing { return }
      if @listener.press(event, transport.commands()) is some(control) {
        session.go(control.direction, control.stride)
      }
    }
  >
    <header class="top">
      <h1><Icon name={icons.history}/>"Hindsight"</h1>
      <p class="note wide-only">"A debugger that rewinds"</p>
    </header>
    if workspace.is_editing {
      <main><Editor key={workspace.address}/></main>
    } else {
      <main><Debugger/></main>
      <footer><Timeline/><Transport/></footer>
    }
    <tooltips.Tooltips/>
  </div>
}
