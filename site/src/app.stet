import widgets/dialog
import widgets/shortcuts
import widgets/toasts
import widgets/tooltips
import ./state/session
import ./state/workspace
import ./views/breakpoint_notice { BreakpointNotice }
import ./views/case_file { CaseFile }
import ./views/editor { Editor }
import ./views/layout { Debugger }
import ./views/timeline { Timeline }
import ./views/top_bar { TopBar }
import ./views/transport { Transport }

var listener = shortcuts.Listener()

fn press(key: KeyEvent) {
  if workspace.is_editing { return }
  control = @listener.press(key, transport.commands()) else return
  session.go(control.direction, control.stride)
}

view Page() {
  <div class="app" on.keydown={press(event)}>
    <TopBar/>
    <BreakpointNotice/>
    <main>
      <CaseFile/>
      if workspace.is_editing { <Editor key={workspace.case.id}/> } else { <Debugger/> }
    </main>
    if not workspace.is_editing { <footer><Timeline/><Transport/></footer> }
    <tooltips.Tooltips/>
    <toasts.ToastList/>
    <dialog.ConfirmDialog/>
  </div>
}
