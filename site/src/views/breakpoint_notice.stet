// Names the breakpoints that the last edit removed, or may have put on other code.
import ../debugger/document { Upset }
import ../state/workspace

pub view BreakpointNotice() {
  if workspace.notice.is_empty() { return }

  <section class="breakpoint-notice" role="alert" aria-label="Breakpoints after your edit">
    <ul>
      for upset in workspace.notice key upset.was.line { <Row upset={upset}/> }
    </ul>
    <button class="small" on.click={workspace.dismiss_notice()}>"Dismiss"</button>
  </section>
}

view Row(upset: Upset) {
  (condition, watch) = (upset.was.condition.trim(), upset.was.watch.trim())

  <li>
    "The breakpoint on line {upset.was.line}, " <code>{upset.text}</code>
    if upset.new_line is some(line) { ", is now on line {line}." } else { ", was removed." }
    if condition != "" { " Its condition was " <code>{condition}</code> "." }
    if watch != "" { " It watched " <code>{watch}</code> "." }
    if condition == "" and watch == "" { " Its boxes were blank." }
  </li>
}
