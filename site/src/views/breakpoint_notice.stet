// Names the breakpoints that the last edit removed, or may have put on other code.
import ../debugger/document { DisturbedBreakpoint }
import ../state/workspace

pub view BreakpointNotice() {
  if workspace.notice.is_empty() { return }

  <section class="breakpoint-notice" role="alert" aria-label="Breakpoints after your edit">
    <ul>
      for disturbed in workspace.notice key disturbed.was.line { <Row disturbed={disturbed}/> }
    </ul>
    <button class="small" on.click={workspace.dismiss_notice()}>"Dismiss"</button>
  </section>
}

view Row(disturbed: DisturbedBreakpoint) {
  (condition, watch) = (disturbed.was.condition.trim(), disturbed.was.watch.trim())

  <li>
    "The breakpoint on line {disturbed.was.line}, " <code>{disturbed.text}</code>
    if disturbed.new_line is some(line) { ", is now on line {line}." } else { ", was removed." }
    if condition != "" { " Its condition was " <code>{condition}</code> "." }
    if watch != "" { " It watched " <code>{watch}</code> "." }
    if condition == "" and watch == "" { " Its boxes were blank." }
  </li>
}
