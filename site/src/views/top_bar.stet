import browser
import icons { Icon }
import widgets/toasts
import ../cases/addresses { shared_address }
import ../state/workspace
import ./case_file { CaseMenu }
import ./help { Help }

pub view TopBar() {
  var shows_help = false

  <header>
    <h1><Icon name={icons.history}/>"Hindsight"</h1>
    <p class="note"><span class="wide-only">"A debugger that rewinds"</span></p>
    <CaseMenu/>
    <button class="ghost" aria-label="Share" disabled={workspace.is_editing} on.click={share()}>
      <Icon name={icons.link}/><span class="wide-only">"Share"</span>
    </button>
    <button class="ghost" aria-label="Help" on.click={@shows_help = true}>
      <Icon name={icons.info}/><span class="wide-only">"Help"</span>
    </button>
  </header>
  if @shows_help { <Help on.close={@shows_help = false}/> }
}

action share() {
  skip if running

  link = "{window.location.href.cut('#').0}#{shared_address(workspace.source)}"
  if await Clipboard.write(link) {
    toasts.show("Copied a link to this program.", kind: :success)
  } else {
    toasts.show("This browser wouldn't copy the link.", kind: :error)
  }
}
