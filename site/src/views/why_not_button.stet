// Asks why a dimmed line never ran. It follows the test that turned away, or says why there's none.
import widgets/floating
import ../debugger/why_not { Excuse, why_not }
import ../state/session
import ../state/workspace

pub view WhyNotButton(line: Int) {
  var excuse: Excuse? = none

  fn ask() {
    match why_not(workspace.program, workspace.recording, workspace.chart, line) {
      :turned_away(test) => {
        session.follow(:write(test))

        // The answer may be far from here, for the keyboard and on a phone.
        Window.focus("step")
      }
      :excused(found) => @excuse = found
    }
  }

  task close_on_press_outside {
    run while @excuse is not none

    await Window.wait_for_press_outside("#why-not-{line}, #excuse-{line}")
    @excuse = none
  }

  <button
    id="why-not-{line}"
    class="plain question"
    aria-label="Why not? Line {line}"
    on.click={ask()}
    on.blur={@excuse = none}
    on.keydown.escape={@excuse = none}
  >
    <span class="words">"Why not"</span>"?"
  </button>
  <span role="status">
    if @excuse is some(excuse) {
      <floating.Panel
        id="excuse-{line}"
        anchor={:element("#why-not-{line}")}
        placement={floating.Placement { side: :right }}
      >
        <p class="excuse">{sentence(excuse)}</p>
      </floating.Panel>
    }
  </span>
}

fn sentence(excuse: Excuse) -> Text {
  match excuse {
    :unreachable =>
      "Nothing can reach this line, since a return, break or continue always comes first."
    :never_called(function) => "Its function, {function}, was never called."
    :stopped_first => "The program stopped first."
  }
}
