// The buttons and keys that move through time.
import icons { Icon }
import widgets/shortcuts
import ../debugger/travel { Direction, Stride }
import ../state/session
import ../state/workspace

pub table Control | direction: Direction | stride: Stride | label: Str  | keys: Str | tip: Str {
  run_back        | :backward            | :run           | "Run back"  | "shift+r" | "To the previous breakpoint hit, or the start"
  back_out        | :backward            | :out           | "Back out"  | "shift+u" | "To just before this call began"
  back_over       | :backward            | :over          | "Back over" | "shift+o" | "To the previous line, skipping its calls"
  back_into       | :backward            | :into          | "Back into" | "left"    | "One step back, even into a call"
  step_into       | :forward             | :into          | "Step into" | "right"   | "One step, even into a call"
  step_over       | :forward             | :over          | "Step over" | "o"       | "To the next line, skipping this one's calls"
  step_out        | :forward             | :out           | "Step out"  | "u"       | "To just after this call returns"
  run             | :forward             | :run           | "Run"       | "r"       | "To the next breakpoint hit, or the end"
}

pub fn commands() -> List<shortcuts.Command<Control>> {
  Control.all.map(control => shortcuts.Command {
    id: control,
    label: control.label,
    keys: control.keys,
  })
}

pub view Transport() {
  <div class="transport">
    <p id="position">
      "Step "
      <b>{session.position.with_commas()}</b>
      " of {workspace.recording.last_position().with_commas()}"
    </p>
    for direction in Direction.all {
      <div
        class="controls"
        class.backward={direction == :backward}
        role="group"
        aria-label="Go {direction.name}"
      >
        for control in Control.all {
          if control.direction == direction { <ControlButton control={control}/> }
        }
      </div>
    }
    <p id="hit" role="status">{hit_text(session.survey.hits.positions, session.position)}</p>
  </div>
}

fn hit_text(hits: [Int], position: Int) -> Text {
  if hits.is_empty() { return "" }
  index = hits.find(position) else return hits.size.with_noun("breakpoint hit", "breakpoint hits")
  "At hit {(index + 1).with_commas()} of {hits.size.with_commas()}"
}

view ControlButton(control: Control) {
  <button
    class.primary={control.stride == :run}
    data-tip={control.tip}
    data-tip-keys={control.keys}
    data-tip-side="top"
    disabled={not session.can_travel(control.direction, control.stride)}
    on.click={session.go(control.direction, control.stride)}
  >
    match control.stride {
      :into => <Icon name={icons.corner_right_down}/>
      :over => <Icon name={icons.redo_dot}/>
      :out => <Icon name={icons.corner_up_right}/>
      :run => <Icon name={icons.fast_forward}/>
    }
    {control.label}
  </button>
}
