// Every value on the page is drawn by one of these.
import ../debugger/inspection { Holder }
import ../language/values { Value }
import ../state/session
import ../state/workspace

// Where a chip's label goes.
pub type Placing = beside | above | hidden

// A value that can be clicked to travel to the write that made it. If there's a `text`, that's
// drawn in place of the write's value.
pub view Chip(write: Int, label: Str, placing: Placing, text: Text? = none) {
  made = workspace.recording.ledger.writes.get(write) else return

  <button
    class="chip plain label-{placing.name}"
    class.followed={session.followed == :write(write)}
    class.input-value={session.explanation.inputs.any(reading => reading.write == write)}
    class.picker={session.explanation.pickers.any(reading => reading.write == write)}
    aria-label="{label}: {text else made.value.text()}"
    data-tip="Made on line {workspace.recording.line_of(write)}"
    on.click={session.follow(:write(write))}
  >
    if placing != :hidden { <span class="name">{label}</span> }
    if text is some(shown) { <b>{shown}</b> } else { <ValueText value={made.value}/> }
  </button>
}

// A variable or a slot, and what the current step is about to put in it.
pub view HolderView(holder: Holder, placing: Placing) {
  <li class="holder label-{placing.name}">
    match holder.origin {
      some(write) => <Chip write={write} label={holder.name} placing={placing}/>
      none => <span class="chip unset label-{placing.name}">
        <span class="name">{holder.name}</span>
      </span>
    }
    if holder.upcoming is some(write)
        and workspace.recording.ledger.writes.get(write) is some(next) {
      <span class="upcoming" class.followed={session.followed == :write(write)}>
        "→ " <ValueText value={next.value}/>
      </span>
    }
  </li>
}

// A list has the same color wherever it appears.
pub view ValueText(value: Value) {
  match value {
    :list(list) => <b class="badge hue-{list % 6 + 1}">{value.text()}</b>
    else => <b>{value.text()}</b>
  }
}
