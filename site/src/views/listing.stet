// The program's text, with the line that's about to run and the lines that feed it.
import ../debugger/explanation { distinct }
import ../debugger/inspection { frame_for_line }
import ../language/tokens { tokenize }
import ../state/session
import ../state/workspace
import ./chips { Chip }
import ./why_not_button { WhyNotButton }

const max_margin_chips = 3

pub view Listing() {
  <ol class="listing">
    for index, text in workspace.source.lines() key index { <Line line={index + 1} text={text}/> }
  </ol>
}

view Line(line: Int, text: Str) {
  live tokens = tokenize(text)
  live inputs_made_here = distinct(
    session.explanation.inputs.filter(reading => workspace.recording.line_of(reading.write) == line)
  )

  <li
    aria-current={if session.step.line == line { some("step") } else { none }}
    class.waiting={session.frames[1..].any(frame => frame.line == line)}
    class.stopped={session.step.kind == :finish}
    class.dimmed={workspace.dimmed.has(line)}
  >
    <Gutter line={line}/>
    <code>
      for index, token in @tokens key index {
        if token.kind == :name and @tokens.get(index + 1)?.text != "(" {
          <Name name={token.text} line={line}/>
        } else {
          <span class="token-{token.kind.name}">{token.text}</span>
        }
      }
    </code>
    if workspace.dimmed.has(line) { <WhyNotButton key={workspace.source} line={line}/> }
    for index, reading in @inputs_made_here key reading.write {
      if index < max_margin_chips {
        <Chip write={reading.write} label={reading.label} placing={:beside}/>
      }
    }
  </li>
}

// A variable's name, which can be clicked while it has a value.
view Name(name: Str, line: Int) {
  live origin = frame_for_line(workspace.program, session.frames, line)?.origin_of(name)

  if @origin is some(write) {
    <button
      class="plain variable"
      tabindex="-1"
      data-tip="{name} is {workspace.recording.ledger.writes[write].value.text()}. Click to see why."
      on.click={session.follow(:write(write))}
    >
      {name}
    </button>
  } else {
    <span>{name}</span>
  }
}

view Gutter(line: Int) {
  live breakpoint = workspace.breakpoints.first_where(other => other.line == line)

  if workspace.program.runnable_lines.has(line) {
    <button
      id="gutter-{line}"
      class="plain gutter"
      class.conditional={@breakpoint is some(set) and not (set.condition + set.watch).is_blank()}
      aria-label="Breakpoint on line {line}"
      aria-pressed={@breakpoint is not none}
      on.click={workspace.toggle_breakpoint(line)}
    >
      "{line}"
    </button>
  } else {
    <span class="gutter" id="gutter-{line}">"{line}"</span>
  }
}
