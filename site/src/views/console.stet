// What the program has printed so far.
import ../debugger/output
import ../history/recording { OutputLine }
import ../state/session
import ../state/workspace
import ./chips { Chip }

pub view OutputPanel() {
  live printed = workspace.recording.output.partition_point(line => line.step < session.position)
  live to_come = workspace.recording.output.size - @printed
  live is_inviting = workspace.case.expected is not none
    and not workspace.is_solved
    and session.trail.hops.is_empty()

  <section class="panel" aria-label="Output">
    <header>
      <h2>"Output"</h2>
      if @to_come > 0 {
        <small>"{@to_come.with_noun("line", "lines")} still to come"</small>
      }
    </header>
    <div class="panel-body" class.inviting={@is_inviting} follow={@printed}>
      for index, line in workspace.recording.output[..@printed] key index row_height 28 {
        <PrintedLine index={index} line={line}/>
      }
      if @printed == 0 { <p class="note">"Nothing has been printed."</p> }
    </div>
  </section>
}

view PrintedLine(index: Int, line: OutputLine) {
  <div class="output-line">
    <p class="printed">
      for place, piece in output.pieces(workspace.recording, line) key place {
        match piece {
          // The keyboard has the button below for this.
          :words(words) => <span role="presentation" on.click={session.follow(:output(index))}>
            {words}
          </span>
          :value(write, text) => <Chip write={write} label="Printed" placing={:hidden} text={text}/>
        }
      }
    </p>
    <button
      class="plain question"
      aria-label="Why? Output line {index + 1}"
      data-tip="Printed by line {workspace.recording.steps[line.step].line}"
      on.click={session.follow(:output(index))}
    >
      "Why?"
    </button>
  </div>
}
