// What the program has printed so far.
import ../debugger/output
import ../history/recording { OutputLine }
import ../state/session
import ../state/workspace
import ./chips { Chip }

pub view OutputPanel() {
  live printed = workspace.recording.output.partition_point(line => line.step < session.position)
  live to_come = workspace.recording.output.size - @printed
  live is_inviting = workspace.case.expected is not none
    and not workspace.is_solved
    and session.trail.hops.is_empty()

  <section class="panel" aria-label="Output">
    <header>
      <h2>"Output"</h2>
      if @to_come > 0 {
        <small>"{@to_come.with_noun("line", "lines")} still to come"</small>
      }
    </header>
    <div class="panel-body" class.inviting={@is_inviting} follow={@printed}>
      for index, line in workspace.recording.output[..@printed] key index row_height 28 {
        <PrintedLine line={line}/>
      }
      if @printed == 0 { <p class="note">"Nothing has been printed."</p> }
    </div>
  </section>
}

view PrintedLine(line: OutputLine) {
  <p class="printed">
    for index, piece in output.pieces(workspace.recording, line) key index {
      match piece {
        :words(words) => "{words}"
        :value(write, text) => <Chip write={write} label="Printed" placing={:hidden} text={text}/>
      }
    }
  </p>
}
