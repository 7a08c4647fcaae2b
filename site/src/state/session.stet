// Where in the recording the person is.
import ../debugger/breakpoints
import ../debugger/explanation { explain }
import ../debugger/inspection
import ../debugger/trail { Hop, Trail }
import ../debugger/travel { Direction, Stride, destination }
import ./workspace

pub var position = workspace.recording.last_position()

// The write that they clicked to get here.
pub var followed: Int? = none
pub var trail = Trail()

pub live step = workspace.recording.steps[@position]
pub live frames = inspection.stack(workspace.recording, @position)
pub live explanation = explain(workspace.recording, @position, @followed)
pub live survey = breakpoints.survey(workspace.recording, workspace.breakpoints)

pub fn can_travel(direction: Direction, stride: Stride) -> Bool {
  end = if direction == :forward { workspace.recording.last_position() } else { 0 }
  @position != end and (stride != :out or @step.depth > 0)
}

pub fn go(direction: Direction, stride: Stride) {
  if not can_travel(direction, stride) { return }
  go_to(destination(workspace.recording.steps, @survey.hits, @position, direction, stride))
}

pub fn go_to(target: Int) { (@position, @followed) = (target, none) }

// Travels to just before a write is made, when the values that feed it are still there to see.
pub fn follow(write: Int) {
  @trail.add(Hop { write, from: @position }, @followed)
  (@position, @followed) = (workspace.recording.ledger.writes[write].step, write)
}

pub fn clear_trail() { @trail = Trail() }
