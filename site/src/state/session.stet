// Where in the recording the person is.
import ../debugger/breakpoints
import ../debugger/travel { Direction, Stride, destination }
import ./workspace

pub var position = workspace.recording.last_position()

pub live step = workspace.recording.steps[@position]
pub live survey = breakpoints.survey(workspace.recording, [])

pub fn can_travel(direction: Direction, stride: Stride) -> Bool {
  end = if direction == :forward { workspace.recording.last_position() } else { 0 }
  @position != end and (stride != :out or @step.depth > 0)
}

pub fn go(direction: Direction, stride: Stride) {
  if not can_travel(direction, stride) { return }
  go_to(destination(workspace.recording.steps, @survey.hits, @position, direction, stride))
}

pub fn go_to(target: Int) { @position = target }
