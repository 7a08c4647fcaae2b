// Where in the recording the person is.
import ../debugger/breakpoints
import ../debugger/explanation { explain }
import ../debugger/inspection
import ../debugger/leads { Lead }
import ../debugger/narration { narrate }
import ../debugger/reasons { reason_for }
import ../debugger/trail { Hop, Trail }
import ../debugger/travel { Direction, Stride, destination }
import ./workspace

// A place in the run of `source`. `followed` is what was clicked to get there.
data Place { source: Text, position: Int, followed: Lead? = none, trail: Trail = Trail() }

var chosen: Place? = none

// Following the same thing again changes nothing else, but should still bring it into sight.
pub var follow_count = 0

// A place means nothing in another run. So however the program changes, even from another tab, the
// person starts at its finish, which is where a wrong answer shows.
live place = if @chosen is some(last) and last.source == workspace.source {
  last
} else {
  Place { source: workspace.source, position: workspace.recording.last_position() }
}

task forget_place {
  restart on workspace.source

  if @chosen?.source != workspace.source { @chosen = none }
}

pub live position = @place.position
pub live followed = @place.followed
pub live trail = @place.trail

pub live step = workspace.recording.steps[@position]
pub live frames = inspection.stack(workspace.recording, @position)
pub live explanation = explain(workspace.recording, @position, @followed)
pub live reason = reason_for(workspace.recording, workspace.chart, @position)
pub live narration = narrate(workspace.recording, @position, @followed, @reason)
pub live survey = breakpoints.survey(workspace.recording, workspace.breakpoints)

pub fn can_travel(direction: Direction, stride: Stride) -> Bool {
  end = if direction == :forward { workspace.recording.last_position() } else { 0 }
  @position != end and (stride != :out or @step.depth > 0)
}

pub fn go(direction: Direction, stride: Stride) {
  if not can_travel(direction, stride) { return }
  go_to(destination(workspace.recording.steps, @survey.hits, @position, direction, stride))
}

pub fn go_to(target: Int) {
  @chosen = Place { ..@place, position: target, followed: none }
}

// Travels to just before the lead is made, when the values that feed it are still there to see.
pub fn follow(lead: Lead) {
  var next = Place { ..@place, position: lead.position(workspace.recording), followed: lead }

  next.trail.add(Hop { lead, from: @position }, @followed)
  @chosen = next
  @follow_count += 1
}

pub fn clear_trail() { @chosen = Place { ..@place, trail: Trail() } }
