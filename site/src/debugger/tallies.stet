// How often each breakpoint was visited and hit, and what there is to complain of in its boxes.
import ../history/steps { Step }
import ./boxes { Boxes, Sighting }

// What a complaint is about. A whole list has its own, so that another reason can't hide its
// advice.
pub table Topic | box: Str {
  condition     | "Condition"
  watch         | "“And this changed” box"
  whole_list    | "“And this changed” box"
}

const whole_list_advice = "This is a whole list. Watch a slot or len(…) instead."

// `reason` is that of the first visit that was `skipped`, or else why a box's text can't be read.
pub data Complaint { reason: Text, skipped: Int = 0 }

pub fn Complaint.text(self) -> Text {
  if @skipped == 0 { return @reason }
  "Skipped {@skipped.with_noun("visit", "visits")}: {@reason}"
}

// How one breakpoint fared.
pub data Tally { visits: Int = 0, hits: Int = 0, complaints: Map<Topic, Complaint> = Map() }

// Returns each breakpoint's tally, by line. The last three parameters have an item for each step.
pub fn tally_visits(
  by_line: Map<Int, Boxes>,
  steps: [Step],
  conditions: [Sighting],
  watches: [Sighting],
  is_hit: [Bool],
) -> Map<Int, Tally> {
  var tallies = Map<Int, Tally>()
  for line, boxes in by_line { tallies[line] = Tally(boxes) }
  for position, step in steps {
    if conditions[position] == :no_visit { continue }
    tallies[step.line].add_visit(conditions[position], watches[position], is_hit[position])
  }

  tallies
}

// A breakpoint's tally before any visit. Text that can't be read is complained of even then.
fn Tally.new(boxes: Boxes) -> Tally {
  var tally = Tally {}
  if boxes.condition is :unreadable(reason) { tally.complaints[:condition] = Complaint { reason } }
  if boxes.watch is :unreadable(reason) { tally.complaints[:watch] = Complaint { reason } }
  tally
}

fn Tally.add_visit(edit self, condition: Sighting, watch: Sighting, is_hit: Bool) {
  @visits += 1
  if is_hit { @hits += 1 }
  if condition is :unknown(reason) { @add_skip(:condition, reason) }
  if watch is :unknown(reason) { @add_skip(:watch, reason) }
  if watch == :whole_list { @add_skip(:whole_list, whole_list_advice) }
}

fn Tally.add_skip(edit self, topic: Topic, reason: Str) {
  @complaints.get_or_insert(topic, Complaint { reason }).skipped += 1
}
