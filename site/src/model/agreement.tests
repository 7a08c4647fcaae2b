// Compares the recordings of random programs with the plain model's runs.
import ../cases/cases
import ../debugger/drawn_lists { lists_to_draw }
import ../debugger/explanation { explain }
import ../debugger/inspection { Holder, memory_at, slots, stack }
import ../debugger/narration { narrate }
import ../debugger/reach { KnownList, lists_in_reach }
import ../helpers/runs { recorded }
import ../history/recording { Recording }
import ../running/statements { recorded_within }
import ./plain { Made, Pause, PlainFrame, PlainList, Stamp, plain_run }
import ./programs { random_program }

fn stamp_of(recording: Recording, id: Int) -> Stamp {
  write = recording.ledger.writes[id]
  Stamp { step: write.step, cell: write.cell, value: write.value }
}

// What someone is shown who follows a write.
fn followed(recording: Recording, id: Int) -> Made {
  stamp = stamp_of(recording, id)
  explanation = explain(recording, stamp.step, :write(id))
  Made {
    stamp,
    inputs: explanation.inputs.map(reading => stamp_of(recording, reading.write)),
    pickers: explanation.pickers.map(reading => stamp_of(recording, reading.write)),
  }
}

fn compare_writes(source: Str) {
  (recording, model) = (recorded(source), plain_run(source))
  for id, made in model.made { expect followed(recording, id) == made }
  expect recording.ledger.writes.size == model.made.size
  expect (recording.problem is not none) == model.has_crashed
}

test "each write has the model's step, cell, value and inputs" (seed: Int) {
  compare_writes(random_program(seed))
}

fn held(recording: Recording, holders: [Holder]) -> Map<Text, Stamp> {
  var stamps = Map<Text, Stamp>()
  for holder in holders {
    if holder.origin is some(id) { stamps[holder.name] = stamp_of(recording, id) }
  }

  stamps
}

fn shown_frames(recording: Recording, position: Int) -> List<PlainFrame> {
  stack(recording, position).map(frame => PlainFrame {
    call: frame.call,
    line: frame.line,
    variables: held(recording, frame.variables),
  })
}

fn shown_lists(recording: Recording, position: Int) -> Map<Int, PlainList> {
  contents(recording, position, lists_in_reach(recording, position, stack(recording, position)))
}

fn contents(recording: Recording, position: Int, drawn: [KnownList]) -> Map<Int, PlainList> {
  var lists = Map<Int, PlainList>()
  for known in drawn {
    length = memory_at(recording, position).origin(:length(known.list)) else panic("no length")
    lists[known.list] = PlainList {
      slots: held(recording, slots(recording, position, known.list, Int.max_value())).values(),
      length: stamp_of(recording, length),
    }
  }

  lists
}

fn compare_steps(source: Str) {
  (recording, model) = (recorded(source), plain_run(source))
  expect recording.steps.map(step => step.kind) == model.pauses.map(pause => pause.kind)
  for position, pause in model.pauses {
    expect shown_frames(recording, position) == pause.frames.reversed()
    expect recording.steps[position].depth == pause.frames.size - 1
    expect recording.output.count(line => line.step < position) == pause.lines_printed
    expect shown_lists(recording, position) == pause.lists_from(pause.variable_values())
  }
}

test "each step shows the model's frames and lists, with the same origins" (seed: Int) {
  compare_steps(random_program(seed))
}

test "a step's lists are drawn once each, as the model has them, named if in reach" (
  seed: Int,
  drawn_limit: u8,
) {
  source = random_program(seed)
  (recording, limit) = (recorded(source), Int(drawn_limit) % 16)
  for position, pause in plain_run(source).pauses {
    shown = narrate(recording, position, none, none).shown_writes(recording)
    values = shown.map(write => recording.ledger.writes[write].value)
    in_reach = pause.lists_from(pause.variable_values())
    expected = pause.lists_from(values + pause.variable_values())

    drawn = lists_to_draw(recording, position, stack(recording, position), shown, limit)
    found = contents(recording, position, drawn.lists)
    expect found.size == drawn.lists.size and found.all((list, held) => expected.get(list) == held)
    expect drawn.lists.all(known => known.names.is_empty() != in_reach.has(known.list))
    expect found.size >= min(limit, expected.size)
      and drawn.has_more == (found.size < expected.size)
  }
}

test "a run that's cut off at any write still shows its last steps" (seed: Int, effort: u16) {
  source = random_program(seed)
  (whole, part) = (recorded(source), recorded_within(source, effort % 2000))
  before = part.last_position() - 1
  expect shown_frames(part, before) == shown_frames(whole, before)
  expect shown_lists(part, before) == shown_lists(whole, before)
  for _, list in shown_lists(part, part.last_position()) {
    expect list.length.value == :number(list.slots.size)
  }
}

test "the cases agree with the model" {
  source = cases.all[each(0..cases.all.size)].source
  compare_writes(source)
  compare_steps(source)
}
