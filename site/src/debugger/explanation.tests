import ../cases/cases
import ../running/statements { recorded }

fn described(recording: Recording, readings: [Reading]) -> Text {
  readings.map(reading => "{reading.label}@{recording.line_of(reading.write)}").join(" ")
}

test "an input is the write that was read, even if a call has since replaced it" {
  recording = recorded("def f(xs); xs[0] = 9; return 1; end; a = [5]; i = 0; x = a[i] + f(a)")
  explanation = explain(recording, recording.last_position() - 1, none)
  expect described(recording, explanation.inputs) == "a[0]@5 f(a)@3"
  expect described(recording, explanation.pickers) == "a@5 i@6"
}

test "a followed slot of a new list is fed by its own item alone" {
  recording = recorded("a = 1; b = 2; xs = [a, b]")
  slot = memory_at(recording, 4).origin(:slot(0, 1))
  expect described(recording, explain(recording, 3, slot).inputs) == "b@2"
  expect described(recording, explain(recording, 3, none).inputs) == "a@1 b@2"
}

test "a crash is fed by its clues" {
  recording = recorded("a = 1; b = 0; c = a / b")
  expect described(recording, explain(recording, 4, none).inputs) == "b@2"
}

test "every chain leads back in time, and every write is made by its own step" {
  recording = recorded(cases.all[each(0..cases.all.size)].source)
  for id, write in recording.ledger.writes {
    expect write.working.readings().all(reading => reading.write < id)
    expect recording.steps[write.step].moment <= id < recording.steps[write.step + 1].moment
  }
}
