import ../helpers/runs { recorded }

test "a call is given even if the run is cut off before its first line" {
  recording = recorded("def f(); end; x = 0; x = 1; while true; f(); end")
  last = recording.last_position() - 1
  expect recording.steps[last].line == 6 and recording.steps[last].kind == :line
  expect narrate(recording, last, none, none)
    == Narration { below: :calls(recording.calls.size - 1) }
  expect not makes_nothing(recording, last)
}

test "a step shows its results, then their inputs, and then what chose their slots" {
  recording = recorded(
    "def f(); return 1; end; def g(a, b); end; i = 0; xs = [5]; x = 2; g(xs[i] + x, f() + x)"
  )
  shown = narrate(recording, 6, none, none).shown_writes(recording)
  expect shown.map(write => recording.ledger.writes[write].label)
    == ["f()", "a", "b", "xs[0]", "x", "f()", "x", "xs", "i"]
}
