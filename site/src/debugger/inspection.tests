import ../helpers/runs { parsed, recorded }

fn names_and_values(recording: Recording, holders: [Holder]) -> Text {
  holders
    .map(shown => {
      now = shown.origin.map(write => recording.ledger.writes[write].value.text()) else ""
      next = shown.upcoming.map(write => ">{recording.ledger.writes[write].value.text()}") else ""
      "{shown.name}={now}{next}"
    })
    .join(" ")
}

fn first_list(recording: Recording, position: Int) -> Text {
  var holders = slots(recording, position, 0, 9)
  if pushed_slot(recording, position, 0) is some(slot) { holders.push(slot) }
  names_and_values(recording, holders)
}

test "each frame has its own variables and line" {
  recording = recorded("def f(n); m = n * 2; if n > 1; f(n - 1); end; end; n = 9; f(2)")
  frames = stack(recording, 6)
  expect frames.map(
    frame => "{frame.title}:{frame.line} {names_and_values(recording, frame.variables)}"
  ) == ["f(1):2 n=1 m=>2", "f(2):4 n=2 m=4", "main program:8 n=9"]
}

test "a list has the slots that it had at the time" {
  recording = recorded("a = [1]; push(a, 2); a[0] = 3; pop(a)")
  expect [2, 3, 4, 5].map(position => first_list(recording, position))
    == ["0=1 1=>2", "0=1>3 1=2", "0=3 1=2", "0=3"]
}

test "a popped value doesn't show in the slot that's about to be pushed" {
  recording = recorded("a = [1, 2]; pop(a); push(a, 3)")
  expect first_list(recording, 3) == "0=1 1=>3"
}

test "a name belongs to the innermost call of its line's function, if that has one" {
  source = "x = 1; def f(n); if n > 1; f(n - 1); end; end; f(2); def g(n); end"
  (program, frames) = (parsed(source), stack(recorded(source), 5))
  expect List.filled_by(9, index => frame_for_line(program, frames, index + 1)?.call else -1)
    == [0, 2, 2, 2, 2, 2, 0, -1, -1]
}
