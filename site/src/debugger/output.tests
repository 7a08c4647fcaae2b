import ../helpers/runs { recorded }

test "a list is shown as it was when it was printed" {
  recording = recorded(`a = [1, [true]]; print("a:", a); a[0] = 2; push(a, a); print(a, [])`)
  expect printed_text(recording) == ["a: [1, [true]]", "[2, [true], […]] []"]
}

test "each printed value leads to the line that produced it" {
  recording = recorded("a = [1, 1]; a[1] = 1; x = 1; print(a, x, x + 1)")
  writes = pieces(recording, recording.output[0])
    .filter_map(piece => if piece is :value(write, _) { some(write) } else { none })
  expect writes.map(write => recording.steps[recording.ledger.writes[write].step].line)
    == [1, 2, 3, 4]
}

type Leaf = number | truth | empty_list

test "each innermost value leads to its own line, however it's nested" (items: [(Leaf, u8); 4]) {
  var lines = List<Text>(), nests = List<Text>()
  for index, (leaf, depth) in items {
    lines.push("v{index} = {["7", "true", "[]"][Int(leaf)]}")
    nests.push("{"[".repeat(depth % 3)}v{index}{"]".repeat(depth % 3)}")
  }

  recording = recorded("{lines.join("; ")}; print({nests.join(", ")})")
  var ends = List<Int>()
  for piece in pieces(recording, recording.output[0]) {
    :value(write, _) = piece else continue
    source = recording.ledger.writes[write].working.inputs().first()?.write else write
    ends.push(recording.line_of(source))
  }

  expect ends == [1, 2, 3, 4]
}

test "a list that would take for ever to spell out is cut short" {
  text = printed_text(recorded("a = [1]; for i in 1 to 500; a = [a, a]; end; print(a)"))[0]
  expect text.size < 5000 and text.ends_with("…]")
}
