import ../debugger/output { printed_text }
import ../running/statements { recorded }

test "the guide's samples run as it says" {
  recording = recorded(lessons.map(((sample, _)) => sample).join("\n"))
  expect recording.problem is none and printed_text(recording) == ["Half is 6", "1", "2", "3"]
}
