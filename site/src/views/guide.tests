import ../debugger/output { printed_text }
import ../helpers/runs { recorded }

test "the guide's samples run as it says" {
  recording = recorded(lessons.map(((sample, _)) => sample).join("\n"))
  expect recording.problem is none and printed_text(recording) == ["Half is 6", "1", "2", "3"]
}

test "changing a counting loop's variable changes the count, as the guide says" {
  expect lessons.any(((_, meaning)) => meaning.contains("changes the count"))
  expect printed_text(recorded("for i in 1 to 3; print(i); i = i + 1; end")) == ["1", "3"]
}
