import ../helpers/runs { recorded }
import ./inspection { stack }

test "a list is found once under all its names, even if it holds itself" {
  recording = recorded("a = [[1]]; b = a; push(a, a); c = [2]; c = 0")
  end = recording.last_position()
  expect lists_in_reach(recording, end, stack(recording, end))
    == [KnownList { list: 1, names: ["a", "b", "a[1]"] }, KnownList { list: 0, names: ["a[0]"] }]
}
