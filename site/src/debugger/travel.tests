import ../history/steps { StepKind }

// A line that makes two calls, of which the first makes one of its own, and then one more line.
fn sample_steps() -> List<Step> {
  shape: List<(StepKind, Int)> = [
    (:start, 0), (:line, 0), (:line, 1), (:line, 2), (:resume, 1), (:line, 1), (:resume, 0),
    (:line, 1), (:resume, 0), (:line, 0), (:finish, 0),
  ]
  shape.map(((kind, depth)) => Step { kind, line: 1, call: 0, depth, moment: 0 })
}

// Where the stride goes from each of the sample's steps.
fn destinations(direction: Direction, stride: Stride, hit_positions: [Int] = []) -> List<Int> {
  steps = sample_steps()
  hits = Hits(List.filled_by(steps.size, position => hit_positions.has(position)))
  List.filled_by(steps.size, from => destination(steps, hits, from, direction, stride))
}

test "stepping into visits every step" {
  expect destinations(:forward, :into) == [1, 2, 3, 4, 5, 6, 7, 8, 9, 10, 10]
  expect destinations(:backward, :into) == [0, 0, 1, 2, 3, 4, 5, 6, 7, 8, 9]
}

test "stepping over skips all the calls of a line" {
  expect destinations(:forward, :over) == [1, 9, 5, 4, 5, 6, 9, 8, 9, 10, 10]
  expect destinations(:backward, :over) == [0, 0, 1, 2, 2, 2, 1, 6, 1, 1, 9]
}

test "stepping out goes to the caller, after the call or before it" {
  expect destinations(:forward, :out) == [10, 10, 6, 4, 6, 6, 10, 8, 10, 10, 10]
  expect destinations(:backward, :out) == [0, 0, 1, 2, 1, 1, 0, 6, 0, 0, 0]
}

test "running stops at each hit, and at the ends" {
  expect destinations(:forward, :run, hit_positions: [1, 5])
    == [1, 5, 5, 5, 5, 10, 10, 10, 10, 10, 10]
  expect destinations(:backward, :run, hit_positions: [1, 5]) == [0, 0, 1, 1, 1, 1, 5, 5, 5, 5, 5]
}

test "a hit inside a call interrupts stepping over it, from either side" {
  expect destinations(:forward, :over, hit_positions: [3])[1] == 3
  expect destinations(:backward, :over, hit_positions: [3])[9] == 3
}
