import ../cases/cases
import ../helpers/runs { recorded }

fn labels_at_lines(recording: Recording, readings: [Reading]) -> Text {
  readings.map(reading => "{reading.label}@{recording.line_of(reading.write)}").join(" ")
}

test "an input is the write that was read, even if a call has since replaced it" {
  recording = recorded("def f(xs); xs[0] = 9; return 1; end; a = [5]; i = 0; x = a[i] + f(a)")
  explanation = explain(recording, recording.last_position() - 1, none)
  expect labels_at_lines(recording, explanation.inputs) == "a[0]@5 f(a)@3"
  expect labels_at_lines(recording, explanation.pickers) == "a@5 i@6"
}

test "a followed slot of a new list is fed by its own item alone" {
  recording = recorded("a = 1; b = 2; xs = [a, b]")
  slot = memory_at(recording, 4).origin(:slot(0, 1)) else panic("no slot")
  expect labels_at_lines(recording, explain(recording, 3, :write(slot)).inputs) == "b@2"
  expect labels_at_lines(recording, explain(recording, 3, none).inputs) == "a@1 b@2"
}

test "a crash is fed by its clues" {
  recording = recorded("a = 1; b = 0; c = a / b")
  expect labels_at_lines(recording, explain(recording, 4, none).inputs) == "b@2"
}

test "each kind of crash has the clues that a chain would start from" {
  (line, clues) = each(
    ("z = xs[i]", "i@2 len(xs)@1"),
    ("xs[i] = big", "i@2 len(xs)@1"),
    ("pop(xs)", "len(xs)@1"),
    ("z = big + i", "big@3 i@2"),
    ("z = -(-big - i)", "big@3 i@2"),
    ("z = i + xs", "xs@1"),
    ("z = xs == i", "xs@1"),
  )
  recording = recorded("xs = []; i = 1; big = {Int.max_value()}; {line}")
  expect labels_at_lines(recording, explain(recording, 5, none).inputs) == clues
}

test "every chain leads back in time, and every write is made by its own step" {
  recording = recorded(cases.all[each(0..cases.all.size)].source)
  for id, write in recording.ledger.writes {
    expect write.working.readings().all(reading => reading.write < id)
    expect recording.steps[write.step].moment <= id < recording.steps[write.step + 1].moment
  }
}

// All that can be reached by clicking on from a write, as in "b@2(a@1) c@3".
fn chain(recording: Recording, write: Int) -> Text {
  var links = List<Text>()
  for input in explain(recording, recording.ledger.writes[write].step, :write(write)).inputs {
    (link, rest) = (labels_at_lines(recording, [input]), chain(recording, input.write))
    links.push(if rest.is_empty() { link } else { "{link}({rest})" })
  }

  links.join(" ")
}

fn last_chain(source: Str) -> Text {
  recording = recorded(source)
  chain(recording, recording.ledger.writes.size - 1)
}

test "a chain goes on through copy, push and pop" {
  expect last_chain("a = 1; xs = [0, a]; ys = copy(xs); z = ys[1]") == "ys[1]@3(xs[1]@2(a@1))"
  expect last_chain("a = 1; xs = [0]; push(xs, a); z = pop(xs)") == "xs[1]@3(a@1)"
  expect last_chain("xs = []; push(xs, 1); pop(xs); z = len(xs)")
    == "len(xs)@3(len(xs)@2(len(xs)@1))"
}

test "a chain goes on through the length of a copy" {
  expect last_chain("xs = []; push(xs, 1); ys = copy(xs); z = len(ys)")
    == "len(ys)@3(len(xs)@2(len(xs)@1))"
}

test "a chain goes on through the variable of a loop" {
  expect last_chain("a = 1; xs = [0, a]; for x in xs; end; z = x") == "x@3(xs[1]@2(a@1))"
  expect last_chain("a = 1; b = 3; for i in a to b; end; z = i") == "i@3(i@3(i@3(a@1)))"
  expect last_chain("a = 2; for i in 1 to 3; z = i; i = i * a; end; z = z")
    == "z@3(i@2(i@4(i@2 a@1)))"
}

test "a chain goes on through a call, and through a list in a list" {
  expect last_chain("def f(n); return -n; end; a = 1; z = f(a) + a") == "f(1)@2(n@5(a@4)) a@4"
  expect last_chain("a = 1; g = [[0], [0]]; row = g[1]; row[0] = a; z = copy(g)[1][0]")
    == "copy(g)[1][0]@4(a@1)"
}

test "the side of an `and` or an `or` that wasn't run feeds nothing" {
  expect last_chain("a = true; b = false; z = a or b") == "a@1"
  expect last_chain("a = true; b = false; z = a and not (b)") == "a@1 b@2"
}

test "a followed line of output is fed by what it prints, and not by the rest of its step" {
  recording = recorded(`a = 1; xs = [5]; print("is", a, pop(xs))`)
  expect labels_at_lines(recording, explain(recording, 3, :output(0)).inputs) == "a@1 xs[0]@2"
  expect labels_at_lines(recording, explain(recording, 3, none).inputs) == "len(xs)@2 a@1 xs[0]@2"
}

test "a followed call is fed by its own arguments, and not by the rest of its step" {
  recording = recorded("def f(n, m); return n; end; a = 1; xs = [5]; x = pop(xs) + f(a, f(2, a))")
  expect labels_at_lines(recording, explain(recording, 3, :call(1)).inputs) == "a@4"
  expect labels_at_lines(recording, explain(recording, 5, :call(2)).inputs) == "a@4 f(2, 1)@2"
}
