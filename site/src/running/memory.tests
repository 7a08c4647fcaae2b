import ../history/recording { Recorder }
import ../history/writes { Write }
import ../language/values { Value }
import ./operators { literal }

// What `xs = [5]` and then `xs[0] = 6` write.
fn sample_ledger() -> Ledger {
  writes: List<(Cell, Value)> = [
    (:slot(0, 0), :number(5)), (:length(0), :number(1)), (:variable(0, "xs"), :list(0)),
    (:slot(0, 0), :number(6)),
  ]
  var recorder = Recorder()
  for (cell, value) in writes {
    recorder.add_write(Write { cell, value, step: 0, label: "", working: Working {} })
  }

  recorder.finish(none).ledger
}

test "a slot is read as it stood at the moment" {
  ledger = sample_ledger()
  (moment, write, number) = each((3, 0, 5), (4, 3, 6))
  memory = Memory { ledger, moment }
  found = memory.slot(memory.variable(0, "xs"), literal(:number(0)))
  expect found.value == :number(number)
  expect found.working.inputs() == [Reading { write, label: "xs[0]" }]
  expect found.working.pickers == [Reading { write: 2, label: "xs" }]
}

test "a missing slot or variable is a problem" {
  ledger = sample_ledger()
  memory = Memory { ledger, moment: 4 }
  expect memory.slot(memory.variable(0, "xs"), literal(:number(each(-1, 1)))) fails Problem { .. }
  expect memory.variable(1, "xs") fails Problem { .. }
}
