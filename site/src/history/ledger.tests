import ./writes { Working }

fn ledger_of(cells: [Cell]) -> Ledger {
  var ledger = Ledger()
  for step, cell in cells {
    _ = ledger.add(Write { cell, value: :number(7), step, label: "", working: Working {} })
  }

  ledger
}

test "an origin is the latest write to that call's variable, even if the value didn't change" {
  (outer, inner) = (Cell.variable(1, "n"), Cell.variable(2, "n"))
  ledger = ledger_of([outer, inner, outer, inner])
  expect ledger.origin(outer, 0) is none
  expect ledger.origin(outer, 2) == 0
  expect ledger.origin(outer, 4) == 2
  expect ledger.origin(inner, 1) is none
  expect ledger.origin(inner, 4) == 3
}

test "each slot of each list has its own origin" {
  ledger = ledger_of([:slot(0, 1), :slot(1, 0), :slot(0, 0), :length(0)])
  expect ledger.origin(:slot(0, 1), 4) == 0
  expect ledger.origin(:slot(1, 0), 4) == 1
  expect ledger.origin(:slot(1, 1), 4) is none
}
