import ../debugger/output { printed_text }
import ../helpers/runs { recorded }

test "each case goes wrong as its story says, and one change mends it" {
  (id, wrong, mistake, mended) = each(
    ("bill", "To pay: 255", "percent / 100 * price", "percent * price / 100"),
    ("backup", "Before: [72, 85, 58]; After: [72, 85, 58]", "= marks", "= copy(marks)"),
    ("stairs", "Ways up 5 stairs: 5", "return n", "return 1"),
    ("search", "sorted has no slot 6. Its slots go from 0 to 5.", "len(sorted)", "len(sorted) - 1"),
    ("twins", "[2, 3, 5, 6, 6, 9]", "right[j])\n  end", "right[k])\n  end"),
    ("prime", "9 is not prime; 7 is not prime", "2 to n", "2 to n - 1"),
  )
  case = all.first_where(other => other.id == id) else panic("no such case")
  broken = recorded(case.source)
  expect (broken.problem?.message else printed_text(broken).join("; ")) == wrong
  expect printed_text(recorded(case.source.replace(mistake, mended))) == case.expected
}

test "no chain of values leads from the prime suspect's output to its mistake on line 4" {
  recording = recorded(prime)
  writes = recording.ledger.writes
  var waiting = List.filled_by(writes.size, id => id).filter(id => writes[id].cell == :output)
  var lines = Set<Int>()
  while waiting.pop() is some(id) {
    lines.add(recording.line_of(id))
    waiting += writes[id].working.readings().map(reading => reading.write)
  }

  expect lines.keys().sorted() == [12, 16]
}
