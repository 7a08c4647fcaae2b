import ../debugger/output { printed_text }
import ../running/statements { recorded }

test "each case goes wrong as its story says, and one change mends it" {
  (id, wrong, mistake, mended) = each(
    ("bill", "To pay: 255", "percent / 100 * price", "percent * price / 100"),
    ("backup", "Before: [72, 85, 58]", "= marks", "= copy(marks)"),
    ("stairs", "Ways up 5 stairs: 5", "return n", "return 1"),
    ("search", "sorted has no slot 6. Its slots go from 0 to 5.", "len(sorted)", "len(sorted) - 1"),
    ("twins", "[2, 3, 5, 6, 6, 9]", "right[j])\n  end", "right[k])\n  end"),
  )
  case = all.first_where(other => other.id == id) else panic("no such case")
  broken = recorded(case.source)
  expect (broken.problem?.message else printed_text(broken)[0]) == wrong
  expect printed_text(recorded(case.source.replace(mistake, mended))) == case.expected
}
