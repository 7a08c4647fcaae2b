// Where the breakpoints on the lines of b and c end up.
fn after_edit(source: Str) -> Text {
  breakpoints = [Breakpoint { line: 2, condition: "b" }, Breakpoint { line: 3, condition: "c" }]
  var document = Document { source: "a = 1\nb = 2\nc = 3", breakpoints }
  document.rewrite(source)
  document.breakpoints.map(breakpoint => "{breakpoint.condition}{breakpoint.line}").join(" ")
}

test "breakpoints stay with their lines" {
  expect after_edit("z = 0\na = 1\nb = 2\nc = 3") == "b3 c4"
  expect after_edit("a = 1\nb = 5\nc = 3") == "b2 c3"
  expect after_edit("a = 1\nif true\n  b = 2\nend\nc = 3") == "b3 c5"
}

test "a breakpoint stays with a line that's mended while another is added or deleted above it" {
  expect after_edit("a = 1\n# mended\nb = 5\nc = 3") == "b3 c4"
  expect after_edit("a = 1\nprint(a)\nb = 5\nc = 3") == "b3 c4"
  expect after_edit("a = 1\n# b = 2\nb = 5\nc = 3") == "b3 c4"
  expect after_edit("b = 5\nc = 3") == "b1 c2"
}

test "a breakpoint stays with a line that's cut and pasted" {
  expect after_edit("c = 3\na = 1\nb = 2") == "c1 b3"
}

test "a breakpoint goes when its line does" {
  expect after_edit("a = 1\nc = 3") == "c2"
  expect after_edit("a = 1\n# b = 2\nc = 3") == "c3"
  expect after_edit("") == ""
}
