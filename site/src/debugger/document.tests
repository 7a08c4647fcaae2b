// Where the breakpoints on the lines of b and c end up.
import ../helpers/runs { with_newlines }

fn after_edit(source: Str) -> Text {
  breakpoints = [Breakpoint { line: 2, condition: "b" }, Breakpoint { line: 3, condition: "c" }]
  var document = Document { source: "a = 1\nb = 2\nc = 3", breakpoints }
  document.rewrite(source)
  document.breakpoints.map(breakpoint => "{breakpoint.condition}{breakpoint.line}").join(" ")
}

test "breakpoints stay with their lines" {
  expect after_edit("z = 0\na = 1\nb = 2\nc = 3") == "b3 c4"
  expect after_edit("a = 1\nb = 5\nc = 3") == "b2 c3"
  expect after_edit("a = 1\nif true\n  b = 2\nend\nc = 3") == "b3 c5"
}

test "a breakpoint stays with a line that's mended while another is added or deleted above it" {
  expect after_edit("a = 1\n# mended\nb = 5\nc = 3") == "b3 c4"
  expect after_edit("a = 1\nprint(a)\nb = 5\nc = 3") == "b3 c4"
  expect after_edit("a = 1\n# b = 2\nb = 5\nc = 3") == "b3 c4"
  expect after_edit("b = 5\nc = 3") == "b1 c2"
}

test "a breakpoint stays with a line that's cut and pasted" {
  expect after_edit("c = 3\na = 1\nb = 2") == "c1 b3"
}

test "a breakpoint goes when its line does" {
  expect after_edit("a = 1\nc = 3") == "c2"
  expect after_edit("a = 1\n# b = 2\nc = 3") == "c3"
  expect after_edit("") == ""
}

// In the rest, each line sets a variable of its own, whose name is its breakpoint's condition.
fn expect_breakpoints_to_follow(line_count: Int, lines: [Text]) {
  var document = Document {
    source: List.filled_by(line_count, index => "old{index} = old{index} + 1").join("\n"),
    breakpoints: List.filled_by(line_count, index => Breakpoint {
      line: index + 1,
      condition: "old{index}",
    }),
  }

  var expected = List<Breakpoint>()
  for index, text in lines {
    name = text.trim().cut(' ').0
    if name.starts_with("old") {
      expected.push(Breakpoint { line: index + 1, condition: name })
    }
  }

  document.rewrite(lines.join("\n"))
  expect document.breakpoints == expected
}

type Change = kept | indented | mended
type Addition = nothing | blank | comment | code

table changed(change: Change, name: Str) -> Text {
  :kept     | _ => "{name} = {name} + 1"
  :indented | _ => "  {name} = {name} + 1"
  :mended   | _ => "{name} = {name} + 2"
}

test "breakpoints follow their lines, whatever is added" (edits: [(Addition, Change); 6]) {
  var lines = List<Text>()
  for index, (addition, change) in edits {
    match addition {
      :nothing => {}
      :blank => lines.push("")
      :comment => lines.push("# {changed(:kept, "old{index}")}")
      :code => lines.push("print(old{index})")
    }

    lines.push(changed(change, "old{index}"))
  }

  expect_breakpoints_to_follow(edits.size, lines)
}

test "breakpoints follow their lines, whatever is deleted" (edits: [Change?; 6]) {
  var lines = List<Text>()
  for index, survivor in edits {
    if survivor is some(change) { lines.push(changed(change, "old{index}")) }
  }

  expect_breakpoints_to_follow(edits.size, lines)
}

test "breakpoints follow their lines into any order" (ranks: [u8; 8]) {
  order = List.filled_by(ranks.size, index => index).sorted_by(index => ranks[index])
  expect_breakpoints_to_follow(ranks.size, order.map(index => changed(:kept, "old{index}")))
}

// Where a breakpoint ends up.
fn new_line(before: Str, line: Int, after: Str) -> Int? {
  var document = Document { source: with_newlines(before), breakpoints: [Breakpoint { line }] }
  document.rewrite(with_newlines(after))
  document.breakpoints.first()?.line
}

test "a breakpoint follows its line out of a function only if that name has gone" {
  before = "def f(); x = 1; print(x); end; f()"
  expect new_line(before, 3, "y = 0; def g(); x = 1; print(x); end; g()") == 4
  expect new_line(before, 3, "x = 1; print(x)") == 2
  expect new_line(before, 3, "def f(); x = 1; end; f(); print(x)") is none
  expect new_line("x = 1; print(x)", 2, "def f(); x = 1; print(x); end") is none
}

test "a deleted function's breakpoint doesn't go to the same line of one that remains" {
  (f, g) = ("def f(); print(1); end", "def g(); print(1); end")
  expect new_line("{f}; {g}", 2, g) is none and new_line("{f}; {g}", 5, f) is none
}
