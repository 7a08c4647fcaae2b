import ../helpers/runs { parsed }
import ../model/deciding { plain_deciders }
import ../model/programs { branching_program, random_program }

// Each line that some test decides, with those tests, as in "2<1 4<1,3".
fn decided(source: Str) -> Text {
  program = parsed(source)
  chart = Flowchart(program)
  program.runnable_lines.keys()
    .sorted()
    .filter(line => not chart.deciders(line).is_empty())
    .map(line => "{line}<{chart.deciders(line).keys().map(test => "{test}").join(",")}")
    .join(" ")
}

test "a test decides the lines of its own branches, and not those inside or after them" {
  expect decided("") == ""
  expect decided("if a; if b; x = 1; end; x = 2; end; x = 3") == "2<1 3<2 5<1"
  expect decided("if a; x = 1; else if b; x = 2; else; x = 3; end; x = 4") == "2<1 3<1 4<3 6<3"
}

test "a loop's test decides its own line, and every loop is taken to end" {
  loop_line = each("while true", "for i in 1 to 2", "for x in xs")
  expect decided("{loop_line}; x = 1; end; x = 2") == "1<1 2<1"
  expect decided("{loop_line}; end; x = 2") == "1<1"
}

test "a break or a continue hands the rest of the loop to its test" {
  expect decided("while a; if b; continue; end; if c; break; end; x = 1; end; x = 2")
    == "1<2,5 2<1 3<2 5<2 6<5 8<5"
  expect decided("while a; while b; break; end; x = 1; end") == "1<1 2<1 3<2 5<1"
}

test "a return hands the rest of the function to its test, and skips the end" {
  expect decided("def f(); if a; return; end; x = 1; end; x = 2") == "3<2 5<2 6<2"
  expect decided("def f(); while a; if b; return 1; end; end; return 2; end") == "2<3 3<2 4<3 7<2"
}

test "each line has the model's deciders" (seed: Int) {
  source = if each(true, false) { branching_program(seed) } else { random_program(seed) }
  program = parsed(source)
  chart = Flowchart(program)
  for line in program.runnable_lines {
    expect chart.deciders(line).keys().sorted() == plain_deciders(program, line).keys().sorted()
  }
}
