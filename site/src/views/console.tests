import test_tabs { css, open_tab }
import ../helpers/page { current_line, open_program, run_program, shown }

with test_tabs

test "an empty list in the output leads to the line that left it empty" {
  tab = open_tab("/#own")
  run_program(tab, "xs = [4]; ys = xs; pop(ys); print(xs); push(xs, 5)")
  expect shown(tab, ".printed button") == "[]"
  tab.click("Printed: []")
  expect current_line(tab) == "3"
}

test "every line of output leads to the step that printed it, even one with no values" {
  set_time_limit(120s)
  tab = open_program(`def f(); print(); return 2; end; x = 1; print("a"); print(x, f())`)
  for (line, position, row) in [
    (1, "2", "Output“a”"), (2, "4", "Output“”"), (3, "6", "Output“12”"),
  ] {
    tab.click("Why? Output line {line}")
    expect shown(tab, "#position b") == position
    expect shown(tab, ".crumb[aria-current=true] .value") == row
    tab.click("Run")
  }

  expect tab.count(css(".trail ol")) == 3
}

test "a line's words lead to its own step, and the values that fed it are joined to it" {
  tab = open_program(`x = 1; print("x is", x)`)
  tab.click(css(".printed span", text: "x is"))
  expect shown(tab, "#position b") == "2" and shown(tab, ".heading") == "Itprintstheline“xis1”"
  tab.click(css(".formula .input-value"))
  expect tab.count(css(".trail ol")) == 1 and shown(tab, ".crumb .value") == "Output“xis1” x=1"
}
