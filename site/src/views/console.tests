import test_tabs { open_tab }
import ../app { current_line, shown }
import ./editor { run_program }

with test_tabs

test "an empty list in the output leads to the line that left it empty" {
  tab = open_tab("/#own")
  run_program(tab, "xs = [4]; ys = xs; pop(ys); print(xs); push(xs, 5)")
  expect shown(tab, ".printed button") == "[]"
  tab.click("Printed: []")
  expect current_line(tab) == "3"
}
