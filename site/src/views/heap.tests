import test_tabs { css, open_tab }
import ../app { current_line, shown }
import ./editor { run_program }

with test_tabs

test "a push is drawn as a new slot, and not as a change to one that was popped" {
  tab = open_tab("/#own")
  run_program(tab, "a = [7, 8]; pop(a); push(a, 9)")
  tab.click("Back into")
  expect shown(tab, ".known-list .holder .chip b") == "7"
  expect shown(tab, ".known-list .upcoming") == "→9"
  tab.click(css(".length button"))
  expect current_line(tab) == "2"
}
