import test_tabs { css, open_tab }
import ../helpers/page { current_line, open_program, shown }

with test_tabs

test "a name in the program can be clicked while it has a value" {
  tab = open_tab("/")
  expect shown(tab, ".variable") == "basket basket basket basket"
  tab.click("Printed: 255")
  expect shown(tab, ".waiting .gutter") == "16"
  name = css(".listing li:nth-child(7) .variable")
  expect tab.attribute(name, "data-tip") == "sum is 255. Click to see why."
  tab.click(name)
  expect current_line(tab) == "9"
}

test "each input is shown beside the line that made it" {
  tab = open_tab("/")
  for _ in 0..4 { tab.click("Back into") }
  expect shown(tab, ".listing li:has(.chip) .gutter") == "9 15"
  expect shown(tab, ".listing .chip") == "sum55 prices[2]200"
}

test "in a recursion, a name in the program means the innermost call's variable" {
  tab = open_tab("/#stairs")
  for button in ["Breakpoint on line 4", "Run back"] { tab.click(button) }
  tab.click(css(".listing li:nth-child(4) .variable"))
  expect current_line(tab) == "7" and shown(tab, ".running h3") == "ways(3)"
}

test "just the first three different inputs stand beside a line" {
  tab = open_program("xs = [1, 2, 3, 4]; s = xs[0] + xs[0] + xs[1] + xs[2] + xs[3]")
  tab.type("Timeline", "2")
  expect tab.count(css(".formula .input-value")) == 5
  expect shown(tab, ".listing li:first-child .chip") == "xs[0]1 xs[1]2 xs[2]3"
}
