import test_tabs { css, open_tab }
import ../app { lines_after, shown }

with test_tabs

test "running back stops at the same hits as running forward, in reverse" {
  tab = open_tab("/")
  for line in [15, 9, 14] { tab.click("Breakpoint on line {line}") }
  tab.type("Condition for line 9", "prices[i] != 40")
  expect tab.texts(css(".tally")) == ["2 hits in 3 visits", "1 hit in 1 visit", "1 hit in 1 visit"]
  expect tab.texts(css("#hit")) == ["4 breakpoint hits"]

  for (button, positions) in [("Run back", [13, 9, 2, 1, 0]), ("Run", [1, 2, 9, 13, 17])] {
    for position in positions {
      tab.click(button)
      expect shown(tab, "#position b") == "{position}"
      if position == 9 { expect tab.texts(css("#hit")) == ["At hit 3 of 4"] }
    }
  }
}

test "a half-typed or mistaken condition says what's wrong, and doesn't stop" {
  tab = open_tab("/")
  tab.click("Breakpoint on line 9")
  tab.type("Condition for line 9", "i = 1")
  expect tab.is_visible("A single “=” stores a value. To compare two, write “==”.")
  tab.type("Condition for line 9", "j == 1")
  expect tab.is_visible("Skipped 3 visits: j has no value here.")
  expect tab.texts(css(".complaint")) == ["Condition. Skipped 3 visits: j has no value here."]
  expect lines_after(tab, ["Run back"]) == ""
  tab.press_in("Condition for line 9", "r")
  expect shown(tab, "#position b") == "0"
}

test "a breakpoint is removed from the gutter or from the list" {
  tab = open_tab("/")
  for line in [2, 3, 7, 3] { tab.click("Breakpoint on line {line}") }
  tab.click("Remove the breakpoint on line 7")
  expect shown(tab, ".gutter[aria-pressed=true]") == "2"
  expect lines_after(tab, ["Run back"]) == "2"
}
