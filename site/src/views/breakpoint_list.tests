import test_tabs { BrowserTab, css, open_blank_tab, open_tab, wait }
import ../helpers/page {
  lines_after, notices, open_program, run_program, shown, stops_of, watch_box,
}
import ../helpers/runs { best_so_far }
import ../helpers/sight { is_within }

with test_tabs

test "running back stops at the same hits as running forward, in reverse" {
  tab = open_tab("/")
  for line in [15, 9, 14] { tab.click("Breakpoint on line {line}") }
  tab.type("Condition for line 9", "prices[i] != 40")
  expect tab.texts(css(".tally")) == ["2 hits in 3 visits", "1 hit in 1 visit", "1 hit in 1 visit"]
  expect tab.texts(css("#hit")) == ["4 breakpoint hits"]

  for (button, positions) in [("Run back", [13, 9, 2, 1, 0]), ("Run", [1, 2, 9, 13, 17])] {
    for position in positions {
      tab.click(button)
      expect shown(tab, "#position b") == "{position}"
      if position == 9 { expect tab.texts(css("#hit")) == ["At hit 3 of 4"] }
    }
  }
}

test "a half-typed or mistaken condition says what's wrong, and doesn't stop" {
  tab = open_tab("/")
  tab.click("Breakpoint on line 9")
  tab.type("Condition for line 9", "i = 1")
  expect tab.is_visible("A single “=” stores a value. To compare two, write “==”.")
  tab.type("Condition for line 9", "j == 1")
  expect tab.is_visible("Skipped 3 visits: j has no value here.")
  expect tab.texts(css(".complaint")) == ["Condition. Skipped 3 visits: j has no value here."]
  expect lines_after(tab, ["Run back"]) == ""
  tab.press_in("Condition for line 9", "r")
  expect shown(tab, "#position b") == "0"
}

test "a breakpoint is removed from the gutter or from the list" {
  tab = open_tab("/")
  for line in [2, 3, 7, 3] { tab.click("Breakpoint on line {line}") }
  tab.click("Remove the breakpoint on line 7")
  expect shown(tab, ".gutter[aria-pressed=true]") == "2"
  expect lines_after(tab, ["Run back"]) == "2"
}

fn open_watching(source: Str, line: Int, watch: Str) -> BrowserTab {
  tab = open_program(source)
  tab.click("Breakpoint on line {line}")
  tab.type(watch_box(line), watch)
  tab
}

test "the buttons, the counts and the timeline's marks follow a watched value" {
  set_time_limit(120s)
  tab = open_watching(best_so_far, 3, "best")
  expect stops_of(tab, "Run back") == "18 11 6" and stops_of(tab, "Run") == "6 11 18"
  expect tab.texts(css(".tally")) == ["3 hits in 7 visits"] and tab.count(css("path.hit")) == 3
  expect tab.texts(css("#hit")) == ["3 breakpoint hits"] and shown(tab, ".conditional") == "3"

  tab.type("Condition for line 3", "x < 4")
  expect stops_of(tab, "Run back") == "6" and tab.texts(css(".tally")) == ["1 hit in 7 visits"]
  expect tab.attribute(css("path.hit"), "d") == "M28.6 8.2v0.01"
  expect tab.count(css(".complaint")) == 0

  tab.type(watch_box(3), "best +")
  expect stops_of(tab, "Run") == "" and tab.count(css("path.hit")) == 0
  expect tab.texts(css(".complaint"))
    == ["“And this changed” box. Expected a value, but the line ends."]
}

test "a value that can't be watched says why, and each complaint names its box" {
  tab = open_watching("xs = [4, 4, 6]; for i in [0, 7, 1, 7, 2]; print(i); end", 3, "xs[i]")
  expect stops_of(tab, "Run back") == "11"
  expect tab.texts(css(".complaint"))
    == ["“And this changed” box. Skipped 2 visits: xs has no slot 7. Its slots go from 0 to 2."]

  tab.type(watch_box(3), "xs")
  expect stops_of(tab, "Run") == ""
  tab.type("Condition for line 3", "j > 0")
  expect tab.texts(css(".complaint")) == [
    "Condition. Skipped 5 visits: j has no value here.",
    "“And this changed” box. Skipped 5 visits: This is a whole list. Watch a slot or len(…) instead.",
  ]
}

test "stepping over and out stop inside a call only where the value has changed" {
  set_time_limit(120s)
  tab = open_watching(
    `def show(n); print(n); end; def three(); show(1); show(1); show(2); end; three(); print("done")`,
    2,
    "n",
  )
  for (button, from) in [("Step over", 1), ("Step out", 2), ("Back over", 16), ("Back out", 14)] {
    tab.type("Timeline", "{from}")
    tab.click(button)
    expect shown(tab, "#position b") == "11" and shown(tab, ".running h3") == "show(2)"
    expect tab.texts(css("#hit")) == ["At hit 1 of 1"]
  }
}

test "a watched value outlasts a reload, and moves with its breakpoint" {
  set_time_limit(120s)
  tab = open_watching(best_so_far, 3, "best")
  tab.reload()
  run_program(tab, "# The best so far; {best_so_far}")
  expect shown(tab, ".gutter[aria-pressed=true]") == "4" and tab.value(watch_box(4)) == "best"
  expect stops_of(tab, "Run back") == "18 11 6"
  tab.type(watch_box(4), "")
  expect tab.texts(css(".tally")) == ["7 hits in 7 visits"] and shown(tab, ".conditional") == ""
}

test "breakpoints that were saved before they could watch stop where they did" {
  tab = open_tab("/#own")
  tab.store(
    :local,
    "hindsight",
    `{"documents":{"own":{"source":"for i in 1 to 3\n  print(i)\nend\nprint(0)","draft":null,`
      + `"breakpoints":[{"line":2,"condition":"i > 1"},{"line":4,"condition":""}]}}}`,
  )
  tab.reload()
  expect tab.value("Condition for line 2") == "i > 1" and tab.value(watch_box(2)) == ""
  expect stops_of(tab, "Run back") == "8 6 4"
}

test "two tabs each fill in a box of the same breakpoint" {
  (tab, other) = (open_watching(best_so_far, 3, "x"), open_program(best_so_far))
  other.type("Condition for line 3", "x < 4")
  tab.type(watch_box(3), "best")
  for either in [tab, other] { expect either.texts(css(".tally")) == ["1 hit in 7 visits"] }
}

test "Tab leads from the condition to the second box, where the keys type and don't step" {
  tab = open_watching(best_so_far, 3, "")
  tab.press_in("Condition for line 3", "tab")
  expect tab.is_focused(watch_box(3))
  for key in ["x", "left", "shift+r"] { tab.press(key) }
  expect tab.value(watch_box(3)) == "Rx" and tab.texts(css("#position")) == ["Step 21 of 21"]
  tab.press("tab")
  expect tab.is_focused("Remove the breakpoint on line 3")
}

test "the boxes are side by side, and a complaint comes into sight, even on a phone" {
  set_time_limit(120s)
  (width, height) = each((1280, 800), (960, 640), (320, 700))
  tab = open_blank_tab()
  tab.add_touch_screen()
  tab.visit("/")
  tab.resize(width, height)
  for line in [2, 3, 7, 8, 9] {
    tab.tap("Breakpoint on line {line}")
    wait(1s)  // Or the next tap would be taken for a double press.
  }

  tab.tap(watch_box(9))
  expect tab.is_focused(watch_box(9))
  tab.type(watch_box(9), "a_very_long_name".repeat(4))

  (left, right) = (tab.bounding_box("Condition for line 9"), tab.bounding_box(watch_box(9)))
  expect left.y == right.y and left.x + left.width < right.x
  expect is_within(tab, "#breakpoint-9:has(.complaint)", [".breakpoints", "main"])
  for part in ["html", "main", ".breakpoints"] { expect not tab.overflows_horizontally(css(part)) }
}

test "a breakpoint stays in its function when two that are alike are swapped" {
  set_time_limit(120s)
  fact = "def fact(n); if n == 0; return 1; end; return n * fact(n - 1); end"
  power = "def power(b, n); if n == 0; return 1; end; return b * power(b, n - 1); end"
  main = "print(fact(3)); print(power(2, 5))"
  tab = open_watching("{fact}; {power}; {main}", 2, "n")
  run_program(tab, "{power}; {fact}; {main}")
  expect shown(tab, ".gutter[aria-pressed=true]") == "8" and tab.value(watch_box(8)) == "n"
  expect stops_of(tab, "Run back") == "8 6 4" and stops_of(tab, "Run") == "4 6 8"
  expect notices(tab).is_empty()
}

test "a breakpoint stays on a function's end when its body is put in an if" {
  set_time_limit(120s)
  tab = open_watching("def show(n); print(n); end; show(1); show(2)", 3, "n")
  run_program(tab, "def show(n); if n > 0; print(n); end; end; show(1); show(2)")
  expect shown(tab, ".gutter[aria-pressed=true]") == "5" and tab.value(watch_box(5)) == "n"
  expect stops_of(tab, "Run back") == "9" and stops_of(tab, "Run") == "9"
  expect notices(tab).is_empty()
}

test "a breakpoint stays on its line when an identical one above it is mended" {
  set_time_limit(120s)
  tab = open_watching("a = 0; b = 0; a = a + 1; a = a + 1; print(a, b)", 4, "")
  run_program(tab, "a = 0; b = 0; b = b + 1; a = a + 1; print(a, b)")
  expect shown(tab, ".gutter[aria-pressed=true]") == "4"
  expect stops_of(tab, "Run back") == "4" and stops_of(tab, "Run") == "4"
  expect notices(tab).is_empty()
}

test "spaces leave a box blank, and a comment or a print doesn't" {
  set_time_limit(120s)
  no_value = "Expected a value, but the line ends."
  tab = open_watching("x = 1", 1, "  ")
  tab.type("Condition for line 1", "  ")
  expect tab.texts(css(".tally")) == ["1 hit in 1 visit"] and tab.count(css(".complaint")) == 0
  expect shown(tab, ".conditional") == ""

  tab.type("Condition for line 1", "# why")
  tab.type(watch_box(1), "# why")
  expect tab.texts(css(".tally")) == ["0 hits in 1 visit"] and shown(tab, ".conditional") == "1"
  expect tab.texts(css(".complaint"))
    == ["Condition. {no_value}", "“And this changed” box. {no_value}"]

  tab.type("Condition for line 1", "")
  tab.type(watch_box(1), "print(1)")
  expect tab.texts(css(".complaint")) == [
    "“And this changed” box. Skipped 1 visit: A breakpoint can use variables, slots and len(…), but can't make lists or call functions.",
  ]
}
