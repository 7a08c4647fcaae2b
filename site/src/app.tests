import test_tabs { BrowserTab, css, open_tab }

with test_tabs

// The number of the current line, or "" at the start and the end.
pub fn current_line(tab: BrowserTab) -> Text {
  tab.texts(css(".listing [aria-current] .gutter")).join("")
}

// Clicks each button in turn, and returns the lines that they go to.
pub fn lines_after(tab: BrowserTab, buttons: [Str]) -> Text {
  var lines = List<Text>()
  for button in buttons {
    tab.click(button)
    lines.push(current_line(tab))
  }

  lines.join(" ")
}

test "stepping goes into, over and out of calls, in both directions" {
  tab = open_tab("/")
  expect tab.texts(css("#position")) == ["Step 17 of 17"] and tab.is_disabled("Run")
  tab.click("Run back")
  expect tab.texts(css("#position")) == ["Step 0 of 17"] and tab.is_disabled("Back into")
  expect lines_after(tab, ["Step into", "Step over", "Step into", "Step out", "Step over"])
    == "14 15 2 15 16"
  expect tab.is_disabled("Step out") and tab.is_disabled("Back out")
  expect lines_after(tab, [
    "Back into", "Back into", "Back over", "Back out", "Step over", "Back over",
  ]) == "15 3 2 15 16 15"
}

test "the keys do what the buttons do" {
  tab = open_tab("/")
  for key in ["shift+r", "right", "o", "u", "o", "left"] { tab.press(key) }
  expect tab.texts(css("#position")) == ["Step 5 of 17"]
}
