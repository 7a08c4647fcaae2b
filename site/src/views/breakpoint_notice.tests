import test_tabs { BrowserTab, css, open_tab }
import ../app { open_program }
import ../cases/addresses { case_at }
import ../language/tokens { tokenize }
import ./breakpoint_list { watch_box }
import ./editor { run_program }

with test_tabs

pub fn notices(tab: BrowserTab) -> List<Text> { tab.texts(css(".breakpoint-notice li")) }

test "a deleted line's breakpoint is named, with what its boxes held" {
  set_time_limit(120s)
  tab = open_program("a = 1; b = 2; print(a)")
  tab.click("Breakpoint on line 2")
  tab.type("Condition for line 2", "a > 0")
  tab.type(watch_box(2), "a")
  run_program(tab, "a = 1; print(a)")
  expect notices(tab)
    == ["The breakpoint on line 2, b = 2, was removed. Its condition was a > 0. It watched a."]
}

test "breakpoints that renaming removes or puts on other code are named" {
  set_time_limit(120s)
  tab = open_tab("/#twins")
  for line in [14, 18] { tab.click("Breakpoint on line {line}") }
  source = case_at("twins").source
  run_program(tab, source.lines().map(renamed).join("\n"))
  expect notices(tab) == [
    "The breakpoint on line 14, if left[i] <= right[j], was removed. Its boxes were blank.",
    "The breakpoint on line 18, push(merged, right[j]), is now on line 15. Its boxes were blank.",
  ]
}

fn renamed(line: Str) -> Text {
  tokenize(line)
    .map(token => match token.text {
      "k" => "m"
      "j" => "k"
      "i" => "j"
      else => token.text
    })
    .join("")
}
