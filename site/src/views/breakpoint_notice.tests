import test_tabs { BrowserTab, css, open_tab, wait }
import ../cases/addresses { case_at }
import ../helpers/page { notices, open_program, run_program, watch_box }
import ../language/tokens { tokenize }

with test_tabs

test "a deleted line's breakpoint is named, with what its boxes held" {
  set_time_limit(120s)
  tab = open_program("a = 1; b = 2; print(a)")
  tab.click("Breakpoint on line 2")
  tab.type("Condition for line 2", "a > 0")
  tab.type(watch_box(2), "a")
  run_program(tab, "a = 1; print(a)")
  expect notices(tab)
    == ["The breakpoint on line 2, b = 2, was removed. Its condition was a > 0. It watched a."]
}

test "breakpoints that renaming removes or puts on other code are named" {
  set_time_limit(120s)
  tab = open_tab("/#twins")
  for line in [14, 18] { tab.click("Breakpoint on line {line}") }
  tab.click("Edit")
  tab.type("Your program", "")
  tab.paste("Your program", case_at("twins").source.lines().map(renamed).join("\n"))
  tab.click("Run it")
  expect notices(tab) == [
    "The breakpoint on line 14, if left[i] <= right[j], was removed. Its boxes were blank.",
    "The breakpoint on line 18, push(merged, right[j]), is now on line 15. Its boxes were blank.",
  ]
}

fn renamed(line: Str) -> Text {
  tokenize(line)
    .map(token => match token.text {
      "k" => "m"
      "j" => "k"
      "i" => "j"
      else => token.text
    })
    .join("")
}

fn open_with_notice() -> BrowserTab {
  tab = open_program("a = 1; b = 2")
  tab.click("Breakpoint on line 2")
  run_program(tab, "a = 1")
  tab
}

const removal = "The breakpoint on line 2, b = 2, was removed. Its boxes were blank."

test "the notice outlasts stepping, a discarded draft and a reload" {
  set_time_limit(120s)
  tab = open_with_notice()
  for button in ["Run back", "Breakpoint on line 1", "Edit", "Discard changes"] {
    tab.click(button)
  }

  wait(10m)
  expect notices(tab) == [removal]
  tab.reload()
  expect notices(tab) == [removal]
}

test "a notice that's already been saved still shows" {
  tab = open_tab("/#own")
  tab.store(
    :local,
    "hindsight",
    `{"documents":{"own":{"source":"a = 1","draft":null,"breakpoints":[],"notice":`
      + `[{"was":{"line":2,"condition":"","watch":""},"text":"b = 2","new_line":null},`
      + `{"was":{"line":3,"condition":"","watch":"a"},"text":"a = 3","new_line":1}]}}}`,
  )
  tab.reload()
  expect notices(tab)
    == [removal, "The breakpoint on line 3, a = 3, is now on line 1. It watched a."]
}

type Ending = dismissed | edited | left

test "the notice goes when it's dismissed, or another edit or program is run" {
  set_time_limit(120s)
  tab = open_with_notice()
  match Ending.all[each(0..Ending.all.size)] {
    :dismissed => tab.click("Dismiss")
    :edited => run_program(tab, "a = 2")
    :left => {
      for button in ["Programs", "The evil twin"] { tab.click(button) }
      expect notices(tab).is_empty()
      tab.back()
    }
  }

  expect tab.count(css(".gutter")) == 1 and tab.count(css(".breakpoint-notice")) == 0
}

test "a breakpoint that's set in one tab and lost in another is named in both" {
  set_time_limit(120s)
  (tab, other) = (open_program("a = 1; b = 2"), open_program("a = 1; b = 2"))
  other.click("Edit")
  other.type("Your program", "a = 1")
  tab.click("Breakpoint on line 2")
  other.click("Run it")
  for either in [tab, other] { expect notices(either) == [removal] }
  tab.click("Dismiss")
  expect notices(other).is_empty()
}

test "restoring the original names what it removes, even when nothing can be saved" {
  set_time_limit(120s)
  tab = open_program("a = 1")
  tab.set_storage_full(true)
  run_program(tab, "a = 1; b = 2")
  for button in ["Breakpoint on line 2", "Restore the original", "Restore"] { tab.click(button) }
  expect notices(tab) == [removal]
}

test "a long notice leaves room for the program, even on a phone" {
  set_time_limit(120s)
  tab = open_program("{"a_long_name".repeat(6)} = 1; ".repeat(8))
  tab.resize(360, 700)
  for line in 1..=8 { tab.click("Breakpoint on line {line}") }
  run_program(tab, "")
  expect notices(tab).size == 8 and tab.bounding_box(css("main")).height > 300.0
  for part in ["html", ".breakpoint-notice ul"] { expect not tab.overflows_horizontally(css(part)) }
}
