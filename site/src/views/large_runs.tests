import test_tabs { css, open_tab }
import ../helpers/page { because, run_program, shown, stops_of, watch_box }

with test_tabs

test "a loop that never ends can still be debugged" {
  set_time_limit(120s)
  tab = open_tab("/#own")
  run_program(tab, "xs = []; while true; push(xs, len(xs)); print(len(xs)); end")
  expect tab.is_visible(
    "The program met the limit of 20,000 steps. It may never end, or it may just be too big for this page."
  )
  expect tab.count(css(".known-list .holder")) == 40
  for _ in 0..10 { tab.click("Back into") }
  tab.click("Breakpoint on line 4")
  tab.type("Condition for line 4", "len(xs) == 100")
  for button in ["Run back", "Show more"] { tab.click(button) }
  expect shown(tab, "#position b") == "301" and tab.count(css(".known-list .holder")) == 100
}

test "the browser has room for the deepest and the greediest programs" {
  set_time_limit(120s)
  (source, message) = each(
    ("def f(n); return 1 + f(n + 1); end; f(0)", "The program met the limit of 200 nested calls."),
    (
      "def f(); for i in [1]; while true; return [[f()]]; end; end; end; f()",
      "The program met the limit on nested code",
    ),
    ("a = []; while true; push(a, 1); a = copy(a); end", "The program met the limit on values"),
    ("a = []; while true; push(a, copy(a)); end", "The program met the limit on values"),
  )
  tab = open_tab("/#own")
  run_program(tab, source)
  expect tab.has_text(css(".problem"), message)
  tab.click("Back into")
  expect tab.count(css(".problem")) == 0
}

test "a line of output after a long loop leads to the test before the loop" {
  set_time_limit(120s)
  tab = open_tab("/#own")
  run_program(tab, `x = 1; if x > 0; for i in 1 to 9000; x = x + 1; end; print("done"); end`)
  tab.click("Why? Output line 1")
  expect because(tab) == "18,004: Line 2 was true | if x > 0"
  tab.click(css(".reason button"))
  expect because(tab) == "2: No test decides this line." and tab.count(css(".trail ol")) == 1
}

test "a watched value stops a long loop only where it has changed" {
  set_time_limit(120s)
  tab = open_tab("/#own")
  run_program(tab, "s = 0; for i in 1 to 9000; s = s + i; end; print(s)")
  tab.click("Breakpoint on line 3")
  tab.type(watch_box(3), "i / 3000")
  expect tab.texts(css(".tally")) == ["3 hits in 9,000 visits"]
  expect stops_of(tab, "Run back") == "18,001 12,001 6,001"
  expect stops_of(tab, "Run") == "6,001 12,001 18,001"
}
