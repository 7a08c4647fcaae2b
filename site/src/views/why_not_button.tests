import test_tabs { BrowserTab, css, open_tab }
import ../helpers/page { because, open_program, run_program, says_chain_ends, shown }
import ../helpers/sight { every_part, expect_in_sight }

with test_tabs

fn dimmed(tab: BrowserTab) -> Text {
  expect tab.count(css(".listing .question")) == tab.count(css(".dimmed"))
  shown(tab, ".dimmed .gutter")
}

test "a line is dimmed at every step, and its answer is the same from any of them" {
  set_time_limit(120s)
  tab = open_program(
    "c = 0; for x in [4, 7]; if x / 2 == 0; if x > 0; c = c + 1; end; end; end; print(c)"
  )
  for start in ["Run back", "Run"] {
    for line in [4, 5] {
      tab.click(start)
      expect dimmed(tab) == "4 5"
      tab.click("Why not? Line {line}")
      expect shown(tab, "#position b") == "5" and shown(tab, ".formula .input-value") == "x7"
      expect shown(tab, ".crumb .value") == "Testx/2==0isfalse" and dimmed(tab) == "4 5"
    }
  }

  for button in ["Run", "Printed: 0"] { tab.click(button) }
  expect shown(tab, "#position b") == "1" and says_chain_ends(tab)
}

const stops = "def g(); return 1; print(2); end; for i in 1 to 2; if i == 2; x = 1 / 0; print(g()); end; end; print(3)"

test "with no test to follow, it says why, and leaves the position and the trail alone" {
  set_time_limit(120s)
  tab = open_program(stops)
  expect because(tab) == "6: Line 6 was true | if i == 2" and dimmed(tab) == "2 3 8 11"
  tab.click(css(".reason button"))
  for (line, sentence) in [
    (2, "Its function, g, was never called."),
    (3, "Nothing can reach this line, since a return, break or continue always comes first."),
    (8, "The program stopped first."),
    (11, "The program stopped first."),
  ] {
    tab.click("Why not? Line {line}")
    expect tab.texts(css(".excuse")) == [sentence]
    expect shown(tab, "#position b") == "4"
    expect shown(tab, ".trail li") == "Whereyoustartedstep6 Testi==2istrueline6,inmainprogramstep4"
  }

  tab.click("Breakpoint on line 8")
  expect shown(tab, ".dimmed .gutter[aria-pressed=true]") == "8" and tab.count(css(".excuse")) == 0
}

test "an excuse goes with Escape, and with the program that it's about" {
  set_time_limit(120s)
  (tab, other) = (open_program(stops), open_program(stops))
  tab.press_in("Why not? Line 3", "enter")
  expect tab.count(css(".excuse")) == 1
  tab.press("escape")
  expect tab.count(css(".excuse")) == 0
  tab.press("enter")
  expect tab.count(css(".excuse")) == 1
  run_program(other, "x = 1; if false; x = 2; end")
  expect dimmed(tab) == "3" and tab.count(css(".excuse")) == 0
}

test "on a phone, the test comes into sight, and the keyboard goes on from its inputs" {
  set_time_limit(120s)
  tab = open_program("x = 5; {"y = 1; ".repeat(30)}if x < 0; x = 0; end")
  tab.resize(360, 700)
  for _ in 0..2 {
    tab.press_in("Why not? Line 33", "enter")
    expect_in_sight(tab, every_part)
  }

  for key in ["tab", "enter"] { tab.press(key) }
  expect shown(tab, ".crumb .value") == "Testx<0isfalse x=5" and tab.count(css(".trail ol")) == 1
}
