import test_tabs { BrowserTab, css, open_tab }
import ../helpers/page { because, follow, open_program, run_program, says_chain_ends, shown }

with test_tabs

fn follow_reason(tab: BrowserTab) -> Text {
  tab.click(css(".reason button"))
  because(tab)
}

test "a wrong line of output is followed through two tests to the loop's bounds" {
  set_time_limit(120s)
  tab = open_program(
    "n = 3; prime = true; for d in 2 to n; if n % d == 0; prime = false; end; end; "
      + `if prime; print("prime"); else; print("not prime"); end`
  )
  tab.click("Why? Output line 1")
  expect because(tab) == "10: Line 8 was false | if prime" and not says_chain_ends(tab)
  expect follow_reason(tab) == "9: No test decides this line."
  expect follow(tab, "prime: false") == "5: prime becomes false" and not says_chain_ends(tab)
  expect because(tab) == "7: Line 4 was true | if n % d == 0"
  expect follow_reason(tab) == "6: Line 3 was true | for d in 2 to n"
  expect shown(tab, ".formula .input-value") == "n3 d3"
  expect follow_reason(tab) == "5: Line 3 was true | for d in 2 to n"
  expect tab.texts(css(".working h3")) == ["The test comes out true"]

  expect tab.count(css(".trail ol")) == 1
  expect shown(tab, ".crumb .value")
    == "Output“notprime” Testprimeisfalse prime=false Testn%d==0istrue Testd+1<=nistrue"
  expect shown(tab, ".crumb .when") == "step10 step9 step7 step6 step5"
  expect shown(tab, ".dimmed .gutter") == "9"
}

test "a reason is followed past a breakpoint, and a call to the step that made it" {
  set_time_limit(120s)
  tab = open_program(
    "def f(n); if n == 0; return 0; end; r = f(n - 1); return r + n; end; print(f(2))"
  )
  expect tab.count(css(".reason")) == 0
  tab.type("Timeline", "0")
  expect tab.count(css(".reason")) == 0

  tab.click("Breakpoint on line 3")
  tab.type("Timeline", "11")
  expect because(tab) == "11: Line 2 was false | if n == 0"
  expect follow_reason(tab) == "2: Line 8 called f(2) | print(f(2))"
  expect follow_reason(tab) == "1: No test decides this line." and says_chain_ends(tab)

  tab.type("Timeline", "6")
  expect because(tab) == "6: Line 5 called f(0) | r = f(n - 1)"
  expect follow_reason(tab) == "5: Line 2 was false | if n == 0" and not says_chain_ends(tab)
  expect shown(tab, ".heading") == "Itcallsf(0)"
  expect follow(tab, "n: 1") == "5: The new call's n starts as 1"
  expect shown(tab, ".trail ol:first-of-type .value") == "Testn==0isfalse Callf(2)"
  expect shown(tab, ".trail ol:last-of-type .value") == "Callf(0) n=1"
}

test "a printed value leads to its origin, and its line to the tests that let it be printed" {
  set_time_limit(120s)
  tab = open_program(
    `for x in [1, 2, 9, 4]; if x == 1; continue; end; if x > 5; break; end; print(x); end; print("done")`
  )
  tab.click("Printed: 2")
  expect shown(tab, "#position b") == "4"
  for button in ["Run", "Why? Output line 1"] { tab.click(button) }
  expect because(tab) == "7: Line 5 was false | if x > 5"
  expect follow_reason(tab) == "6: Line 2 was false | if x == 1"
  expect follow_reason(tab) == "5: Line 1 was true | for x in [1, 2, 9, 4]"
  for button in ["Run", "Why? Output line 2"] { tab.click(button) }
  expect because(tab) == "12: No test decides this line." and says_chain_ends(tab)
}

test "reason after reason leads out of a loop and a call, in one chain, by the keyboard alone" {
  set_time_limit(120s)
  tab = open_program(
    "def find(xs, v); for i in 0 to len(xs) - 2; if xs[i] == v; return i; end; end; return -1; end; "
      + "print(find([3, 8], 8))"
  )
  tab.press_in("Printed: -1", "enter")
  tab.press("tab")
  for expected in [
    "5: Line 2 was false | for i in 0 to len(xs) - 2",
    "4: Line 3 was false | if xs[i] == v",
    "3: Line 2 was true | for i in 0 to len(xs) - 2",
    "2: Line 9 called find([3, 8], 8) | print(find([3, 8], 8))",
  ] {
    expect because(tab) == expected
    tab.press("enter")
  }

  expect because(tab) == "1: No test decides this line." and tab.count(css(".trail ol")) == 1
  expect shown(tab, ".crumb .when") == "step5 step4 step3 step2 step1"
}

test "a reason that belongs to another step begins a chain of its own" {
  tab = open_program("if true; x = 1; end; if true; y = 2; end; print(y)")
  for button in ["Printed: 2", "Back into", "Back into"] { tab.click(button) }
  expect follow_reason(tab) == "1: No test decides this line." and tab.count(css(".trail ol")) == 2
}

test "the line where a program stopped has a reason" {
  tab = open_program("for i in 1 to 2; if i == 2; x = 1 / 0; end; end")
  expect because(tab) == "6: Line 2 was true | if i == 2"
  expect follow_reason(tab) == "4: Line 1 was true | for i in 1 to 2"
}

test "a trail of every kind of row is dropped when another tab changes the program" {
  set_time_limit(120s)
  source = "def f(); if true; print(1); end; end; f()"
  (tab, other) = (open_program(source), open_program(source))
  tab.click("Why? Output line 1")
  for _ in 0..2 { _ = follow_reason(tab) }
  tab.click(css(".trail li:nth-child({each(2, 3, 4)}) button"))
  run_program(other, "# Nothing")
  expect tab.count(css(".crumb")) == 0 and tab.is_visible("Step 1 of 1")
}
