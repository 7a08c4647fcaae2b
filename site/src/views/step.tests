import test_tabs { BrowserTab, css, open_tab }
import ../helpers/page { follow, open_program, shown }

with test_tabs

test "a wrong total is followed all the way back to the mistake" {
  tab = open_tab("/")
  tab.click("Printed: 255")
  expect tab.texts(css(".working h3")) == ["total(basket) returns 255"]
  expect follow(tab, "sum: 255") == "9: sum becomes 255"
  expect follow(tab, "prices[2]: 200") == "15: basket[2] becomes 200"
  expect follow(tab, "discounted(200, 25): 200") == "3: discounted(200, 25) returns 200"
  expect follow(tab, "saving: 0") == "2: saving becomes 0"
  expect shown(tab, ".formula") == "percent25/100*price200"
  expect not tab.has_text(css(".working"), "the chain ends here")
  expect follow(tab, "percent: 25") == "15: The new call's percent starts as 25"
  expect tab.has_text(css(".working"), "the chain ends here")
}

test "a chain can be followed with the keyboard alone" {
  tab = open_tab("/")
  tab.press_in("Printed: 255", "enter")
  for key in ["tab", "enter", "tab", "tab", "enter"] { tab.press(key) }
  expect tab.texts(css(".working h3")) == ["basket[2] becomes 200"]
}

test "just the values that fed a write light up in the stack and the lists" {
  tab = open_tab("/")
  tab.click("Printed: 255")
  _ = follow(tab, "sum: 255")
  expect shown(tab, ".frame .input-value") == "sum55"
  expect shown(tab, ".frame .picker") == "priceslist1 i2"
  expect shown(tab, ".known-list .input-value b") == "200"
  expect shown(tab, ".frame .followed") == "→255"
}

test "a step that's come to by stepping explains all that it does" {
  tab = open_tab("/")
  for button in ["Run back", "Step into", "Step into"] { tab.click(button) }
  expect tab.texts(css(".working h3"))
    == ["The new call's price starts as 200", "The new call's percent starts as 25"]
  for button in ["Step into", "Step out"] { tab.click(button) }
  expect shown(tab, ".returned") == "Backfromdiscounted(200,25)with200"
}

test "a write to a slot shows what chose the slot, and each value names its line" {
  tab = open_tab("/#backup")
  tab.click(css(".known-list [aria-label='1: 85']"))
  expect tab.attribute(css(".formula button:first-child"), "data-tip") == "Made on line 7"
  expect tab.attribute(css(".readings [aria-label='i: 1']"), "data-tip") == "Made on line 2"
  tab.visit("/#bill")
  tab.click("2: 200")
  expect shown(tab, ".readings button") == "basketlist1"
}

fn said_at(tab: BrowserTab, position: Int) -> List<Text> {
  tab.type("Timeline", "{position}")
  tab.texts(css("#workings > p"))
}

test "a step that calls a function with no arguments says so" {
  set_time_limit(120s)
  line = each("x = seven()", "print(seven())", "x = seven() + 1")
  tab = open_program("def seven(); return 7; end; {line}; while true; break; end; print(x)")
  expect said_at(tab, 1) == ["It calls seven()"]
  expect said_at(tab, 5) == ["This line is about to run. It makes no new value."]
}

test "such a call is given whatever else its step does, and a new list isn't denied" {
  set_time_limit(120s)
  tab = open_program(
    "def f(); return 1; end; def g(n); end; xs = [4]; x = f() + f(); x = pop(xs) + f(); g(1); copy(xs)"
  )
  expect said_at(tab, 4) == ["Back from f() with 1", "It calls f()"]
  expect said_at(tab, 7) == ["It calls f()"] and shown(tab, ".working h3") == "len(xs)becomes0"
  expect said_at(tab, 10) == [] and shown(tab, ".working h3") == "Thenewcall'snstartsas1"
  expect said_at(tab, 13) == ["This line is about to run."]
}

test "each step of a call that does nothing has its own sentence" {
  set_time_limit(120s)
  tab = open_program("def f(); end; f()")
  for position, sentence in [
    "Nothing has run yet. Press Step into to begin.",
    "It calls f()",
    "This line is about to run. It makes no new value.",
    "Back from f()",
  ] {
    expect said_at(tab, position) == [sentence] and tab.count(css(".working")) == 0
    expect tab.texts(css(".lists > *")) == ["No variable holds a list just now."]
    if position == 2 {
      expect tab.texts(css(".frame .note")) == ["No variables", "No variables"]
    }
  }
}

test "a followed call is given once, and without the call that has just come back" {
  set_time_limit(120s)
  tab = open_program("def f(); return 1; end; x = f() + f()")
  expect said_at(tab, 3) == ["Back from f() with 1", "It calls f()"]
  tab.type("Timeline", "4")
  tab.click(css(".reason button"))
  expect shown(tab, "#position b") == "3"
  expect tab.texts(css("#workings > p"))
    == ["It calls f()", "This comes straight from the program's text, so the chain ends here."]
}

test "a program that stops says why, with the values involved" {
  tab = open_program("xs = []; i = 0; print(xs[i])")
  expect tab.is_visible("xs has no slot 0. It's empty.")
  expect shown(tab, ".problem .readings > *") == "Valuesinvolved i0 len(xs)0"
}

test "a push whose value is used stops the program, but has still pushed" {
  tab = open_program("xs = []; y = push(xs, 5)")
  expect tab.is_visible("push didn't return a value, so there's none to use.")
  expect shown(tab, ".known-list :is(.badge, .holder b)") == "list1 5"
}
