import test_tabs { css, open_tab }
import ./helpers/page { current_line, lines_after, run_program, shown }

with test_tabs

test "stepping goes into, over and out of calls, in both directions" {
  tab = open_tab("/")
  expect tab.texts(css("#position")) == ["Step 17 of 17"] and tab.is_disabled("Run")
  tab.click("Run back")
  expect tab.texts(css("#position")) == ["Step 0 of 17"] and tab.is_disabled("Back into")
  expect lines_after(tab, ["Step into", "Step over", "Step into", "Step out", "Step over"])
    == "14 15 2 15 16"
  expect tab.is_disabled("Step out") and tab.is_disabled("Back out")
  expect lines_after(tab, [
    "Back into", "Back into", "Back over", "Back out", "Step over", "Back over",
  ]) == "15 3 2 15 16 15"
}

test "the keys do what the buttons do" {
  tab = open_tab("/")
  for key in ["shift+r", "right", "o", "u", "o", "left"] { tab.press(key) }
  expect tab.texts(css("#position")) == ["Step 5 of 17"]
}

test "each button and its key go to their own place, from a step where all eight differ" {
  set_time_limit(120s)
  tab = open_tab("/#own")
  run_program(tab, "def g(); end; def f(); g(); g(); g(); end; x = 1; f(); x = 2")
  for (button, key, position) in [
    ("Run back", "shift+r", 0), ("Back out", "shift+u", 2), ("Back over", "shift+o", 3),
    ("Back into", "left", 5), ("Step into", "right", 7), ("Step over", "o", 9),
    ("Step out", "u", 13), ("Run", "r", 15),
  ] {
    for uses_key in [false, true] {
      tab.type("Timeline", "6")
      if uses_key { tab.press(key) } else { tab.click(button) }
      expect shown(tab, "#position b") == "{position}"
    }
  }
}

test "the stack, the lists and the output follow the position" {
  tab = open_tab("/")
  expect shown(tab, ".printed") == "Topay:255"
  expect shown(tab, ".known-list .holder b") == "15 40 200"

  for _ in 0..4 { tab.click("Back into") }
  expect tab.texts(css(".frame h3")) == ["total(basket)", "main program"]
  expect tab.texts(css(".frame small")) == ["at line 9", "waiting at line 16"]
  expect shown(tab, ".frame .holder") == "priceslist1 sum55→255 i2 basketlist1"
  expect tab.texts(css(".known-list h3")) == ["prices, basket"]
  expect shown(tab, ".length") == "len3"
  expect shown(tab, ".printed") == "" and tab.is_visible("1 line still to come")
}

test "a click on a variable, a slot or a length goes to its latest write" {
  tab = open_tab("/")
  expect lines_after(tab, ["2: 200", "2: 200", "Run", "1: 40", "Run", "len: 3"]) == "15 14  14  14"
  expect lines_after(tab, ["Run", "Printed: 255"]) == " 11"
  for (label, line) in [
    ("sum: 255", "9"), ("sum: 55", "9"), ("sum: 15", "9"), ("sum: 0", "7"),
    ("prices: list 1", "16"),
  ] {
    tab.click(css(".frame [aria-label='{label}']"))
    expect current_line(tab) == line
  }
}

test "the keys don't step while the help is open, or while they move a divider" {
  tab = open_tab("/")
  tab.click("Help")
  expect tab.count(css(".shortcuts dt")) == 8
  tab.press("left")
  tab.click("Got it")
  tab.press_in(css("[role=separator][aria-label*=Program]"), "left")
  expect shown(tab, "#position b") == "17"
}

test "the help explains both questions" {
  tab = open_tab("/")
  tab.click("Help")
  for words in ["Why did this run?", "Ran because", "Why not?", "A dimmed line never ran."] {
    expect tab.has_text(css(".help"), words)
  }
}

test "the help explains a breakpoint's second box" {
  tab = open_tab("/")
  tab.click("Help")
  for words in ["“And this changed”", "The first value isn't a change.", "watch a slot"] {
    expect tab.has_text(css(".help"), words)
  }
}

test "random clicking and typing never breaks the page" {
  set_time_limit(120s)
  open_tab(each("/#twins", "/#search", "/#prime")).run_random_steps(60)
}

test "a line of output appears only once its step has run" {
  tab = open_tab("/#backup")
  tab.click("Back into")
  expect current_line(tab) == "12" and shown(tab, ".printed") == "Before:[72,85,58]"
}
