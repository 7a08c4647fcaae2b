import random
import test_tabs { css, open_tab, wait }
import ../helpers/page { run_program, shown }

with test_tabs

test "a program with a mistake can't be run until it's mended" {
  tab = open_tab("/")
  for button in ["Printed: 255", "Edit"] { tab.click(button) }
  tab.type("Your program", "x = 6\nprint(x *)")
  tab.press_in("Your program", "ctrl+enter")
  expect tab.is_visible("Line 2: Expected a value, but found “)”.") and tab.is_disabled("Run it")
  tab.type("Your program", "x = 6\nprint(x * 7)")
  tab.press_in("Your program", "ctrl+enter")
  expect shown(tab, ".printed") == "42" and tab.count(css(".crumb")) == 0
  expect shown(tab, ".gutter") == "1 2"
  tab.press("left")
  expect tab.texts(css("#position")) == ["Step 2 of 3"]
}

test "the program, its breakpoints and a half-written draft outlast a reload" {
  tab = open_tab("/")
  run_program(tab, "print(1); print(2)")
  for button in ["Breakpoint on line 2", "Edit"] { tab.click(button) }
  tab.type("Your program", "print(")
  tab.reload()
  expect shown(tab, ".printed") == "1 2" and shown(tab, ".gutter[aria-pressed=true]") == "2"
  tab.click("Go on editing")
  for button in ["Discard changes", "Cancel"] { tab.click(button) }
  expect tab.value("Your program") == "print("
  for button in ["Discard changes", "Discard", "Edit"] { tab.click(button) }
  expect tab.value("Your program") == "print(1)\nprint(2)"
}

test "an edit in another tab starts this one over" {
  (tab, other) = (open_tab("/"), open_tab("/"))
  tab.click("Printed: 255")
  run_program(other, "")
  expect tab.texts(css("#position")) == ["Step 1 of 1"] and tab.count(css(".crumb")) == 0
}

test "it still works when nothing can be saved" {
  tab = open_tab("/")
  tab.set_storage_full(true)
  run_program(tab, "print(7)")
  tab.click("Breakpoint on line 1")
  expect shown(tab, ".printed") == "7" and tab.is_visible("1 breakpoint hit")
}

test "an editor that was left open doesn't undo what's been written in another tab" {
  (forgotten, other) = (open_tab("/#own"), open_tab("/#own"))
  forgotten.click("Edit")
  run_program(other, "print(99)")
  forgotten.click("Run it")
  expect shown(other, ".printed") == "99"
}

// The model is one program and one text in the editor, however many tabs there are.
test "whichever tab is used, only a confirmed discard loses a line" {
  set_time_limit(5m)
  tabs = [open_tab("/#own"), open_tab("/#own")]
  var rng = random.new(1), source = "print(0)", text = "print(0)"
  run_program(tabs[0], source)
  for tab in tabs { tab.click("Edit") }
  for turn in 1..=30 {
    tab = tabs[rng.below(2)]
    match rng.below(6) {
      0 => {
        for button in ["Run it", "Edit"] { tab.click(button) }
        source = text
      }
      1 => {
        tab.click("Discard changes")
        if text != source { tab.click("Discard") }
        tab.click("Edit")
        text = source
      }
      2 => {
        tab.reload()
        tab.click(if text == source { "Edit" } else { "Go on editing" })
      }
      else => {
        tab.type("Your program", "{tab.value("Your program")}\nprint({turn})")
        text += "\nprint({turn})"
      }
    }

    for any_tab in tabs { expect any_tab.value("Your program") == text }
  }
}

test "typing that couldn't be saved stays in the editor when another tab saves" {
  tab = open_tab("/#own")
  tab.click("Edit")
  tab.set_storage_full(true)
  tab.type("Your program", "print(7)")
  tab.set_storage_full(false)
  open_tab("/#bill").click("Breakpoint on line 2")
  wait(1s)
  expect tab.value("Your program") == "print(7)"
}

test "the editor says what to write for += and elif" {
  tab = open_tab("/#own")
  tab.click("Edit")
  for (text, advice) in [("x = 1\nx += 1", "x = x +"), ("if true\nelif false\nend", "else if")] {
    tab.type("Your program", text)
    expect tab.has_text(css(".verdict"), "Line 2:") and tab.has_text(css(".verdict"), advice)
    expect tab.is_disabled("Run it")
  }
}

test "the editor says that print gives no value" {
  set_time_limit(120s)
  tab = open_tab("/#own")
  tab.click("Edit")
  for (text, verdict) in [
    ("y = print(1)", "Line 1: print gives no value, so it needs a line of its own."),
    (
      "def f(x)\nreturn print(x)\nend",
      "Line 2: print gives no value, so it needs a line of its own.",
    ),
    ("y = g(1)", "Line 1: There's no function called g."),
  ] {
    tab.type("Your program", text)
    expect tab.texts(css(".verdict")) == [verdict] and tab.is_disabled("Run it")
  }
}

test "the editor refuses a function inside a block, or one that's called print" {
  set_time_limit(120s)
  tab = open_tab("/#own")
  tab.click("Edit")
  for (text, verdict) in [
    (
      "def f()\nx = 1\ndef g()\nend",
      "Line 3: A function can't go inside a block. Is an “end” missing above?",
    ),
    ("def print(x)\nend", "Line 1: There's already a function called print."),
  ] {
    tab.type("Your program", text)
    expect tab.texts(css(".verdict")) == [verdict]
  }
}
