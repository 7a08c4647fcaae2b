import random
import test_tabs { BrowserTab, css, open_tab }
import ../helpers/page { open_program, shown }
import ../helpers/sight { Part, every_part, expect_in_sight, is_in_sight, is_within }

with test_tabs

test "on a phone, the page fits and a followed value's working is in sight" {
  tab = open_tab("/#twins")
  tab.resize(360, 700)
  tab.click(css(".printed button:nth-of-type(5)"))
  expect not tab.overflows_horizontally(css("html")) and not tab.overflows_horizontally(css("main"))
  expect tab.bounding_box(css(".formula")).overlaps(tab.bounding_box(css("main")))
}

test "a long program scrolls to its current line" {
  tab = open_tab("/#twins")
  tab.click("Back into")
  expect tab.bounding_box(css("#gutter-41")).overlaps(tab.bounding_box(css(".listing")))
}

// This much is in sight even of a working that leaves no room for the reason or the row.
const top_of_working: List<Part> = [:heading, :first_term]

test "the current row and its working are in sight, whatever the window and the way there" {
  set_time_limit(10m)
  (width, height) = each((1280, 800), (960, 640), (360, 700))

  // The second working is taller than the panel.
  (terms, parts) = each((0, every_part), (100, top_of_working))
  tab = open_program("s = 0; for i in 1 to 40; s = s + i{" + 0".repeat(terms)}; end; print(s)")
  tab.resize(width, height)
  input = css(".formula [aria-label^='s:']")
  tab.click("Printed: 820")
  for _ in 0..14 {
    tab.click(input)
    expect_in_sight(tab, parts)
  }

  // These go to rows that the trail already has, at its top and then at its bottom.
  for button in ["Run", "Printed: 820"] { tab.click(button) }
  expect_in_sight(tab, parts)
  tab.click(css(".trail li:last-child button"))
  for button in ["Edit", "Discard changes"] { tab.click(button) }
  expect_in_sight(tab, parts)

  // A pane that shrinks has less room for the trail.
  if width >= 960 {
    for extra in [500, 0] { tab.resize(width, height + extra) }
    expect_in_sight(tab, parts)
  }

  // The panels are drawn afresh in the other layout.
  tab.resize(if width < 960 { 1280 } else { 800 }, height)
  expect_in_sight(tab, parts)
}

test "a line of output, a test and a call are each in sight, with their reason if it has room" {
  set_time_limit(5m)
  (width, height) = each((1280, 800), (960, 640), (360, 700))
  (name, padding) = ("a_very_long_name".repeat(4), " + 0".repeat(40))
  tab = open_program(
    "def {name}(n); if n{padding} > 0; print(n, \"{"words ".repeat(50)}\"); end; end; "
      + "if true; {name}(1{padding}); end"
  )
  tab.resize(width, height)
  tab.click("Why? Output line 1")
  for parts in [every_part, top_of_working, top_of_working] {
    expect_in_sight(tab, parts)
    expect not tab.overflows_horizontally(css("#step"))
    tab.click(css(".reason button"))
  }
}

// Drags the divider under Output.
fn drag_divider(tab: BrowserTab, distance: F64) {
  divider = css("[role=separator][aria-label*=Output]")
  tab.point_at(divider, 100.0, 0.5)
  tab.pointer_down()
  tab.point_at(divider, 100.0, 0.5 + distance)
  tab.pointer_up()
}

test "in a short window, a followed value's input is in sight" {
  set_time_limit(120s)
  (width, height) = each((960, 640), (1024, 600), (844, 390))
  tab = open_tab("/")
  tab.resize(width, height)
  tab.click("Printed: 255")
  expect tab.texts(css(".working h3")) == ["total(basket) returns 255"]
  expect_in_sight(tab, if width >= 960 { every_part } else { [:heading, :formula] })
}

test "the current row stays in sight when the divider above it is dragged" {
  set_time_limit(120s)
  tab = open_program("s = 0; for i in 1 to 30; s = s + i; end; print(s)")
  tab.click("Printed: 465")
  for _ in 0..12 { tab.click(css(".formula [aria-label^='s:']")) }
  top = tab.bounding_box(css("#step")).y
  drag_divider(tab, 100.0)
  expect tab.bounding_box(css("#step")).y == top + 100.0
  expect shown(tab, Part.row.selector) == "s=171line3,inmainprogramstep37"
  expect_in_sight(tab, every_part)
}

test "after any click, resize or drag, as much of the answer is in sight as has room" {
  set_time_limit(10m)
  terms = each(0, 12, 100)
  tab = open_program("s = 0; for i in 1 to 40; s = s + i{" + 0".repeat(terms)}; end; print(s)")
  tab.click("Printed: 820")
  var rng = random.new(terms)
  for _ in 0..40 {
    has_panes = tab.bounding_box(css("main")).width >= 960.0
    match rng.below(6) {
      0 => tab.resize([360, 844, 960, 1280][rng.below(4)], 390 + rng.below(400))
      1 => tab.resize(
        tab.bounding_box(css("main")).width.to_int_clamped(0, 1280),
        480 + rng.below(300),
      )
      2 if has_panes => drag_divider(
        tab,
        max(tab.bounding_box(css("#step")).height - F64(90 + rng.below(300)), -120.0),
      )
      3 if has_panes =>
        tab.press_in(css("[role=separator][aria-label*=Program]"), ["home", "end"][rng.below(2)])
      4 => tab.click(css(Part.row.selector))
      else => tab.click(css(".formula [aria-label^='s:']"))
    }

    expect_in_sight(tab, [:heading])
  }
}

test "what has no room can be scrolled to" {
  set_time_limit(120s)
  (width, height) = each((960, 640), (844, 390))
  tab = open_program("a = 1; s = a{" + 0".repeat(100)}; print(s)")
  tab.resize(width, height)
  tab.click("Printed: 1")
  expect not is_in_sight(tab, :reason)
  tab.scroll_by(css(".working h3"), 0.0, 2000.0)
  expect is_in_sight(tab, :reason) and is_in_sight(tab, :row)
}

test "on a phone, the keyboard doesn't scroll away from a breakpoint's box" {
  set_time_limit(120s)
  tab = open_tab("/")
  tab.resize(360, 700)
  for target in ["Printed: 255", "Breakpoint on line 9", "Condition for line 9"] {
    tab.click(target)
  }

  tab.resize(360, 500)
  tab.focus("Remove the breakpoint on line 9")
  tab.resize(360, 700)
  expect is_within(tab, "#breakpoint-9", ["main"]) and not is_in_sight(tab, :heading)
}
