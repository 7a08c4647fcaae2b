import test_tabs { css, open_tab }
import ../helpers/page { current_line, shown }

with test_tabs

test "the timeline draws the calls, the hits and the jumps where they happened" {
  tab = open_tab("/")
  expect tab.texts(css(".bar")) == ["main program", "discounted(200, 25)", "total(basket)"]

  // discounted runs steps 3 and 4 of 17, and its bar reaches half a step past each.
  (whole, bar) = (tab.bounding_box(css(".bars")), tab.bounding_box(css(".shade-1")))
  expect (bar.x - whole.x - whole.width * 2.5 / 17.0).abs() < 1.0
  expect (bar.width - whole.width * 2.0 / 17.0).abs() < 1.0

  tab.click("Breakpoint on line 2")
  expect tab.attribute(css("path.hit"), "d") == "M17.6 8.2v0.01"
  tab.click("Printed: 255")
  expect tab.attribute(css("path.hop"), "d") == "M100.0 10C100.0 -2 88.2 -2 88.2 10"
}

test "dragging along the timeline goes to the step under the pointer" {
  tab = open_tab("/")
  width = tab.bounding_box(css(".bars")).width
  tab.point_at("Timeline", width * 9.0 / 17.0, 40.0)
  tab.pointer_down()
  expect shown(tab, "#position b") == "9"
  tab.point_at("Timeline", width * 3.0 / 17.0, 40.0)
  tab.pointer_up()
  expect current_line(tab) == "2"
  tab.press("right")
  expect shown(tab, "#position b") == "4"
}

test "the playhead stands at the current step" {
  tab = open_tab("/")
  tab.set_reduced_motion(true)
  tab.type("Timeline", "5")
  (whole, future) = (tab.bounding_box(css(".bars")), tab.bounding_box(css(".future")))

  // The playhead is two pixels wide.
  expect (future.x + 1.0 - whole.x - whole.width * 5.0 / 17.0).abs() < 1.0
}
