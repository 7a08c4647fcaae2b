import test_tabs { css, open_tab }

with test_tabs

test "on a phone, the page fits and a followed value's working is in sight" {
  tab = open_tab("/#twins")
  tab.resize(360, 700)
  tab.click(css(".printed button:nth-of-type(5)"))
  expect not tab.overflows_horizontally(css("html")) and not tab.overflows_horizontally(css("main"))
  expect tab.bounding_box(css(".formula")).overlaps(tab.bounding_box(css("main")))
}

test "a long program scrolls to its current line" {
  tab = open_tab("/#twins")
  tab.click("Back into")
  expect tab.bounding_box(css("#gutter-41")).overlaps(tab.bounding_box(css(".listing")))
}
