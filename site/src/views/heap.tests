import test_tabs { css, open_tab }
import ../app { current_line, open_program, shown }
import ./editor { run_program }

with test_tabs

test "a push is drawn as a new slot, and not as a change to one that was popped" {
  tab = open_tab("/#own")
  run_program(tab, "a = [7, 8]; pop(a); push(a, 9)")
  tab.click("Back into")
  expect shown(tab, ".known-list .holder .chip b") == "7"
  expect shown(tab, ".known-list .upcoming") == "→9"
  tab.click(css(".length button"))
  expect current_line(tab) == "2"
}

test "a returned list is drawn with the list inside it, and its slots can be followed" {
  tab = open_program("def pair(a); return [a, [a + 1]]; end; print(pair(4)[0])")
  expect shown(tab, "#position b") == "4" and tab.count(css(".known-list")) == 0
  tab.click("Back into")
  expect shown(tab, ".known-list header .badge") == "list2 list1"
  expect shown(tab, ".known-list .holder b") == "4 list1 5"
  expect tab.texts(css(".known-list h3")) == ["No variable reaches it", "No variable reaches it"]

  tab.click("0: 5")
  expect shown(tab, "#position b") == "2" and current_line(tab) == "2"
  expect shown(tab, ".formula .input-value") == "a4" and tab.count(css(".known-list")) == 0
  for button in ["Step into", "len: 1"] { tab.click(button) }
  expect tab.texts(css(".working h3")) == ["len(list[1]) becomes 1"]
}
