import test_tabs { BrowserTab, css, open_tab }
import ../helpers/page { current_line, open_program, run_program, shown }
import ../language/values { Value }
import ../model/plain { Pause, plain_run }
import ../model/programs { random_program }

with test_tabs

test "a push is drawn as a new slot, and not as a change to one that was popped" {
  tab = open_tab("/#own")
  run_program(tab, "a = [7, 8]; pop(a); push(a, 9)")
  tab.click("Back into")
  expect shown(tab, ".known-list .holder .chip b") == "7"
  expect shown(tab, ".known-list .upcoming") == "→9"
  tab.click(css(".length button"))
  expect current_line(tab) == "2"
}

test "a returned list is drawn with the list inside it, and its slots can be followed" {
  tab = open_program("def pair(a); return [a, [a + 1]]; end; print(pair(4)[0])")
  expect shown(tab, "#position b") == "4" and tab.count(css(".known-list")) == 0
  tab.click("Back into")
  expect shown(tab, ".known-list header .badge") == "list2 list1"
  expect shown(tab, ".known-list .holder b") == "4 list1 5"
  expect tab.texts(css(".known-list h3")) == ["No variable reaches it", "No variable reaches it"]

  tab.click("0: 5")
  expect shown(tab, "#position b") == "2" and current_line(tab) == "2"
  expect shown(tab, ".formula .input-value") == "a4" and tab.count(css(".known-list")) == 0
  for button in ["Step into", "len: 1"] { tab.click(button) }
  expect tab.texts(css(".working h3")) == ["len(list[1]) becomes 1"]
}

fn list_numbers(tab: BrowserTab, selector: Str) -> List<Int> {
  tab.texts(css("{selector} .badge"))
    .map(text => (text.replace("list ", "").to_int() else panic("a badge names a list")) - 1)
}

// This goes by what's on the screen, so it covers any way that This step has of showing a list.
fn expect_shown_lists_drawn(tab: BrowserTab, pause: Pause) {
  named = list_numbers(tab, "#workings").map(list => Value.list(list))
  expect list_numbers(tab, ".known-list header").sorted()
    == pause.lists_from(named + pause.variable_values()).keys().sorted()
}

test "at each step, Lists has just the lists that This step shows or a variable reaches" {
  set_time_limit(5m)

  // In the first, a list is only a call's answer, a new value, an input, a lookup, and then a clue.
  source = each(
    "def f(); return [[1], 2]; end; def g(a, b); end; f(); g([3], f()); x = [f(), f()]; "
      + "x = f()[len(f()) - 1]; x = f() + len(f())",
    random_program(1),
  )
  tab = open_program(source)
  for position, pause in plain_run(source).pauses {
    tab.type("Timeline", "{position}")
    expect_shown_lists_drawn(tab, pause)
  }
}

test "a followed value's lists are drawn, and no others of its step" {
  source = "def f(); return [7]; end; x = [f()[0], f()[0] + 1]"
  tab = open_program(source)
  tab.click("0: 7")
  expect list_numbers(tab, ".known-list header") == [0]
}

test "a list that This step shows is drawn however many others there are" {
  set_time_limit(120s)
  many = "many = []; for i in 1 to 60; push(many, [i]); end"
  tab = open_program("def f(); return [[1]]; end; {many}; x = many[59][0]; f()")
  tab.click("Back into")
  expect list_numbers(tab, ".known-list header") == [62, 61] + List.filled_by(40, list => list)

  for _ in 0..3 { tab.click("Back into") }
  expect list_numbers(tab, "#workings") == [60, 0]
  expect list_numbers(tab, ".known-list header").has(60)
  tab.click("Show more lists")
  expect list_numbers(tab, ".known-list header") == List.filled_by(61, list => list)
  expect not tab.is_visible("Show more lists")
}

test "a list goes by five names at most, and one that's deep inside by its holder's number" {
  tab = open_program("a = [[[7]]]; b = a; c = a; d = a; e = a; f = a")
  expect tab.texts(css(".known-list header > *"))
    == ["list 3", "a, b, c, d, e", "list 2", "a[0]", "list 1", "list 2[0]"]
}
