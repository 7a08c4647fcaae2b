import test_tabs { BrowserTab, css, open_tab }
import ../helpers/page { current_line, follow, open_program, shown }
import ../helpers/sight { every_part, expect_in_sight }

with test_tabs

test "a wrong turn is retraced, and replaced by another" {
  tab = open_tab("/")
  tab.click("Printed: 255")
  for label in ["sum: 255", "sum: 55", "sum: 15"] { _ = follow(tab, label) }
  tab.click(css(".trail li:nth-child(3) button"))
  expect current_line(tab) == "9" and shown(tab, "#position b") == "13"
  expect shown(tab, ".crumb .value") == "total(basket)=255 sum=255 sum=55 sum=15"

  _ = follow(tab, "prices[2]: 200")
  expect shown(tab, ".crumb .value") == "total(basket)=255 sum=255 basket[2]=200"
  expect tab.texts(css(".crumb[aria-current=true] small")) == ["line 15, in main program"]
}

test "the trail outlasts stepping, and leads back to where it began" {
  tab = open_tab("/")
  for button in ["Printed: 255", "Back into", "Where you started", "Printed: 255"] {
    tab.click(button)
  }

  expect tab.count(css(".crumb")) == 1
  tab.click("Clear")
  expect tab.count(css(".crumb")) == 0 and current_line(tab) == "11"
}

test "a value that didn't feed the row above begins a chain of its own" {
  tab = open_program("a = 1; b = 2; c = a + 5; print(c, b)")
  tab.click("Printed: 6")
  _ = follow(tab, "a: 1")
  for button in ["Where you started", "Printed: 2"] { tab.click(button) }
  expect shown(tab, ".trail li button:not(.crumb), .crumb .value")
    == "Whereyoustartedstep5 c=6 a=1 Whereyoustartedstep5 b=2"
}

test "a value that chose a slot is joined, and each chain leads back to its own click" {
  tab = open_program("b = 2; i = 0; xs = [7]; y = xs[i]; print(y)")
  tab.click("Printed: 7")
  _ = follow(tab, "i: 0")
  for button in ["Step into", "b: 2"] { tab.click(button) }
  expect shown(tab, ".trail ol:first-of-type .value") == "y=7 i=0"
  for (chain, position) in [(1, "6"), (2, "3")] {
    tab.click(css(".trail ol:nth-of-type({chain}) [aria-label='Where you started']"))
    expect shown(tab, "#position b") == position
  }
}

test "an input is joined even if it's clicked after stepping" {
  tab = open_program("a = 1; c = a + 5; print(c)")
  for button in ["Printed: 6", "Run", "a: 1"] { tab.click(button) }
  expect tab.count(css(".trail ol")) == 1 and shown(tab, ".crumb .value") == "c=6 a=1"
}

test "a loop's rows are all kept with their steps, and the last is in sight with its working" {
  set_time_limit(120s)
  tab = open_program("s = 0; for i in 1 to 40; s = s + i; end; print(s)")
  tab.resize(1280, 800)
  tab.click("Printed: 820")
  for _ in 0..20 { tab.click(css(".formula [aria-label^='s:']")) }
  expect shown(tab, ".formula b") == "190 20"
  expect_in_sight(tab, every_part)
  expect shown(tab, ".crumb[aria-current=true]") == "s=210line3,inmainprogramstep41"

  rounds = List.filled_by(21, row => 40 - row)
  expect tab.count(css(".trail ol")) == 1
  expect shown(tab, ".crumb .value") == rounds.map(i => "s={i * (i + 1) / 2}").join(" ")
  expect shown(tab, ".crumb .when") == rounds.map(i => "step{2 * i + 1}").join(" ")
}
