import test_tabs { BrowserTab, css, open_tab }
import ../cases/addresses { case_at, shared_address }
import ../helpers/page { current_line, follow, open_program, run_program, shown }

with test_tabs

const solved = "Solved! It now prints what it should."

test "mending a case solves it, and each program keeps its own changes" {
  set_time_limit(120s)
  tab = open_tab("/")
  tab.click("Breakpoint on line 3")
  run_program(tab, cases.all[0].source.replace("percent / 100 * price", "price * percent / 100"))
  expect tab.has_text(css(".case"), solved)

  tab.click("Next program")
  expect shown(tab, ".printed") == "Before:[72,85,58] After:[72,85,58]"
  expect shown(tab, ".gutter[aria-pressed=true]") == ""

  tab.back()
  expect shown(tab, ".printed") == "Topay:205" and shown(tab, ".gutter[aria-pressed=true]") == "3"
  for button in ["Restore the original", "Restore"] { tab.click(button) }
  expect shown(tab, ".printed") == "Topay:255" and not tab.has_text(css(".case"), solved)
}

test "a restored program opens at the end of its run" {
  tab = open_tab("/")
  tab.click("Printed: 255")
  run_program(tab, "print(1)")
  for button in ["Restore the original", "Restore"] { tab.click(button) }
  expect tab.texts(css("#position")) == ["Step 17 of 17"]
}

type WayBack = menu | history | editor | other_tab

test "however a program is come back to, it opens at the end with no trail" {
  set_time_limit(120s)
  tab = open_tab("/")
  tab.click("Printed: 255")
  match WayBack.all[each(0..WayBack.all.size)] {
    :menu => for button in ["Programs", "The evil twin", "Programs", "The bill that's too big"] {
      tab.click(button)
    }
    :history => {
      for button in ["Programs", "The evil twin"] { tab.click(button) }
      tab.back()
    }
    :editor => for source in ["print(1)", cases.all[0].source] { run_program(tab, source) }
    :other_tab => {
      other = open_tab("/")
      for source in ["print(1)", cases.all[0].source] { run_program(other, source) }
    }
  }

  expect tab.texts(css("#position")) == ["Step 17 of 17"] and tab.count(css(".crumb")) == 0
}

test "a draft stays with its own program" {
  tab = open_tab("/")
  tab.click("Edit")
  tab.type("Your program", "half =")
  for button in ["Programs", "Your own program", "Edit"] { tab.click(button) }
  expect tab.value("Your program") == cases.own.source
  for button in ["Programs", "The bill that's too big", "Go on editing"] { tab.click(button) }
  expect tab.value("Your program") == "half ="
}

test "in a recursion, each call's variable leads to that call's own write" {
  tab = open_tab("/#stairs")
  expect tab.count(css(".bar.shade-1")) == 15
  for button in ["Breakpoint on line 4", "Run back"] { tab.click(button) }
  expect shown(tab, ".frame h3") == "ways(1) ways(3) ways(5) mainprogram"

  // Two other calls have written a `small` since ways(5) did.
  tab.click(css(".frame:nth-child(3) [aria-label^=small]"))
  expect current_line(tab) == "6" and shown(tab, ".frame h3") == "ways(5) mainprogram"
  expect shown(tab, ".formula") == "ways(4)3"
}

test "a crash keeps its stack, and its clues can be followed" {
  tab = open_tab("/#search")
  expect tab.is_visible("sorted has no slot 6. Its slots go from 0 to 5.")
  expect current_line(tab) == "7" and shown(tab, ".frame h3") == "find(primes,17) mainprogram"
  expect follow(tab, "middle: 6") == "6: middle becomes 6"
  expect follow(tab, "high: 6") == "4: high becomes 6"
}

test "the prime suspect's story leads to its mistake" {
  set_time_limit(120s)
  tab = open_tab("/")
  for button in ["Programs", "The prime suspect", "Why? Output line 2"] { tab.click(button) }
  tab.click(css(".reason button"))
  expect follow(tab, "is_prime(7): false") == "9: is_prime(7) returns false"
  expect follow(tab, "prime: false") == "6: prime becomes false"
  for _ in 0..2 { tab.click(css(".reason button")) }
  expect current_line(tab) == "4" and shown(tab, ".formula") == "d6+1<=n7"
  expect tab.count(css(".trail ol")) == 1
}

test "the last case gives its answer and a hint until it's mended, and then leads to your own" {
  set_time_limit(120s)
  tab = open_tab("/#prime")
  expect tab.is_visible("It should have printed")
  expect tab.texts(css("samp")) == ["9 is not prime 7 is prime"]
  tab.click("Hint")
  expect tab.is_visible(
    "Every number divides itself. Where should the loop stop? Press Edit to mend it."
  )
  tab.press("escape")

  run_program(tab, case_at("prime").source.replace("2 to n", "2 to n - 1"))
  expect not tab.is_visible("It should have printed") and not tab.is_visible("Hint")
  tab.click("Next program")
  expect tab.texts(css(".case strong")) == ["Your own program"]
}

test "a shared link opens the same program in another browser" {
  tab = open_tab("/#own")
  run_program(tab, `print("é?", 6 * 7)`)
  tab.click("Share")
  link = tab.copied() else panic("nothing was copied")
  expect link.starts_with("http")
  address = "/#{link.cut('#').1 else ""}"
  friend = open_tab(address, browser: "friend")
  expect shown(friend, ".printed") == "é?42"
  friend.visit(address[..address.size - 4])
  expect friend.is_visible("A damaged link")
}

// The names that Programs has after "Your own program".
fn shared_names(tab: BrowserTab) -> List<Text> {
  tab.click("Programs")
  names = tab.texts(css("[role=menuitemradio]"))
  tab.press("escape")
  expect names[6] == "Your own program"
  names[7..]
}

test "a shared program is under Programs for as long as it differs from its link" {
  set_time_limit(120s)
  tab = open_program("# Homework 3; print(1)")
  tab.click("Breakpoint on line 2")
  expect shared_names(tab) == []

  run_program(tab, "# Homework 3; print(2)")
  for button in ["Programs", "The evil twin"] { tab.click(button) }
  tab.reload()
  expect shared_names(tab) == ["Shared: # Homework 3"]
  for button in ["Programs", "Shared: # Homework 3"] { tab.click(button) }
  expect shown(tab, ".printed") == "2" and shown(tab, ".gutter[aria-pressed=true]") == "2"

  for button in ["Restore the original", "Restore"] { tab.click(button) }
  expect shared_names(tab) == []
}

test "whatever address a program was changed at, Programs leads back to the change" {
  set_time_limit(5m)
  is_run = each(true, false)
  (tab, other) = (open_tab("/"), open_tab("/"))

  // After the two links come an old one, two damaged ones, and an address that opens the first
  // case.
  var written = List<Text>()
  for address in [
    shared_address("print(1)"), shared_address(""), "shared-cHJpbnQoMSk=", "program-cut",
    "program-%2541%20é#?", "nowhere", "twins", "own",
  ] {
    // They all begin alike, so the shared ones have the same name.
    text = "# Mine\nprint({100 + written.size})"
    tab.visit("/#{address}")
    tab.click("Edit")
    tab.type("Your program", text)
    if is_run { tab.click("Run it") }
    written.push(text)
  }

  var found = List<Text>()
  for item in 1..=7 + shared_names(other).size {
    other.click("Programs")
    other.click(css("[role=menuitemradio]:nth-of-type({item})"))
    other.click(css("[aria-label=Program] > header button"))
    found.push(other.value("Your program"))
  }

  expect found.filter(text => text.starts_with("# Mine")).sorted() == written
}

test "shared programs that were saved before they were listed are listed too" {
  tab = open_tab("/")
  tab.store(
    :local,
    "hindsight",
    `{"documents":{"shared-cHJpbnQoNDIp":{"source":"print(43)","breakpoints":[]}}}`,
  )
  tab.reload()
  for button in ["Programs", "Shared: print(43)"] { tab.click(button) }
  expect shown(tab, ".printed") == "43" and tab.address() == "/#shared-cHJpbnQoNDIp"
}
