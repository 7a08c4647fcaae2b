// Helpers for the tests that open the page.
import test_tabs { BrowserTab, css, open_tab }
import ../cases/addresses { shared_address }
import ./runs { with_newlines }

// Opens a link to a program, in which a semicolon stands for a new line.
pub fn open_program(source: Str) -> BrowserTab {
  open_tab("/#{shared_address(with_newlines(source))}")
}

// Types such a program into the editor, in place of the one that's open, and runs it.
pub fn run_program(tab: BrowserTab, source: Str) {
  tab.click("Edit")
  tab.type("Your program", with_newlines(source))
  tab.click("Run it")
}

// The texts of the matching elements, without their spaces, joined by spaces.
pub fn shown(tab: BrowserTab, selector: Str) -> Text {
  tab.texts(css(selector)).map(text => text.replace(" ", "").replace("\n", "")).join(" ")
}

// The number of the current line, or "" at the start and the end.
pub fn current_line(tab: BrowserTab) -> Text {
  tab.texts(css(".listing [aria-current] .gutter")).join("")
}

// Clicks each button in turn, and returns the lines that they go to.
pub fn lines_after(tab: BrowserTab, buttons: [Str]) -> Text {
  var lines = List<Text>()
  for button in buttons {
    tab.click(button)
    lines.push(current_line(tab))
  }

  lines.join(" ")
}

// Presses a button again and again, and returns the steps that it stops at before it's disabled.
pub fn stops_of(tab: BrowserTab, button: Str) -> Text {
  var stops = List<Text>()
  loop {
    tab.click(button)
    if tab.is_disabled(button) { return stops.join(" ") }
    stops.push(shown(tab, "#position b"))
  }
}

// The label of a breakpoint's second box.
pub fn watch_box(line: Int) -> Text { "And this changed, for line {line}" }

// What the notice says of each breakpoint that an edit disturbed.
pub fn notices(tab: BrowserTab) -> List<Text> { tab.texts(css(".breakpoint-notice li")) }

// Clicks a value in the working, and returns the line that it leads to and what happens there.
pub fn follow(tab: BrowserTab, label: Str) -> Text {
  tab.click(css(".working [aria-label='{label}']"))
  "{current_line(tab)}: {tab.texts(css(".working h3")).join("; ")}"
}

// The current step, and what's said under "Ran because".
pub fn because(tab: BrowserTab) -> Text {
  said = tab.texts(css(".reason :is(.outcome, code, p)")).join(" | ")
  "{shown(tab, "#position b")}: {said}"
}

pub fn says_chain_ends(tab: BrowserTab) -> Bool {
  tab.has_text(css("#step"), "the chain ends here")
}
