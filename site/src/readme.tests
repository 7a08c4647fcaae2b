// The README's examples run as it shows them.
import test_tabs { css, open_tab }
import ./debugger/output { printed_text }
import ./helpers/page { current_line, follow, run_program, shown, stops_of }
import ./helpers/runs { recorded }

test "the README's tour of Pebble prints what it says" {
  source = """
    def double(n)            # A function sees only its own variables.
      return n * 2
    end
    xs = [4, 5]              # A list's slots count from 0.
    push(xs, double(xs[0]))
    for i in 1 to 2          # This counts 1, 2. To go through a list, write for x in xs.
      if xs[i] % 2 == 0
        print(xs[i], "is even")
      else
        print(xs[i], "is odd")
      end
    end
    """
  expect printed_text(recorded(source)) == ["5 is odd", "8 is even"]
}

const average = """
  marks = [4, 8, 6]
  total = 0
  for mark in marks
    total = mark
  end
  average = total / len(marks)
  print("Average:", average)
  """

test "the README's clicks lead to its mistake, and its breakpoint stops both ways" with test_tabs {
  set_time_limit(120s)
  tab = open_tab("/")
  for button in ["Programs", "Your own program"] { tab.click(button) }
  run_program(tab, average)
  expect shown(tab, ".printed") == "Average:2"

  tab.click("Printed: 2")
  expect current_line(tab) == "6" and tab.texts(css(".working h3")) == ["average becomes 2"]
  expect shown(tab, ".formula .input-value") == "total6 len(marks)3"
  expect follow(tab, "total: 6") == "4: total becomes 6"
  expect shown(tab, ".formula .input-value") == "mark6"

  tab.click("Breakpoint on line 4")
  tab.type("Condition for line 4", "mark > 4")
  expect tab.texts(css(".tally")) == ["2 hits in 3 visits"]
  tab.click("Run")
  expect tab.texts(css("#position")) == ["Step 12 of 12"]
  for (position, change) in [("8", "total8→6"), ("6", "total4→8"), ("0", "")] {
    tab.click("Run back")
    expect shown(tab, "#position b") == position
    expect shown(tab, ".holder:has(.upcoming)") == change
  }

  expect stops_of(tab, "Run") == "6 8"
  run_program(tab, average.replace("total = mark", "total = total + mark"))
  expect shown(tab, ".printed") == "Average:6"
}
