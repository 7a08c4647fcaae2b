# Reviews

## 2027-01-08, at 5666bff

I read the code, and tried the built page in Chromium:

- The ticket's cases 1 to 5 and 8, in both directions. Conditions and watches that fail, change
  type or are lists.
- The ends of 64 bits, lists that hold themselves, odd characters, and empty programs.
- Each limit on a run, 2,000 lines, 9,000 lines of output and a 300 × 300 grid. The slowest took
  about a second.
- Adding, deleting and swapping similar functions under breakpoints.
- Two tabs, Back during a confirmation, full and damaged storage, cut links, a killed browser, fast
  typing, and small windows.

No run gave a wrong value, origin or stop, and none panicked.

### Bugs

**1. Reordering two functions can put a breakpoint in the other function, with no warning.**

Run this as your own program. Set a breakpoint on line 2, and watch `n`. It shows "3 hits in 4
visits", and stops at steps 4, 6 and 8, in `fact`.

    def fact(n)
      if n == 0
        return 1
      end
      return n * fact(n - 1)
    end
    def power(b, n)
      if n == 0
        return 1
      end
      return b * power(b, n - 1)
    end
    print(fact(3))
    print(power(2, 5))

Press Edit, move the six lines of `power` above `fact`, and press Run it.

- Right: the breakpoint is on line 8, still in `fact`, and stops at 4, 6 and 8. README.md says that
  breakpoints move with their lines, the ticket says that the watch moves too, and nothing in `fact`
  was changed.
- Seen: it's on line 2, which is now in `power`. It shows "5 hits in 6 visits", stops at 17, 19, 21,
  23 and 25, and never stops in `fact`.

All eight swaps that I tried, of functions with some lines in common, did this to those lines'
breakpoints. Adding or deleting such a function was fine.

**2. In a short window, a followed value's working is cut off.** This is minor, since it can be
scrolled to.

Open "The bill that's too big" in a window of 1024 × 600, and click the 255 in the output.

- Right: "total(basket) returns 255" is in sight, with its input, `sum` 255. README.md says that the
  current row stays in sight with its working and its reason.
- Seen: the input's value is hidden below the working's edge. At 844 × 390, a phone on its side, the
  heading is scrolled out of sight instead. 1366 × 625 and 375 × 553 were fine.

### For the owner to decide

README.md names each of these, and I saw each happen.

- **A killed browser loses work.** I ran `mine = 42` as my own program, and killed Chromium a second
  later. It reopened with the starter program, and said nothing.
- **A line that's both moved and changed loses its breakpoint,** with what was typed in its boxes,
  and nothing says so. With one on line 1, edit `a = 1; b = 2; c = 3; print(a)` into
  `b = 2; c = 3; a = 5; print(a)`, where a semicolon stands for a new line.
- **An old `#shared-` link that's cut short can open as another program.** One that held
  `x = 1; print(x); x = 12345; print(x)` opened as `x = 1; print(x); x = 12`, with no warning. A
  cut link of today's kind is refused.
- **A long list hides the lists printed after it.** With 250 items in `xs`, `print(xs, [1, 2])` ends
  `200, …] […]`.
