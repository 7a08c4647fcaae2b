# Reviews

The bugs below have all been fixed, and so have high-contrast mode, the message about `print` and the
silent loss of a breakpoint. The owner chose to leave a killed browser's saves, old links and long
lists as they are.

## 2027-01-08, at 5666bff

I read the code, and tried the built page in Chromium:

- The ticket's cases 1 to 5 and 8, in both directions. Conditions and watches that fail, change
  type or are lists.
- The ends of 64 bits, lists that hold themselves, odd characters, and empty programs.
- Each limit on a run, 2,000 lines, 9,000 lines of output and a 300 × 300 grid. The slowest took
  about a second.
- Adding, deleting and swapping similar functions under breakpoints.
- Two tabs, Back during a confirmation, full and damaged storage, cut links, a killed browser, fast
  typing, and small windows.

No run gave a wrong value, origin or stop, and none panicked.

### Bugs

**1. Reordering two functions can put a breakpoint in the other function, with no warning.**

Run this as your own program. Set a breakpoint on line 2, and watch `n`. It shows "3 hits in 4
visits", and stops at steps 4, 6 and 8, in `fact`.

    def fact(n)
      if n == 0
        return 1
      end
      return n * fact(n - 1)
    end
    def power(b, n)
      if n == 0
        return 1
      end
      return b * power(b, n - 1)
    end
    print(fact(3))
    print(power(2, 5))

Press Edit, move the six lines of `power` above `fact`, and press Run it.

- Right: the breakpoint is on line 8, still in `fact`, and stops at 4, 6 and 8. README.md says that
  breakpoints move with their lines, the ticket says that the watch moves too, and nothing in `fact`
  was changed.
- Seen: it's on line 2, which is now in `power`. It shows "5 hits in 6 visits", stops at 17, 19, 21,
  23 and 25, and never stops in `fact`.

All eight swaps that I tried, of functions with some lines in common, did this to those lines'
breakpoints. Adding or deleting such a function was fine.

**2. In a short window, a followed value's working is cut off.** This is minor, since it can be
scrolled to.

Open "The bill that's too big" in a window of 1024 × 600, and click the 255 in the output.

- Right: "total(basket) returns 255" is in sight, with its input, `sum` 255. README.md says that the
  current row stays in sight with its working and its reason.
- Seen: the input's value is hidden below the working's edge. At 844 × 390, a phone on its side, the
  heading is scrolled out of sight instead. 1366 × 625 and 375 × 553 were fine.

### For the owner to decide

README.md names each of these, and I saw each happen.

- **A killed browser loses work.** I ran `mine = 42` as my own program, and killed Chromium a second
  later. It reopened with the starter program, and said nothing.
- **A line that's both moved and changed loses its breakpoint,** with what was typed in its boxes,
  and nothing says so. With one on line 1, edit `a = 1; b = 2; c = 3; print(a)` into
  `b = 2; c = 3; a = 5; print(a)`, where a semicolon stands for a new line.
- **An old `#shared-` link that's cut short can open as another program.** One that held
  `x = 1; print(x); x = 12345; print(x)` opened as `x = 1; print(x); x = 12`, with no warning. A
  cut link of today's kind is refused.
- **A long list hides the lists printed after it.** With 250 items in `xs`, `print(xs, [1, 2])` ends
  `200, …] […]`.

## 2027-01-08, second review, at 9b08b04

The code hasn't changed, so all of the above still stands. I tried the built page in Chromium, where
that review didn't look:

- The ticket's cases 6 and 7, which pass.
- 200 random programs, against an interpreter that shares nothing with the page, not even the parser.
  I compared each run's length, its stops in both directions with random conditions and watches, and
  at a dozen of its steps the stack, the slots, a click's origin and a button. All agreed.
- Some twenty everyday edits under breakpoints: mending, renaming, and adding or removing a block.
- Coming Back to the page after another tab's edit, blocked storage, sharing a shared program, a site
  in a subfolder, Undo, Japanese input, Python habits, the keys after each kind of click, touch on
  the timeline, a trail of 300 rows, 9,000 slots drawn at once, and high-contrast colors.

Nothing panicked. Below, a semicolon stands for a new line, and each edit is made by Edit and Run it.

### Bugs

**3. Putting a function's body in an `if` deletes the breakpoint on its `end`, with no warning.**

Run `def show(n); print(n); end; show(1); show(2)`. Set a breakpoint on line 3, the `end`, and watch
`n`. It stops at step 7. Edit that into
`def show(n); if n > 0; print(n); end; end; show(1); show(2)`.

- Right: it's on line 5, still watches `n`, and stops at step 9. README.md says that breakpoints move
  with their lines, and that only one that's "both moved and changed" may be lost. This line wasn't
  changed.
- Seen: there's no breakpoint, what was typed in its box is gone, and Run goes to the finish.

Adding an `if` or a loop at the end of a body, or taking an `if` away, did the same when a later
line was edited too.

**4. Editing lines where they stand can delete a breakpoint, or move it to other code, with no
warning.** Unlike in bug 1, no line is moved, added or removed.

- Run `a = 0; b = 0; a = a + 1; a = a + 1; print(a, b)`, with a breakpoint on line 4. Mend line 3 to
  `b = b + 1`.
  - Right: it stays on line 4, which wasn't touched, and stops at step 4.
  - Seen: it's gone.
- In "The evil twin", set one on line 18, `push(merged, right[j])`. In one edit, rename the variables
  `k` to `m`, `j` to `k`, and `i` to `j`, which leaves the run as it was.
  - Right: it stays on line 18, and stops at steps 80, 154, 192, 200 and 204, as before.
  - Seen: it's on line 15, `push(merged, left[j])`, in the other branch of the `if`, and stops at 64,
    84, 170, 188 and 196. Its tally still says "5 hits in 5 visits". One on line 14 is deleted.

**5. This step says that an assignment "makes no new value".** This is minor.

Run `def seven(); return 7; end; x = seven(); print(x)`, and go to step 1, on `x = seven()`.

- Right: it says that the line calls `seven()`, or at least doesn't deny that it makes a value. Step
  over gives `x` the value 7.
- Seen: "This line is about to run. It makes no new value." It says the same of `xs[0] = f() + 1`,
  `if f() > 1` and `print(f())`, whose calls have no arguments either.

### For the owner to decide

README.md names neither of these.

- **In high-contrast mode, the listing doesn't mark the current line.** With Chromium's forced colors
  emulated, at step 9 of "The bill that's too big", line 9 looks like any other. The slot that feeds
  the step isn't lit in Lists either, and the timeline's bars are reduced to their titles.
- **`return print(x)` is refused with "There's no function called print."** So is `y = print(1)`.
  Refusing is fair, but a beginner who has just used `print` isn't told that it needs its own line.
