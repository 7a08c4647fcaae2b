# Hindsight

A debugger that rewinds. It runs Pebble, a tiny language of whole numbers, lists, loops and
functions, and records every step. You can then go through the run in either direction, and click
any value to travel to the line that made it.

It's a web page with no server, written in Stet. Stet's pages are experimental, and this one has
only been tried in Chromium.

    stet run --watch    # serves it at http://127.0.0.1:8080, with Node 22.15 or later
    stet test           # runs the tests, some of them in Chromium; --scripts adds forced colors
    stet prove          # proves the claims
    stet release        # writes the site to site/dist

## Using it

- **Follow a value.** Click one in the output, the stack or a list, or click a name in the program.
  You arrive just before it's written. The values that fed it turn teal, and can be clicked in turn.
  Your trail leads back.
- **Ask why a line ran.** This step gives the test or the call that it "Ran because" of, which is
  followed like a value. So is a line of output, by its words or its "Why?".
- **Ask why one didn't.** A line that never began is dimmed. Its "Why not?" follows the test that
  turned away from it, or says why there's none.
- **Step** into, over or out of calls, forward or backward, or drag along the timeline of calls.
- **Set a breakpoint** by clicking a line's number, and give it a condition such as `xs[i] > 9`.
  Put a value such as `best` in its second box, "and this changed", and it stops only where that
  differs from the last value that it saw on that line, in whichever call.
- **Solve a case.** Programs has six with a mistake to find and mend, and a place for your own.
- **Edit** opens the editor, beside a guide to the whole language. Your work is kept in the browser,
  and Share copies a link that holds the program. Help lists the keys.

## Where the brief is silent

- Stepping over or out also stops at a breakpoint hit, in both directions. Clicking a value or the
  timeline doesn't.
- A breakpoint is hit as its line begins, and not again when a call in that line returns. A
  condition can use `len` but no other function, and can't make a list. If it can't be checked, as
  when its variable has no value yet, it doesn't stop, and the page says why.
- A watched value allows what a condition does, and is worked out as its line begins, even where the
  condition is false or can't be checked. The first one that's seen isn't a change. A visit at which
  it can't be worked out, or is a whole list, is skipped, and the last one that was seen is kept.
- "The last value" always means the last in the run, however you travel, so both directions have the
  same hits. A number always differs from `true` or `false`.
- A breakpoint is drawn as a diamond if either of its boxes is filled in.
- A breakpoint never stops if either box can't be read. Each complaint begins with its box's name,
  and counts that box's skipped visits, whatever the other box says. It gives the first one's reason.
  Whole lists are counted apart, so that another reason can't hide their advice.
- A row of the trail is joined to the one above only if it fed that row, is under its "Looked up
  with", or is its step's reason. Any other row begins a new chain, whose "Where you started" leads
  to the step where that row was clicked. Each row gives its step.
- After a click, a resize or a drag of a divider, the followed working, its reason and the current
  row are in sight. To leave room for that, long text in a row or a reason is clipped. Where they
  can't all fit, the working comes first, from its top, and the rest can be scrolled to. On a narrow
  screen, a change of height while you're in a breakpoint's box is taken for a keyboard, and ignored.
- A followed call shows the workings of its arguments, and a followed line of output those of its
  values. Their inputs are what fed it.
- This step says "It calls seven()" of any step that calls one of the program's functions with no
  arguments, after whatever else that step does. `print` and `len` don't count as calls there, and
  nor does a call that a limit refused.
- A test *decides* a line if, by the text alone, just one of its outcomes is bound to lead there later
  in the same call. A function's `end` is a line like any other, which a `return` skips.
- Where a program stopped, the reason is that of the last step that it took. So a loop's test that
  came out just before a cut-off isn't given as its own reason.
- "Why not?" takes the run's last test that decides the line, directly or through dimmed test lines.
  That test came out away from the line if its outcome isn't bound to lead to the line or to one of
  those. So a test that was leading to a dimmed test when the program stopped isn't followed, even if
  its other outcome leads straight to the line. A test line that began and never came out isn't
  dimmed, so nothing is decided through it.
- In a stretch of dimmed lines, only the first spells out "Why not?". The rest have a "?" that does
  the same, and is spelled out when it's pointed at or has the focus.
- Lists draws each list that a variable reaches, and each that This step shows by number and that
  already exists, with the lists inside it. The trail's rows don't count. Each is drawn once, as it
  is before the step, and one that no variable reaches says so and comes first. "Show more lists"
  holds back those past the first 40 in reach or inside, but never one that This step shows.
- With the browser's forced colors on, the current line and the running call have a thick outline,
  and a waiting line a dashed one. A value that feeds the step is filled, one that only chose a slot
  is dashed, and the followed one has a double border. The timeline's bars are outlined.
- A parameter's origin is the call that passed it. Writing the same value again is still a write.
- A copy's slots and length are fed by the original's. A printed `[]` leads to the line that left it
  empty, and a line of output spells out about 200 of its lists' items.
- Lists are shared, and a function sees only its own variables. Numbers have 64 bits, an overflow
  stops the program, and division rounds toward zero.
- For `+=`, `-=`, `*=`, `/=`, `%=` and `elif`, the editor says what to write instead. `elif` can still
  be a name. It says that `print` gives no value wherever a line uses one from it, as `print(1) + 2`
  does too.
- A run is cut off at 20,000 steps or 200 nested calls, or sooner if it makes a great many values or
  its calls are nested in much other code. What had run can still be debugged. The message says
  which limit was met, and that the program may never end or may just be too big for this page. For
  nested code, it also gives the number of calls reached, and says that a call on a line of its own,
  inside fewer blocks, takes less room.
- A program opens at the end of its run, where a wrong answer shows.
- After an edit, in the main program and in each function whose name remains, the lines above its
  first change and below its last keep their breakpoints, if they can still hold one, and no
  breakpoint moves out of it. Indentation isn't a change, and nor is a blank line or one with only a
  comment. Where lines repeat, one that could count as either above or below counts as above.
- Any other breakpoint is placed by a guess from its line's text, and a guess can still be wrong.
  A notice names each one that was removed, or whose line's number and text both differ from before.
  So a wrong guess that keeps the number or the text isn't named.
- That notice is saved with its program, so it outlasts a reload and shows in each of its tabs. It
  goes when it's dismissed, another edit is run, or one of those tabs turns to another program.
  "Restore the original" is an edit too.
- A shared link leaves breakpoints out. It has a checksum, so a damaged one is refused. A link that
  begins `#shared-` has none, and opens if what it holds can be parsed.
- After "Your own program", Programs lists each shared program for as long as its text or draft
  differs from its link's. Breakpoints don't count, and a damaged link's text counts as empty. Its
  name is "Shared: " and the first 30 characters of the first nonblank line, trimmed, of its latest
  text, or else "empty". They're sorted by name, ignoring capitals, and two may have the same one.
- All of a browser's tabs share one draft of each program, and an open editor follows it.
- A browser that's killed can lose its last minute of saves.

## Its rules

The page runs a program once and records it. Most of the proofs are about what's read from that
recording, and hold for any recording. A *write* is one value that it remembers: a variable, a slot,
a list's length, a test's outcome, or a value that's returned or printed.

These are only tested, and the rules below rest on them:

- **That the recording is right:** that the interpreter runs the right lines and calls, writes to the
  right places, and notes the right inputs. Random programs that use all of Pebble are compared, at
  every write and step, with a plain interpreter that shares only the parser (model/).
- **Reading text:** parsing a program or a breakpoint's boxes, and drawing the flowchart of which
  line can follow which. What's found from the flowchart is compared, on random programs, with a
  model that has none (model/deciding.tests).
- **The page itself:** what each button and click asks of the proved code, all that's drawn, saving
  and sharing. A script checks that what color marks also shows in forced colors (test/).

No proof rules out a panic, so indexes are checked as the page runs. REVIEWS.md has the reviews.

**Running backward stops at exactly the same breakpoint hits as running forward, in reverse order.**

- Proved: running forward from the start stops at each hit in order and nowhere else, and running
  back from the finish stops at the same ones in reverse (debugger/symmetry.stet). No kind of step
  skips a hit (debugger/travel.stet).

**A breakpoint stops exactly where its condition holds and its watched value has changed.**

- Proved: it's hit exactly when its line begins and both boxes allow it. A blank box always does. A
  condition must be true just then, in the running call. A watched value must differ from the last
  one that was seen on that line, in whichever call. A whole list, or a value that can't be worked
  out, doesn't count as seen (debugger/breakpoints.stet, debugger/watches.stet).
- Proved: a watched value that has been the same at every visit so far never stops the run, and
  breakpoints that watch nothing go by their conditions alone.
- Proved: an expression means the same in a box as in the program. If it makes no list and calls
  only `len`, both get the same value or both fail, unless the run is cut off
  (running/expressions.stet, running/meaning.stet).
- Only tested: the counts of hits and visits, the complaints, and that breakpoints saved before
  there was a second box open with it blank. On random programs, the stops, the counts and a watch's
  skipped visits are compared with a plain debugger's (model/stopping.tests).

**An edit never removes a breakpoint without saying so, and never moves one out of the main program
or a function whose name remains. There, lines above the first change and below the last keep their
breakpoints and both boxes, if they can still hold one.**

- Proved: no line is moved out of such a part, and those lines go to the ones that are as far from
  its top or its bottom (debugger/line_moves.stet). The breakpoints are then just those whose lines
  became lines that can run, each with both its boxes (debugger/document.stet).
- Proved: the notice names each breakpoint, unless one with the same boxes is on a line with its
  number or its text. It calls as many removed as have gone.
- Only tested, on random edits (model/editing.tests): which function a line is in and whether it can
  run, that blank lines and comments aren't changes, and that no two breakpoints end up on one line.
  So is the notice's naming no others, and its giving the right text and new number.

**Stepping into, over and out land where they should, in both directions.** All six are proved. A
hit or an end of the run cuts any of them short (debugger/travel.stet, debugger/landing.stet).

| | Forward | Backward |
|-|-|-|
| Into | The next step | The previous step |
| Over | The next line that this very call begins, or else out | The last one that it began, or else out |
| Out | The calling line, just after this very call returns | The step that made this call |

**A value's origin is the latest write to that particular variable or list slot, even when recursive
calls share a name.**

- Proved: the origin of a variable or a slot is the latest earlier write to it, and there's none only
  if it hadn't been written. A later write, or one to another call's variable, never changes that
  (history/ledger.stet). Following it goes to the step that made the write. A new call begins with no
  variables (history/recording.stet).
- Proved: the stack has the running call and all its callers, with every variable that has a value.
  A list has all its slots, up to the number asked for. Each has that origin, and its arrow shows
  the last value that this step writes to it (debugger/inspection.stet).
- Proved: the values to light up are exactly those that the interpreter noted as feeding the write,
  or as choosing its slots (debugger/explanation.stet).
- Only tested, on random programs: that each working comes to its value, and that a chain ends only
  at a value that's written in its line.
- Only tested, by examples: where a printed value leads, which call a name in the program belongs
  to, what an input is called, a crash's clues, and the slot that a push is about to add.

**This step never says that a step makes no new value when it makes a call.**

- Proved: a step is found to make nothing exactly when the recording has no call and no write for it
  (debugger/explanation.stet).
- Only tested: that the sentence is shown only then, and which call "It calls" gives.

**A step's reason is the latest earlier test in that very call that decides its line, or else the
step that made the call, even when recursive calls run the same lines.**

- Proved: a test is found to decide a line exactly when, by the flowchart, just one of its outcomes
  is bound to lead there before the call ends (language/flowchart.stet).
- Proved: the reason is the latest such test, or else the call, or none in the main program. It's
  always at an earlier step (debugger/reasons.stet).
- Proved: following a call or a line of output goes to the step that made or printed it, and explains
  just its own arguments or values (debugger/leads.stet).
- Only tested: that a test that came out away from a line is never given as its reason.

**Of the lines that can be dimmed, exactly those that never began are, and "Why not?" only leads to a
test that came out away from the line.**

- Proved: a line that can run is dimmed exactly when no step began it. A function's `end` never is
  (debugger/why_not.stet).
- Proved: "Why not?" looks at the last test that decides the line, directly or through dimmed lines,
  and follows it exactly when it came out away. It never follows one that was bound to lead to the
  line, and never says that a function wasn't called when it was.
- Only tested: which lines can run, which sentence is shown when there's no test to follow, and that
  a program that finished is never said to have stopped.

**Two rows of the trail are joined exactly when the lower fed the upper, was used to look it up, or
is its step's reason.**

- Proved: the trail has every row once, in order, and joins just those (debugger/trail.stet).
- Proved: following something new adds its row, and drops only the rows below the current one, however
  long the trail is. Following something that already has a row changes none.
- Only tested: that as much of the working, its reason and the current row is in sight as has room,
  after random clicks, resizes and drags, in windows down to 360 wide and 390 high.

**Every existing list that This step shows by number is drawn, and each slot leads to its latest
write.**

- Proved: given the values that a step shows, each existing list among them is picked to be drawn,
  however many others there are (debugger/drawn_lists.stet). Its slots' origins are proved as above.
- Only tested: finding those values, that inner lists and those that a variable reaches are drawn,
  that none is drawn twice, and which have no names.

**Every program that you've changed can be reached from Programs.**

- Proved: of the shared programs that are saved, the menu is given exactly those whose text or draft
  differs from what their link opens (cases/shared_work.stet).
- Only tested: which addresses are links and what they open, that all other work is saved under a case
  or "Your own program", the entries' names and order, and that each opens its program.

**No run makes more than 250,000 writes.**

- Proved, of any program (running/statements.stet).
- Only tested: the limits on steps and calls, the cut-offs' messages, and that ordinary recursion gets
  its 200 calls and ordinary arithmetic its 20,000 steps.

## The code

It's all in site/src, where only state/, views/ and app.stet have vars or views.

| Folder | What's in it |
|-|-|
| language/ | Pebble's tokens, syntax and parser, and a program's flowchart |
| history/ | The ledger, and the recording of a run |
| running/ | The interpreter, which makes a recording |
| debugger/ | Travel, breakpoints and how edits move them, what there is to see at a step, and why a line did or didn't run |
| cases/ | The programs that come with the page, and those that are shared |
| model/ | For tests alone: random programs and edits, a plain interpreter, and the checks that use them |
| state/, views/ | The page |

Of Stet's parts, it uses the look, icons, panes, code_view's `CodeField`, dialog, menus, floating,
toasts, tooltips and shortcuts. It leaves these:

- code_view's `Code` and `Lines`, which have no place for breakpoints in the gutter or for names
  that can be clicked. The editor can't be taught Pebble either, so it borrows Python's colors.
- toasts for the notice about breakpoints, which has to outlast a reload and go with its program.
- menus' `Popover` for "Why not?", since that button often travels and opens nothing. Its sentence is
  in a floating panel.
- data_table, since the stack and the lists are drawings, with nothing to sort or filter.
- tree_view, since the calls are drawn against time, and the trail's chains don't branch.
