# Hindsight

A debugger that rewinds. It runs Pebble, a tiny language of whole numbers, lists, loops and
functions, and records every step. You can then go through the run in either direction, and click
any value to travel to the line that made it.

It's a web page with no server, written in Stet. Stet's pages are experimental, and this one has
only been tried in Chromium.

    stet run --watch    # serves it at http://127.0.0.1:8080, with Node 22.15 or later
    stet test           # runs the tests, some of them in Chromium
    stet prove          # proves the claims
    stet release        # writes the site to site/dist

## Using it

- **Follow a value.** Click one in the output, the stack or a list, or click a name in the program.
  You arrive just before it's written. The values that fed it turn teal, and can be clicked in turn.
  Your trail leads back.
- **Ask why a line ran.** This step gives the test or the call that it "Ran because" of, which is
  followed like a value. So is a line of output, by its words or its "Why?".
- **Ask why one didn't.** A line that never began is dimmed. Its "Why not?" follows the test that
  turned away from it, or says why there's none.
- **Step** into, over or out of calls, forward or backward, or drag along the timeline of calls.
- **Set a breakpoint** by clicking a line's number, and give it a condition such as `xs[i] > 9`.
  Put a value such as `best` in its second box, "and this changed", and it stops only where that
  differs from the last value that it saw on that line, in whichever call.
- **Solve a case.** Programs has six with a mistake to find and mend, and a place for your own.
- **Edit** opens the editor, beside a guide to the whole language. Your work is kept in the browser,
  and Share copies a link that holds the program. Help lists the keys.

## Where the brief is silent

- Stepping over or out also stops at a breakpoint hit, in both directions. Clicking a value or the
  timeline doesn't.
- A breakpoint is hit as its line begins, and not again when a call in that line returns. A
  condition can use `len` but no other function, and can't make a list. If it can't be checked, as
  when its variable has no value yet, it doesn't stop, and the page says why.
- A watched value allows what a condition does, and is worked out as its line begins, even where the
  condition is false or can't be checked. The first one that's seen isn't a change. A visit at which
  it can't be worked out, or is a whole list, is skipped, and the last one that was seen is kept.
- "The last value" always means the last in the run, however you travel, so both directions have the
  same hits. A number always differs from `true` or `false`.
- A breakpoint is drawn as a diamond if either of its boxes is filled in.
- A breakpoint never stops if either box can't be read. Each complaint begins with its box's name,
  and counts that box's skipped visits, whatever the other box says. It gives the first one's reason.
  Whole lists are counted apart, so that another reason can't hide their advice.
- A row of the trail is joined to the one above only if it fed that row, is under its "Looked up
  with", or is its step's reason. Any other row begins a new chain, whose "Where you started" leads
  to the step where that row was clicked. Each row gives its step, and the current one stays in sight
  with its working and its reason. To leave room for that, long text in a row or a reason is clipped.
- A followed call shows the workings of its arguments, and a followed line of output those of its
  values. Their inputs are what fed it.
- A test *decides* a line if, by the text alone, just one of its outcomes is bound to lead there later
  in the same call. A function's `end` is a line like any other, which a `return` skips.
- Where a program stopped, the reason is that of the last step that it took. So a loop's test that
  came out just before a cut-off isn't given as its own reason.
- "Why not?" takes the run's last test that decides the line, directly or through dimmed test lines.
  That test came out away from the line if its outcome isn't bound to lead to the line or to one of
  those. So a test that was leading to a dimmed test when the program stopped isn't followed, even if
  its other outcome leads straight to the line. A test line that began and never came out isn't
  dimmed, so nothing is decided through it.
- In a stretch of dimmed lines, only the first spells out "Why not?". The rest have a "?" that does
  the same, and is spelled out when it's pointed at or has the focus.
- Lists draws each list that a variable reaches, and each that This step shows by number and that
  already exists, with the lists inside it. The trail's rows don't count. Each is drawn once, as it
  is before the step, and one that no variable reaches says so and comes first. "Show more lists"
  holds back those past the first 40 in reach or inside, but never one that This step shows.
- A parameter's origin is the call that passed it. Writing the same value again is still a write.
- A copy's slots and length are fed by the original's. A printed `[]` leads to the line that left it
  empty, and a line of output spells out about 200 of its lists' items.
- Lists are shared, and a function sees only its own variables. Numbers have 64 bits, an overflow
  stops the program, and division rounds toward zero.
- For `+=`, `-=`, `*=`, `/=`, `%=` and `elif`, the editor says what to write instead. `elif` can still
  be a name.
- A run is cut off at 20,000 steps or 200 nested calls, or sooner if it makes a great many values or
  its calls are nested in much other code. What had run can still be debugged. The message says
  which limit was met, and that the program may never end or may just be too big for this page. For
  nested code, it also gives the number of calls reached, and says that a call on a line of its own,
  inside fewer blocks, takes less room.
- A program opens at the end of its run, where a wrong answer shows. After an edit, breakpoints move
  with their lines, which are known by their text. A line that's both moved and changed may lose its
  breakpoint.
- A shared link leaves breakpoints out. It has a checksum, so a damaged one is refused. A link that
  begins `#shared-` has none, and opens if what it holds can be parsed.
- After "Your own program", Programs lists each shared program for as long as its text or draft
  differs from its link's. Breakpoints don't count, and a damaged link's text counts as empty. Its
  name is "Shared: " and the first 30 characters of the first nonblank line, trimmed, of its latest
  text, or else "empty". They're sorted by name, ignoring capitals, and two may have the same one.
- All of a browser's tabs share one draft of each program, and an open editor follows it.
- A browser that's killed can lose its last minute of saves.

## Its rules

**Running backward stops at exactly the same breakpoint hits as running forward, in reverse order.**
The hits are found once for a recording, and both directions use that list.

- Proved, for any recording and breakpoints: running forward from the start stops at each hit in
  order and nowhere else, and running back from the finish stops at the same ones in reverse
  (debugger/symmetry.stet). No kind of step skips a hit (debugger/travel.stet).

**A breakpoint stops exactly where its condition holds and its watched value has changed.**

- Proved: a step is a hit exactly when it begins a line with a breakpoint whose condition is blank,
  or is true just then in the running call, and whose second box is blank or has changed
  (debugger/breakpoints.stet). It has changed if it comes to a number, `true` or `false` there, and
  came to another the last time that it came to any as that line began, in whichever call
  (debugger/watches.stet). What each box comes to is defined once, with the arithmetic and the short
  circuits of `and` and `or` (running/meaning.stet).
- Proved: a value that has been the same at every visit so far never stops the run, and breakpoints
  that watch nothing go by their conditions alone.
- Proved: for any expression that could be a condition, the running program gets the value that a
  condition would, and stops where one can't be checked, unless the run is cut off
  (running/expressions.stet).
- Only tested: reading either box's text, the counts of hits and visits, the complaints, and that
  breakpoints saved before there was a second box open with it blank. On random programs, the stops,
  the counts and a watch's skipped visits are compared with a plain debugger's (model/stopping.tests).

**Stepping into, over and out land where they should, in both directions.** All of these are proved,
and a hit or an end of the run cuts any of them short (debugger/travel.stet, debugger/landing.stet).

| | Forward | Backward |
|-|-|-|
| Into | The next step | The previous step |
| Over | The next line that this very call begins, or else out | The last one that it began, or else out |
| Out | The calling line, just after this very call returns | The step that made this call |

**A value's origin is the latest write to that particular variable or list slot, even when recursive
calls share a name.** A program's only memory is a ledger of writes, in which a variable is known by
its call and its name. Reading a value is the same lookup as finding its origin.

- Proved: that lookup gives the latest write to that very cell before the moment asked about, and
  gives none only if there was none. A write in another call, or a later write, never changes the
  answer (history/ledger.stet).
- Proved: the steps' moments are in order, and a write's step is the one during which it was made.
  So the position that a click is sent to is the latest earlier step that wrote to that cell. A new
  call begins with no variables (history/recording.stet).
- Proved: the stack that's handed to the page has the running call and each of its callers, with
  every variable that has a value, and a list has each of its slots up to the number asked for. Each
  has that lookup's answer as its origin, and the step's last write to it as its arrow
  (debugger/inspection.stet). The slot that a push is about to add is only tested.
- Proved: the inputs that are handed to the page to light up, and the values that chose their slots,
  are exactly those that the interpreter noted for the write (debugger/explanation.stet).
- Only tested: that the interpreter runs the right lines and calls, writes to the right cells and
  notes the right inputs, and that the right lists are shown. Random programs that use all of Pebble
  are compared with a plain interpreter (model/), which shares only the parser. That covers each
  write's step, cell, value, inputs and the values that chose its slots, and each step's frames,
  lists and origins. With no model, the same programs check the parser, that each working comes to
  its value, and that a chain ends only at a value that's written in its line.
- Only tested, by examples: what an input is called, a crash's clues, where a printed value leads,
  and which call a name in the listing belongs to.

**A step's reason is the latest earlier test in that very call that decides its line, or else the
step that made the call, even when recursive calls run the same lines.**

- Proved: given the flowchart of which line can follow which, a test is found to decide a line exactly
  when one outcome leaves no way for the call to end without that line, and the other leaves one
  (language/flowchart.stet).
- Proved, for any recording and flowchart: the reason that's handed to the page is just that test, or
  else the call, or none in the main program. It's always at an earlier step (debugger/reasons.stet).
- Proved: a followed call or line of output lands on the step that made or printed it, and explains
  just its own arguments or values (debugger/leads.stet).
- Only tested: drawing the flowchart from the program. Random programs are compared, at every line and
  step, with a model that reads the program's tree and has no flowchart (model/deciding.tests). They
  also check that no test that came out away from a line is its reason.

**Of the lines that can be dimmed, exactly those that never began are, and "Why not?" only leads to a
test that came out away from the line.**

- Proved: of the lines that the parser says can run, the dimmed ones are exactly those that no step
  began, apart from a function's `end` (debugger/why_not.stet).
- Proved, for any recording and flowchart: "Why not?" is given the last test that decides the line,
  directly or through dimmed lines, exactly when that came out away. It's never given one whose
  outcome was bound to lead to the line, and never says of a function that was called that it wasn't.
- Only tested, against the same model: which lines can be dimmed, which of the three sentences is
  said, and that a program that finished is never said to have stopped.

**Two rows of the trail are joined exactly when the lower fed the upper, was used to look it up, or
is its step's reason.**

- Proved, of the inputs and lookups that the interpreter noted, and of the reasons above: the chains
  that are handed to the page have every row once, in order, and join just those rows
  (debugger/trail.stet).
- Proved: following something new adds its row, and drops only the rows below the current one, however
  long the trail is. Following something that has a row changes none.
- Only tested: that the current row, its working and its reason are in sight, in three sizes of
  window.

**Every existing list that This step shows by number is drawn, and each slot leads to its latest
write.**

- Proved: given the values that a step shows, each existing list among them is handed to the page,
  however many others there are (debugger/drawn_lists.stet). Its slots' origins are proved as above.
- Only tested: which values those are, by reading the screen at each step. Also, against the plain
  interpreter, that inner lists are drawn, that none is drawn twice, and which have no names.

**Every program that you've changed can be reached from Programs.**

- Proved: of the programs that are saved under a link's address, the menu is handed exactly those
  whose text or draft differs from what that link opens (cases/shared_work.stet).
- Only tested: which addresses are links and what they open, that all other work is saved under a case
  or "Your own program", the entries' names and order, and that each opens its program.

**No run makes more than 250,000 writes.** That's proved (running/statements.stet). The limits on
steps and calls are only tested, as are the cut-offs' messages, and that ordinary recursion gets its
200 calls and ordinary arithmetic its 20,000 steps.

The parser, saving, sharing, moving breakpoints, what each button and click passes to the proved
code, and all that the page draws are only tested. No proof rules out a panic, so indexes are
checked as the page runs.

## The code

It's all in site/src, where only state/, views/ and app.stet have vars or views.

| Folder | What's in it |
|-|-|
| language/ | Pebble's tokens, syntax and parser, and a program's flowchart |
| history/ | The ledger, and the recording of a run |
| running/ | The interpreter, which makes a recording |
| debugger/ | Travel, breakpoints, what there is to see at a step, and why a line did or didn't run |
| cases/ | The programs that come with the page, and those that are shared |
| model/ | For tests alone: random programs, a plain interpreter, and the checks that use them |
| state/, views/ | The page |

Of Stet's parts, it uses the look, icons, panes, code_view's `CodeField`, dialog, menus, floating,
toasts, tooltips and shortcuts. It leaves these:

- code_view's `Code` and `Lines`, which have no place for breakpoints in the gutter or for names
  that can be clicked. The editor can't be taught Pebble either, so it borrows Python's colors.
- menus' `Popover` for "Why not?", since that button often travels and opens nothing. Its sentence is
  in a floating panel.
- data_table, since the stack and the lists are drawings, with nothing to sort or filter.
- tree_view, since the calls are drawn against time, and the trail's chains don't branch.
