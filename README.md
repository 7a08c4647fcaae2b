# Hindsight

Hindsight is a debugger that rewinds. Beginners often notice a wrong value long after the mistake
that caused it. So Hindsight records every step of a program, lets you go through the run in either
direction, and takes you from any value to the line that made it. The programs are written in
Pebble, a tiny language of whole numbers, lists, loops and functions.

It's a web page with no server, written in Stet. Stet's pages are experimental, and this one has
only been tried in Chromium. To start it, you need Stet and Node 22.15 or later. Run this command in
the project's folder, and open http://127.0.0.1:8080.

    stet run --watch

## Pebble

Each line does one thing, and each block closes with `end`. This program shows most of the language.

    def double(n)            # A function sees only its own variables.
      return n * 2
    end
    xs = [4, 5]              # A list's slots count from 0.
    push(xs, double(xs[0]))
    for i in 1 to 2          # This counts 1, 2. To go through a list, write for x in xs.
      if xs[i] % 2 == 0
        print(xs[i], "is even")
      else
        print(xs[i], "is odd")
      end
    end

It prints `5 is odd` and then `8 is even`. Arithmetic uses `+`, `-`, `*`, `/` and `%`. You compare
with `==`, `!=`, `<`, `<=`, `>` and `>=`, which give `true` or `false`, and combine those with
`and`, `or` and `not`. Pebble also has `else if`, `while`, `break` and `continue`, and `len`, `pop`
and `copy` for lists. The editor has a guide to all of it.

## Find your first mistake

Choose **Programs**, then **Your own program**, and press **Edit**. Replace the text with this, and
press **Run it**.

    marks = [4, 8, 6]
    total = 0
    for mark in marks
      total = mark
    end
    average = total / len(marks)
    print("Average:", average)

It prints `Average: 2`, but the average is 6. Follow the wrong value back to its cause.

1. Click the **2** in Output. You arrive on line 6, just before "average becomes 2". The values that
   fed it are teal: `total` is 6, and `len(marks)` is 3. The total should have been 18.
2. Click **total** under "Where it came from". You arrive on line 4, just before "total becomes 6".
   Only `mark` fed it, so the earlier marks were never added in. That's the mistake.

Now watch it happen with a breakpoint.

3. Click the number of line **4**, and type `mark > 4` in the box that's labeled "if". It says "2
   hits in 3 visits". Press **Run** to go to the finish, which is step 12.
4. Press **Run back** three times. It stops at step 8, where `total` is about to go from 8 to 6,
   then at step 6, where it's about to go from 4 to 8, and then at the start.
5. Press **Run** three times. It stops at steps 6 and 8, and then at the finish.

Press **Edit**, change line 4 to `total = total + mark`, and press **Run it**. It now prints
`Average: 6`.

There's more to try:

- You can click any value in the output, the call stack or a list, or a variable's name in the
  program. Your trail lists what you've followed, and leads back.
- The panel called This step gives the test or the call that a line "Ran because" of. Follow that
  like a value. You can follow a line of output too, by its words or its "Why?".
- A line that never ran is dimmed, and has a "Why not?" to click.
- You can step into, over or out of calls in either direction, or drag along the timeline of calls.
  Help lists the keys.
- Programs has six cases, each with a mistake to find and mend. Your work is kept in the browser,
  and Share copies a link that holds the program.

## The rules, and what's proved of them

The page runs a program once and records it. A *write* is one value that it remembers: a variable, a
slot, a list's length, a test's outcome, or a value that's returned or printed. Most of the proofs
are about what's read from that recording, and hold for any recording. They rest on three things
that are only tested:

- **The recording is right.** That is, the interpreter runs the right lines and calls, writes to the
  right places, and notes the right inputs. Random programs that use all of Pebble are compared, at
  every write and step, with a plain interpreter that shares only the parser (model/).
- **Text is read rightly.** That covers parsing a program or a breakpoint's boxes, and drawing the
  flowchart of which line can follow which. What's found from the flowchart is compared, on random
  programs, with a model that has none (model/deciding.tests).
- **The page uses the proved code rightly.** That covers each button and click, all that's drawn,
  saving and sharing.

No proof rules out a panic, so indexes are checked as the page runs. A rule below is proved only
where its section says so. The files that are named are in site/src.

### Running a program

- Lists are shared, and a function sees only its own variables. Numbers have 64 bits, an overflow
  stops the program, and division rounds toward zero.
- For `+=`, `-=`, `*=`, `/=`, `%=` and `elif`, the editor says what to write instead, though `elif`
  can be a name. It says that `print` gives no value wherever a line uses one from it, as
  `y = print(1)` and `print(1) + 2` do.
- A run is cut off at 20,000 steps or 200 nested calls, or sooner if it makes a great many values or
  its calls are nested in much other code. Ordinary arithmetic gets all its steps, and ordinary
  recursion all its calls. What had run can still be debugged.
- The message then says which limit was met, and that the program may never end or may just be too
  big for this page. For nested code, it also gives the number of calls reached, and says that a
  call on a line of its own, inside fewer blocks, takes less room.
- A program opens at the end of its run, where a wrong answer shows.

**Proved:** No run of any program makes more than 250,000 writes (running/statements.stet).

**Only tested:** The tests check the other limits, their messages and the editor's advice.

### Stepping and running

| | Going forward, it stops at | Going backward, it stops at |
|-|-|-|
| Into | the next step | the previous step |
| Over | the next line that this very call begins, or else as Out does | the last line that it began, or else as Out does |
| Out | the calling line, just after this very call returns | the step that made this call |
| Run | the next breakpoint hit | the previous breakpoint hit |

A hit or an end of the run cuts any of these short, in both directions. Clicking a value or the
timeline doesn't stop at hits.

**Proved:** Each lands where the table says, and none skips a hit (debugger/travel.stet,
debugger/landing.stet). Running forward from the start stops at each hit in order and nowhere else,
and running back from the finish stops at exactly the same ones in reverse (debugger/symmetry.stet).

### Breakpoints

- A breakpoint is hit exactly when its line begins and both of its boxes allow it. It isn't hit
  again when a call in that line returns. A blank box always allows it, and one that can't be read
  never does. It's drawn as a diamond if either box is filled in.
- A box can use `len` but no other function, and can't make a list.
- The first box holds a condition, such as `xs[i] > 9`, which must be true just then, in the running
  call. One that can't be checked, as when its variable has no value yet, skips that visit.
- The second box, "and this changed", holds a value to watch, such as `best`. That must differ from
  the last value that was seen on that line, in whichever call. "Last" means last in the run,
  however you travel. The first value isn't a change, and a number always differs from `true` or
  `false`.
- A watched value is worked out as its line begins, even where the condition is false or can't be
  checked. A visit at which it can't be worked out, or is a whole list, is skipped, and the last
  value that was seen is kept.
- A box that can't be read, or that skips visits, gets a complaint. That begins with the box's name,
  counts its skipped visits whatever the other box says, and gives the first one's reason. Whole
  lists are counted apart, so that another reason can't hide their advice.

**Proved:** The hits are exactly those that these rules give. A watched value that has been the same
at every visit so far never stops the run (debugger/breakpoints.stet, debugger/watches.stet). An
expression that's allowed in a box means the same there as in the program: both get the same value
or both fail, unless the run is cut off (debugger/boxes.stet, running/expressions.stet).

**Only tested:** The diamond, the complaints and the counts of hits and visits aren't proved. On
random programs, the stops, the counts and a watch's skipped visits are compared with a plain
debugger's (model/stopping.tests).

### Breakpoints after an edit

- No breakpoint moves out of the main program, or out of a function whose name remains. In each of
  those, the lines above its first change and below its last keep their breakpoints, with both
  boxes, if they can still hold one. Where lines repeat, one that could count as either counts as
  above.
- Indentation isn't a change, and nor is a blank line or one with only a comment.
- Any other breakpoint is placed by a guess from its line's text, and a guess can be wrong. No two
  end up on one line.
- A notice names each breakpoint that was removed, or whose line's number and text both differ from
  before. So a wrong guess that keeps the number or the text isn't named.
- The notice is saved with its program, so it outlasts a reload and shows in each of its tabs. It
  goes when it's dismissed, another edit is run, or one of those tabs turns to another program.
  "Restore the original" is an edit too.

**Proved:** No line moves out of such a part, and its unchanged first and last lines go to the ones
that are as far from its top or its bottom (debugger/line_moves.stet). The breakpoints are then just
those whose lines became lines that can run, each with both its boxes. The notice names each one,
unless one with the same boxes is on a line with its number or its text, and it calls as many
removed as have gone (debugger/document.stet).

**Only tested:** Random edits check which function a line is in and whether it can run, that blank
lines and comments aren't changes, and that no line gets two breakpoints. They also check that the
notice names no others, and gives the right text and new number (model/editing.tests).

### Where a value came from

- A value's origin is the latest write to that particular variable or list slot, even when recursive
  calls share a name. Writing the same value again is still a write, and a parameter's origin is the
  call that passed it.
- Clicking a value takes you to just before that write, and lights up the values that fed it or
  chose its slots. A copy's slots and length are fed by the original's.
- A printed `[]` leads to the line that left it empty. A line of output spells out about 200 of its
  lists' items.
- A followed call shows the workings of its arguments, and a followed line of output those of its
  values. Their inputs are what fed it.

**Proved:** The origin of a variable or a slot is the latest earlier write to it, and there's none
only if it hadn't been written. A later write, or one to another call's variable, never changes that
(history/ledger.stet). Following it goes to the step that made the write, and a new call begins with
no variables (history/recording.stet). The values to light up are exactly those that the interpreter
noted (debugger/explanation.stet). Following a call or a line of output goes to the step that made
or printed it, and explains just its own arguments or values (debugger/leads.stet).

**Only tested:** Random programs check that each working comes to its value, and that a chain ends
only at a value that's written in its line. Examples check where a printed value leads, which call a
name in the program belongs to, what an input is called, and a crash's clues.

### What a step shows

- The stack has the running call and all its callers, with every variable that has a value. An arrow
  shows the last value that this step writes to a variable or a slot.
- This step says "It calls seven()" of any step that calls one of the program's functions with no
  arguments, after whatever else that step does. `print` and `len` don't count as calls there, and
  nor does a call that a limit refused. It never says that a step makes no new value when it makes a
  call.
- Lists draws each list that a variable reaches, and each that This step shows by number and that
  already exists, with the lists inside it. The trail's rows don't count.
- Each list is drawn once, as it is before the step, and one that no variable reaches says so and
  comes first. "Show more lists" holds back those past the first 40 in reach or inside, but never
  one that This step shows.

**Proved:** The stack has all those calls and variables, and a list has all its slots, up to the
number asked for. Each has the right origin and arrow (debugger/inspection.stet). A step is found to
make nothing exactly when the recording has no call and no write for it (debugger/narration.stet).
Given the values that a step shows, each existing list among them is picked to be drawn, however
many others there are (debugger/drawn_lists.stet).

**Only tested:** The tests check which sentences This step says, which call "It calls" gives, which
values it shows, and the slot that a push is about to add. They also check that inner lists and
those that a variable reaches are drawn, that none is drawn twice, and which have no names.

### Why a line ran, or didn't

- A test *decides* a line if, by the text alone, just one of its outcomes is bound to lead there
  later in the same call. A function's `end` is a line like any other, which a `return` skips.
- A step's reason is the latest earlier test in that very call that decides its line, even when
  recursive calls run the same lines. Failing that, it's the step that made the call, or there's
  none in the main program. A test that came out away from a line is never its reason.
- Where a program stopped, the reason is that of the last step that it took. So a loop's test that
  came out just before a cut-off isn't given as its own reason.
- A line that can run is dimmed exactly when no step began it, but a function's `end` never is. In a
  stretch of dimmed lines, only the first spells out "Why not?". The rest have a "?" that does the
  same, and is spelled out when it's pointed at or has the focus.
- "Why not?" takes the run's last test that decides the line, directly or through dimmed test lines.
  It follows that test exactly when it came out away, and otherwise says why there's none to follow.
- A test came out away if its outcome isn't bound to lead to the line or to one of those dimmed
  tests. So one that was leading to a dimmed test when the program stopped isn't followed, even if
  its other outcome leads straight to the line. A test line that began and never came out isn't
  dimmed, so nothing is decided through it.

**Proved:** Given the flowchart, the tests that decide a line are exactly those above
(language/flowchart.stet). So is each step's reason, which is always at an earlier step
(debugger/reasons.stet). So are the dimmed lines, and the test that "Why not?" follows. It never
follows one that was bound to lead to the line, and never says that a function wasn't called when it
was (debugger/why_not.stet).

**Only tested:** The tests check that a test that came out away is never a reason, which lines can
run, which sentence is shown when there's no test to follow, and that a program that finished is
never said to have stopped.

### The trail

- Following something new adds its row, and drops only the rows below the current one, however long
  the trail is. Following something that already has a row changes none. Each row gives its step.
- A row is joined to the one above exactly when it fed that row, is under its "Looked up with", or
  is its step's reason. Any other row begins a new chain, whose "Where you started" leads to the
  step where that row was clicked.

**Proved:** Rows are added and dropped in just that way. The trail has each of them once, in order,
and joins just those (debugger/trail.stet).

### What's in sight

- After a click, a resize or a drag of a divider, the followed working, its reason and the current
  row are in sight. To leave room for that, long text in a row or a reason is clipped. Where they
  can't all fit, the working comes first, from its top, and the rest can be scrolled to.
- On a narrow screen, a change of height while you're in a breakpoint's box is taken for a keyboard,
  and ignored.
- With the browser's forced colors on, the current line and the running call have a thick outline,
  and a waiting line a dashed one. A value that feeds the step is filled, one that only chose a slot
  is dashed, and the followed one has a double border. The timeline's bars are outlined.

**Only tested:** Random clicks, resizes and drags check what's in sight, in windows down to 360 wide
and 390 high. A script in the project's test/ checks that what color marks also shows in forced
colors.

### Saving and sharing

- All of a browser's tabs share one draft of each program, and an open editor follows it. A browser
  that's killed can lose its last minute of saves.
- A breakpoint that was saved with no second box opens with that box blank.
- A shared link leaves breakpoints out. It has a checksum, so a damaged one is refused. A link that
  begins `#shared-` has none, and opens if what it holds can be parsed.
- Every program that you've changed can be reached from Programs. After "Your own program", it lists
  each shared program for as long as its text or draft differs from its link's. Breakpoints don't
  count, and a damaged link's text counts as empty.
- Such a program's name is "Shared: " and the first 30 characters of the first nonblank line,
  trimmed, of its latest text, or else "empty". They're sorted by name, ignoring capitals, and two
  may have the same one.

**Proved:** Of the shared programs that are saved, the menu is given exactly those whose text or
draft differs from what their link opens (cases/shared_work.stet).

**Only tested:** The tests check which addresses are links and what they open, that all other work
is saved under a case or "Your own program", the entries' names and order, and that each opens its
program.

## Working on the code

    stet test       # Runs the tests, some of them in Chromium. --scripts adds forced colors.
    stet prove      # Proves the claims.
    stet release    # Writes the site to site/dist.

The code is all in site/src, where only state/, views/ and app.stet have vars or views.

| Folder | What's in it |
|-|-|
| language/ | Pebble's tokens, syntax and parser, the advice for beginners, and a program's flowchart |
| history/ | The ledger, and the recording of a run |
| running/ | The interpreter, which makes a recording |
| debugger/ | Travel, breakpoints and how edits move them, what there is to see at a step, and why a line did or didn't run |
| cases/ | The programs that come with the page, and those that are shared |
| state/, views/ | The page |
| model/ | For tests alone: random programs and edits, the plain models, and the checks that use them |
| helpers/ | For tests alone: shared helpers that run a program, use the page, or ask what's in sight |

The spec functions and the plain models may look like copies of the code that they check. Keep them
apart from it, and from each other, or one slip would change both.

Of Stet's parts, the page uses the look, icons, panes, code_view's `CodeField`, dialog, menus,
floating, toasts, tooltips and shortcuts. It leaves these:

- code_view's `Code` and `Lines` have no place for breakpoints in the gutter or for names that can
  be clicked. The editor can't be taught Pebble either, so it borrows Python's colors.
- toasts won't do for the notice about breakpoints, which has to outlast a reload and go with its
  program.
- menus' `Popover` won't do for "Why not?", since that button often travels and opens nothing. Its
  sentence is in a floating panel.
- data_table isn't needed, since the stack and the lists are drawings, with nothing to sort or
  filter.
- tree_view isn't needed, since the calls are drawn against time, and the trail's chains don't
  branch.
