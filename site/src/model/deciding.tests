// A plain model of which tests decide a line, and so of why it did or didn't run. It reads the
// program's tree and the plain interpreter's run, and has no flowchart.
import ../language/syntax { Program, Statement }
import ./plain { PlainFrame, PlainRun }

type Ending = falls_through | breaks | continues | returns

// The ways in which a block can end without having run the line `avoided`.
fn endings(block: [Statement], avoided: Int) -> List<Ending> {
  first = block.first() else return [:falls_through]
  if first.line == avoided { return [] }
  own: List<Ending> = match first.command {
    :branch(_, body, otherwise) => endings(body, avoided) + endings(otherwise, avoided)
    :repeat(_, body) | :count(_, _, _, body) | :visit(_, _, body) => {
      endings(body, avoided).filter(ending => ending == :returns) + [Ending.falls_through]
    }
    :leave_function(_) => [:returns]
    :leave_loop => [:breaks]
    :next_round => [:continues]
    else => [:falls_through]
  }

  if not own.has(:falls_through) { return own }
  Set.of(own.filter(ending => ending != :falls_through) + endings(block[1..], avoided)).keys()
}

// Whether a call can get past the block and end, given the endings after which it can.
fn can_avoid(block: [Statement], avoided: Int, safe: [Ending]) -> Bool {
  endings(block, avoided).any(ending => safe.has(ending))
}

fn only_if(is_wanted: Bool, ending: Ending) -> List<Ending> {
  if is_wanted { [ending] } else { [] }
}

fn add_deciders(edit found: Map<Int, Bool>, block: [Statement], line: Int, safe: [Ending]) {
  for index, statement in block {
    avoids_after = can_avoid(block[index + 1..], line, safe)
    (if_true, if_false) = match statement.command {
      :branch(_, body, otherwise) => {
        inner =
          safe.filter(ending => ending != :falls_through) + only_if(avoids_after, :falls_through)
        add_deciders(edit found, body, line, inner)
        add_deciders(edit found, otherwise, line, inner)
        (can_avoid(body, line, inner), can_avoid(otherwise, line, inner))
      }
      :repeat(_, body) | :count(_, _, _, body) | :visit(_, _, body) => {
        avoids_again = can_avoid(block[index..], line, safe)
        inner = only_if(avoids_again, :falls_through)
          + only_if(avoids_again, :continues)
          + only_if(avoids_after, :breaks)
          + [Ending.returns]
        add_deciders(edit found, body, line, inner)
        (can_avoid(body, line, inner), avoids_after)
      }
      else => continue
    }

    if if_true != if_false { found[statement.line] = if_false }
  }
}

// Each test line that decides the line, with the outcome that's bound to lead there.
pub fn plain_deciders(program: Program, line: Int) -> Map<Int, Bool> {
  var found = Map<Int, Bool>()
  add_deciders(edit found, program.main, line, [:falls_through])
  for _, function in program.functions {
    safe = only_if(line != function.last_line, :falls_through) + [Ending.returns]
    add_deciders(edit found, function.body, line, safe)
  }

  found
}

fn running_at(run: PlainRun, position: Int) -> PlainFrame {
  run.pauses[position].frames.last() else panic("the main program never returns")
}

// The step of a step's reason. `deciders` has each line's `plain_deciders`.
pub fn plain_reason(run: PlainRun, deciders: Map<Int, Map<Int, Bool>>, position: Int) -> Int? {
  if run.pauses[position].kind == :finish and run.has_crashed {
    return plain_reason(run, deciders, position - 1)
  }

  if run.pauses[position].kind is :start | :finish { return none }
  here = running_at(run, position)
  var latest: Int? = none
  for made in run.made {
    if made.stamp.cell != :decision or made.stamp.step >= position { continue }
    there = running_at(run, made.stamp.step)
    if there.call == here.call and deciders[here.line].has(there.line) { latest = made.stamp.step }
  }

  if latest is not none or here.call == 0 { return latest }

  // A call is made by the step before its own first.
  var first = 0
  while running_at(run, first).call != here.call { first += 1 }
  first - 1
}

// The step of the test that "Why not?" follows from a line that never began.
pub fn plain_turning_step(program: Program, run: PlainRun, line: Int) -> Int? {
  // Each test line that decides it, with an outcome that leads toward it.
  var toward = Set<(Int, Bool)>(), waiting: List<Int> = [line]
  while waiting.pop() is some(next) {
    for test, outcome in plain_deciders(program, next) {
      if not toward.has((test, outcome)) and not run.has_begun(test) { waiting.push(test) }
      toward.add((test, outcome))
    }
  }

  for made in reverse run.made {
    if made.stamp.cell != :decision { continue }
    (test, outcome) = (running_at(run, made.stamp.step).line, made.stamp.value == :truth(true))
    if toward.has((test, outcome)) { return none }
    if toward.has((test, not outcome)) { return made.stamp.step }
  }

  none
}

fn add_unreachable(edit found: Set<Int>, block: [Statement], is_entered: Bool) {
  for index, statement in block {
    is_reached = is_entered and endings(block[..index], 0).has(:falls_through)
    if not is_reached { found.add(statement.line) }
    match statement.command {
      :branch(_, body, otherwise) => {
        add_unreachable(edit found, body, is_reached)
        add_unreachable(edit found, otherwise, is_reached)
      }
      :repeat(_, body) | :count(_, _, _, body) | :visit(_, _, body) => {
        add_unreachable(edit found, body, is_reached)
      }
      else => {}
    }
  }
}

// The lines that a `return`, a `break` or a `continue` always comes before.
pub fn plain_unreachable(program: Program) -> Set<Int> {
  var found = Set<Int>()
  add_unreachable(edit found, program.main, true)
  for _, function in program.functions { add_unreachable(edit found, function.body, true) }
  found
}
