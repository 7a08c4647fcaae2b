// Where a call can go from each line, judged by the program's text alone.
import ./syntax { Program, Statement }

// Stands in place of a line for the end of a call, or of the main program.
const way_out = 0

// The line that comes next. The two differ only after a test.
data Onward { if_true: Int, if_false: Int }

fn straight_to(line: Int) -> Onward { Onward { if_true: line, if_false: line } }

// `onward` is indexed by line. `entries` has the first line that each function runs, and the main
// program's.
pub type Flowchart { onward: List<Onward>, entries: List<Int> = [] }

// Where a block goes on to when it ends, and where its `continue` and its `break` go.
data Exits { after: Int, next_round: Int = way_out, after_loop: Int = way_out }

pub fn Flowchart.new(program: Program) -> Flowchart {
  var last_line = program.runnable_lines.keys().max() else 0
  for _, function in program.functions { last_line = max(last_line, function.last_line) }

  var chart = Flowchart { onward: List.filled(last_line + 1, straight_to(way_out)) }
  chart.entries.push(chart.add_block(program.main, Exits { after: way_out }))
  for _, function in program.functions {
    chart.entries.push(chart.add_block(function.body, Exits { after: function.last_line }))
  }

  chart
}

// Returns the line that a call goes to when it enters the block.
fn Flowchart.add_block(edit self, block: [Statement], exits: Exits) -> Int {
  var after = exits.after
  for statement in reverse block {
    line = statement.line
    onward = match statement.command {
      :assign(_, _) | :store(_, _, _) | :perform(_, _) | :print(_) => straight_to(after)
      :branch(_, body, otherwise) => Onward {
        if_true: @add_block(body, Exits { ..exits, after }),
        if_false: @add_block(otherwise, Exits { ..exits, after }),
      }
      :repeat(_, body) | :count(_, _, _, body) | :visit(_, _, body) => Onward {
        if_true: @add_block(body, Exits { after: line, next_round: line, after_loop: after }),
        if_false: after,
      }
      :leave_function(_) => straight_to(way_out)
      :leave_loop => straight_to(exits.after_loop)
      :next_round => straight_to(exits.next_round)
    }

    @onward[line] = onward
    after = line
  }

  after
}

// The length of a way through a call, which has no limit.
spec data Length { lines: Int }

// Whether a call that's about to run `from` could end within so many lines, none of them `avoided`.
spec fn ends_within(onward: [Onward], from: Int, avoided: Int, lines: Int) -> Bool {
  if from == way_out { return true }
  if lines <= 0 or from == avoided { return false }
  next = onward.get(from) else return false
  ends_within(onward, next.if_true, avoided, lines - 1)
    or ends_within(onward, next.if_false, avoided, lines - 1)
}

spec fn can_avoid(onward: [Onward], from: Int, avoided: Int) -> Bool {
  any way: Length {
    way.lines >= 0 and ends_within(onward, from, avoided, way.lines)
  }
}

// Whether, after that outcome of a test, there's no way for the call to end without this line.
pub spec fn Flowchart.must_lead(self, test: Int, outcome: Bool, line: Int) -> Bool {
  @onward.get(test) is some(next)
    and not can_avoid(@onward, if outcome { next.if_true } else { next.if_false }, line)
}

pub spec fn Flowchart.decides(self, test: Int, line: Int) -> Bool {
  @must_lead(test, true, line) != @must_lead(test, false, line)
}

// Whether the line is marked, or has no way on to one that is.
spec fn is_settled(onward: [Onward], avoids: [Bool], avoided: Int, line: Int) -> Bool {
  next = onward.get(line) else return true
  avoids.get(line) == true
    or line == avoided
    or (avoids.get(next.if_true) == false and avoids.get(next.if_false) == false)
}

proof fn settled_marks_miss_nothing(
  onward: [Onward],
  avoids: [Bool],
  avoided: Int,
  from: Int,
  lines: Int,
) {
  require avoids.size == onward.size and avoids.get(way_out) == true
  require every line in 0..onward.size { is_settled(onward, avoids, avoided, line) }
  claim if ends_within(onward, from, avoided, lines) { avoids.get(from) == true }

  if lines > 0 and onward.get(from) is some(next) {
    settled_marks_miss_nothing(onward, avoids, avoided, next.if_true, lines - 1)
    settled_marks_miss_nothing(onward, avoids, avoided, next.if_false, lines - 1)
  }
}

proof fn a_way_is_enough(onward: [Onward], from: Int, avoided: Int, way: Length) {
  require way.lines >= 0 and ends_within(onward, from, avoided, way.lines)
  claim can_avoid(onward, from, avoided)
}

proof fn a_way_extends_back(onward: [Onward], from: Int, avoided: Int) {
  require 0 <= from < onward.size and from != avoided
  require can_avoid(onward, onward[from].if_true, avoided)
    or can_avoid(onward, onward[from].if_false, avoided)
  claim can_avoid(onward, from, avoided)

  next = onward[from]
  prove every way: Length {
    if way.lines >= 0
        and (ends_within(onward, next.if_true, avoided, way.lines)
          or ends_within(onward, next.if_false, avoided, way.lines)) {
      can_avoid(onward, from, avoided)
    }
  } by {
    a_way_is_enough(onward, from, avoided, Length { lines: way.lines + 1 })
  }
}

// Says of each line whether a call that's about to run it could end without ever running `avoided`.
fn Flowchart.avoiders(self, avoided: Int) -> List<Bool> {
  claim result.size == @onward.size
  claim every line in 0..result.size { result[line] == can_avoid(@onward, line, avoided) }

  var avoids = List.filled(@onward.size, false), has_grown = true
  avoids[way_out] = true
  while has_grown {
    invariant every line in 0..avoids.size {
      if avoids[line] { can_avoid(@onward, line, avoided) }
    }

    invariant has_grown
      or every line in 0..avoids.size { is_settled(@onward, avoids, avoided, line) }

    has_grown = false

    // Most ways lead down the page, so going up it takes few rounds.
    for line in reverse 0..@onward.size {
      invariant avoids.size == @onward.size and avoids[way_out]

      next = @onward[line]
      if not avoids[line] and line != avoided and (avoids[next.if_true] or avoids[next.if_false]) {
        proof a_way_extends_back(@onward, line, avoided)
        avoids[line] = true
        has_grown = true
      }
    }
  }

  prove every line: Int, way: Length {
    if ends_within(@onward, line, avoided, way.lines) { avoids.get(line) == true }
  } by {
    settled_marks_miss_nothing(@onward, avoids, avoided, line, way.lines)
  }

  avoids
}

// The test lines that have one outcome that's bound to lead to this line, and one that isn't.
pub fn Flowchart.deciders(self, line: Int) -> Set<Int> {
  claim every test: Int { result.has(test) == @decides(test, line) }

  avoids = @avoiders(line)
  var found = Set<Int>()
  for test, onward in @onward {
    invariant every other: Int { found.has(other) == (other < test and @decides(other, line)) }

    if avoids[onward.if_true] != avoids[onward.if_false] { found.add(test) }
  }

  found
}

// Whether that outcome of a test is bound to lead to this line.
pub fn Flowchart.is_bound(self, test: Int, outcome: Bool, line: Int) -> Bool {
  claim result == @must_lead(test, outcome, line)

  not @avoiders(line)[if outcome { @onward[test].if_true } else { @onward[test].if_false }]
}

// Whether any way leads to this line from the start of its function, or of the main program.
pub fn Flowchart.can_reach(self, line: Int) -> Bool {
  // One pass will do, since the only way up the page is to a loop that's been reached already.
  var reached = Set.of(@entries)
  for from, onward in @onward {
    if reached.has(from) {
      reached.add(onward.if_true)
      reached.add(onward.if_false)
    }
  }

  reached.has(line)
}
