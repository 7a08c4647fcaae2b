// Where a call can go from each line, judged by the program's text alone.
import ./syntax { Program, Statement }

// Stands in place of a line for the end of a call, or of the main program.
const way_out = 0

// The line that comes next. The two differ only after a test.
data Onward { if_true: Int, if_false: Int }

fn straight_to(line: Int) -> Onward { Onward { if_true: line, if_false: line } }

// `onward` is indexed by line. `entries` has the first line that each function runs, and the main
// program's.
pub type Flowchart { onward: List<Onward>, entries: List<Int> = [] }

// Where a block goes on to when it ends, and where its `continue` and its `break` go.
data Exits { after: Int, next_round: Int = way_out, after_loop: Int = way_out }

pub fn Flowchart.new(program: Program) -> Flowchart {
  var last_line = program.runnable_lines.keys().max() else 0
  for _, function in program.functions { last_line = max(last_line, function.last_line) }

  var chart = Flowchart { onward: List.filled(last_line + 1, straight_to(way_out)) }
  chart.entries.push(chart.add_block(program.main, Exits { after: way_out }))
  for _, function in program.functions {
    chart.entries.push(chart.add_block(function.body, Exits { after: function.last_line }))
  }

  chart
}

// Returns the line that a call goes to when it enters the block.
fn Flowchart.add_block(edit self, block: [Statement], exits: Exits) -> Int {
  var after = exits.after
  for statement in reverse block {
    line = statement.line
    onward = match statement.command {
      :assign(_, _) | :store(_, _, _) | :perform(_, _) | :print(_) => straight_to(after)
      :branch(_, body, otherwise) => Onward {
        if_true: @add_block(body, Exits { ..exits, after }),
        if_false: @add_block(otherwise, Exits { ..exits, after }),
      }
      :repeat(_, body) | :count(_, _, _, body) | :visit(_, _, body) => Onward {
        if_true: @add_block(body, Exits { after: line, next_round: line, after_loop: after }),
        if_false: after,
      }
      :leave_function(_) => straight_to(way_out)
      :leave_loop => straight_to(exits.after_loop)
      :next_round => straight_to(exits.next_round)
    }

    @onward[line] = onward
    after = line
  }

  after
}

// Says of each line whether a call that's about to run it could end without ever running `avoided`.
fn Flowchart.avoiders(self, avoided: Int) -> List<Bool> {
  var avoids = List.filled(@onward.size, false), has_grown = true
  avoids[way_out] = true
  while has_grown {
    has_grown = false

    // Most ways lead down the page, so going up it takes few rounds.
    for line, onward in reverse @onward {
      if not avoids[line]
          and line != avoided
          and (avoids[onward.if_true] or avoids[onward.if_false]) {
        avoids[line] = true
        has_grown = true
      }
    }
  }

  avoids
}

// The test lines that have one outcome that's bound to lead to this line, and one that isn't.
pub fn Flowchart.deciders(self, line: Int) -> Set<Int> {
  avoids = @avoiders(line)
  var found = Set<Int>()
  for test, onward in @onward {
    if avoids[onward.if_true] != avoids[onward.if_false] { found.add(test) }
  }

  found
}

// Whether that outcome of a test is bound to lead to this line.
pub fn Flowchart.is_bound(self, test: Int, outcome: Bool, line: Int) -> Bool {
  not @avoiders(line)[if outcome { @onward[test].if_true } else { @onward[test].if_false }]
}

// Whether any way leads to this line from the start of its function, or of the main program.
pub fn Flowchart.can_reach(self, line: Int) -> Bool {
  // One pass will do, since the only way up the page is to a loop that's been reached already.
  var reached = Set.of(@entries)
  for from, onward in @onward {
    if reached.has(from) {
      reached.add(onward.if_true)
      reached.add(onward.if_false)
    }
  }

  reached.has(line)
}
