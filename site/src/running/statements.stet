// Runs a program from start to finish, and records it.
import ../history/recording { Printed, Recording }
import ../history/writes { Problem }
import ../language/syntax { Expression, PrintItem, Program, Statement }
import ./expressions { evaluate }
import ./limits { cut_off }
import ./lists
import ./machine { Machine }
import ./operators { Traced, combine, literal }

// How a block ended.
pub type Flow = finished | returned | left_loop | skipped_round

pub fn record(program: Program) -> Recording {
  // However greedy a program is, there's only so much to remember.
  claim result.ledger.writes.size <= 250_000

  var machine = Machine(program)
  problem = run_main(edit machine, program.main)
  machine.finish(problem)
}

fn run_main(edit machine: Machine, main: [Statement]) -> Problem? {
  _ = run_block(edit machine, main) catch failure {
    return match failure {
      Problem(problem) => problem
      TooDeep(_) => cut_off(:nesting(machine.depth()))
    }
  }

  none
}

pub fn run_block(edit machine: Machine, block: [Statement]) -> Flow fails Problem | TooDeep {
  max_depth 550

  for statement in block {
    flow = run_statement(edit machine, statement)
    if flow != :finished { return flow }
  }

  :finished
}

fn run_statement(edit machine: Machine, statement: Statement) -> Flow fails Problem | TooDeep {
  machine.begin_line(statement.line)
  match statement.command {
    :assign(name, value) => machine.assign(name, evaluate(edit machine, value, name: name))
    :store(list, index, value) => {
      (holder, position) = (evaluate(edit machine, list), evaluate(edit machine, index))
      lists.store(edit machine, holder, position, evaluate(edit machine, value))
    }
    :perform(name, arguments) => _ = expressions.call(edit machine, name, arguments)
    :print(items) => print(edit machine, items)
    :branch(condition, body, otherwise) => {
      is_true = decide(edit machine, evaluate(edit machine, condition))
      return run_block(edit machine, if is_true { body } else { otherwise })
    }
    :repeat(condition, body) => {
      return run_loop(
        edit machine,
        body,
        (edit running, _) => decide(edit running, evaluate(edit running, condition)),
      )
    }
    :count(name, first, last, body) => {
      (from, to) = (evaluate(edit machine, first), evaluate(edit machine, last))
      return run_loop(
        edit machine,
        body,
        (edit running, round) => count(edit running, name, from, to, round),
      )
    }
    :visit(name, list, body) => {
      holder = evaluate(edit machine, list)
      return run_loop(
        edit machine,
        body,
        (edit running, round) => visit(edit running, name, holder, round),
      )
    }
    :leave_function(value) => {
      if value is some(answer) { give_back(edit machine, evaluate(edit machine, answer)) }
      return :returned
    }
    :leave_loop => return :left_loop
    :next_round => return :skipped_round
  }

  :finished
}

// `begin_round` says whether there's another round, and sets it up.
fn run_loop(
  edit machine: Machine,
  body: [Statement],
  begin_round: fn(edit Machine, Int) -> Bool fails Problem | TooDeep,
) -> Flow fails Problem | TooDeep {
  line = machine.line()
  var round = 0
  while begin_round(edit machine, round) {
    flow = run_block(edit machine, body)
    if flow == :returned { return flow }
    if flow == :left_loop { break }
    machine.begin_line(line)
    round += 1
  }

  :finished
}

fn count(edit machine: Machine, name: Str, first: Traced, last: Traced, round: Int) -> Bool {
  next = if round == 0 {
    first
  } else {
    latest = machine.memory().variable(machine.call(), name)

    // The largest number has no next one to compare.
    if latest.number() == Int.max_value() {
      return decide(edit machine, combine(:less, latest, last))
    }

    combine(:plus, latest, literal(:number(1)))
  }

  goes_on = decide(edit machine, combine(:at_most, next, last))
  if goes_on { machine.assign(name, next) }
  goes_on
}

fn visit(edit machine: Machine, name: Str, list: Traced, round: Int) -> Bool {
  index = literal(:number(round))
  goes_on = decide(edit machine, combine(:less, index, machine.memory().length(list)))
  if goes_on { machine.assign(name, machine.memory().slot(list, index)) }
  goes_on
}

fn decide(edit machine: Machine, take condition: Traced) -> Bool {
  is_true = condition.is_true()
  machine.write(:decision, "test", condition)
  is_true
}

fn give_back(edit machine: Machine, take answer: Traced) {
  title = copy machine.recorder.calls[machine.call()].title
  machine.write(:returned(machine.call()), title, answer)
}

// Every value is worked out first, so that they're all printed by the same step.
fn print(edit machine: Machine, items: [PrintItem]) fails Problem | TooDeep {
  var values = Map<Int, Traced>()
  for index, item in items {
    if item is :value(expression) { values[index] = evaluate(edit machine, expression) }
  }

  var printed = List<Printed>()
  for index, item in items {
    if item is :words(words) { printed.push(:words(words)) }
    if values.get(index) is some(value) {
      printed.push(:value(machine.write(:output, "printed", value)))
    }
  }

  machine.add_output(printed)
}
