// A plain model of Pebble. It overwrites its variables and slots as an ordinary interpreter does,
// and stamps each value as it's stored. It shares the parser with the real one, and nothing else
// that computes.
import ../helpers/runs { parsed }
import ../history/steps { StepKind }
import ../history/writes { Cell }
import ../language/syntax { Expression, Function, Operator, Statement }
import ../language/values { Value }

// No test's program comes near this. It ends the run of one that `stet test --for` has damaged.
const max_pauses = 1000

// A write, known by when and where it was made.
pub data Stamp { step: Int, cell: Cell, value: Value }

// A value that's being worked out, with the writes that it's made from and those that chose them.
data Worked { value: Value, inputs: List<Stamp> = [], pickers: List<Stamp> = [] }

pub data Made { stamp: Stamp, inputs: List<Stamp>, pickers: List<Stamp> }
pub data PlainFrame { call: Int, line: Int = 0, variables: Map<Text, Stamp> = Map() }
pub data PlainList { slots: List<Stamp>, length: Stamp }

// The whole state before a step. The running call is the last of the `frames`.
pub data Pause {
  kind: StepKind,
  frames: List<PlainFrame>,
  lists: List<PlainList>,
  lines_printed: Int,
}

// The lists among these values that exist by now, and all those inside them.
pub fn Pause.lists_from(self, take values: List<Value>) -> Map<Int, PlainList> {
  var found = Map<Int, PlainList>()
  while values.pop() is some(value) {
    if value is :list(list) and list < @lists.size and not found.has(list) {
      found[list] = @lists[list]
      values += @lists[list].slots.map(slot => slot.value)
    }
  }

  found
}

pub fn Pause.variable_values(self) -> List<Value> {
  @frames.flat_map(frame => frame.variables.map((_, stamp) => stamp.value))
}

pub data PlainRun {
  functions: Map<Text, Function>,
  frames: List<PlainFrame> = [PlainFrame { call: 0 }],
  lists: List<PlainList> = [],
  call_count: Int = 0,
  lines_printed: Int = 0,
  made: List<Made> = [],
  pauses: List<Pause> = [],
  has_crashed: Bool = false,
}

data Crash {}
type Exit = went_on | broke | continued | returned(Stamp?)

pub fn plain_run(source: Str) -> PlainRun {
  program = parsed(source)
  var run = PlainRun { functions: program.functions }
  run.pause(:start, 0)
  _ = run.block(program.main) catch _ { run.has_crashed = true }
  run.pause(:finish, if run.has_crashed { run.running().line } else { 0 })
  run
}

fn PlainRun.running(self) -> edit PlainFrame { @frames[@frames.size - 1] }

fn PlainRun.pause(edit self, kind: StepKind, line: Int) {
  @running().line = line
  @pauses.push(Pause { kind, frames: @frames, lists: @lists, lines_printed: @lines_printed })
}

fn PlainRun.stamp(edit self, cell: Cell, worked: Worked) -> Stamp {
  stamp = Stamp { step: @pauses.size - 1, cell, value: worked.value }
  @made.push(Made { stamp, inputs: worked.inputs, pickers: worked.pickers })
  stamp
}

fn PlainRun.set(edit self, name: Str, worked: Worked) {
  stamp = @stamp(:variable(@running().call, name), worked)
  @running().variables[name] = stamp
}

fn PlainRun.decide(edit self, test: Worked) -> Bool {
  is_true = truth_of(test)
  _ = @stamp(:decision, test)
  is_true
}

fn PlainRun.block(edit self, block: [Statement]) -> Exit fails Crash {
  if @pauses.size > max_pauses { fail Crash {} }
  for statement in block {
    @pause(:line, statement.line)
    exit = @statement(statement)
    if exit != :went_on { return exit }
  }

  :went_on
}

fn PlainRun.statement(edit self, statement: Statement) -> Exit fails Crash {
  match statement.command {
    :assign(name, value) => @set(name, @value(value))
    :store(list, index, value) => {
      (holder, position, item) = (@value(list), @value(index), @value(value))
      cell = @slot(holder, number_of(position)).cell
      stamp = @stamp(cell, chosen_by(item, [holder, position]))
      @lists[list_of(holder)].slots[number_of(position)] = stamp
    }
    :perform(name, arguments) => _ = @call(name, @values(arguments))
    :print(items) => {
      shown = items.filter_map(item => if item is :value(value) { some(value) } else { none })
      for worked in @values(shown) { _ = @stamp(:output, worked) }
      @lines_printed += 1
    }
    :branch(test, body, otherwise) => {
      return @block(if @decide(@value(test)) { body } else { otherwise })
    }
    :repeat(_, body) => return @rounds(statement, [], body)
    :count(_, first, last, body) => return @rounds(statement, @values([first, last]), body)
    :visit(_, list, body) => return @rounds(statement, @values([list]), body)
    :leave_function(none) => return :returned(none)
    :leave_function(some(value)) => {
      answer = @value(value)
      return :returned(@stamp(:returned(@running().call), answer))
    }
    :leave_loop => return :broke
    :next_round => return :continued
  }

  :went_on
}

// `heading` has what a `for` works out once, before its first round.
fn PlainRun.rounds(edit self, statement: Statement, heading: [Worked], body: [Statement]) -> Exit
    fails Crash {
  var round = 0
  while @begins_round(statement, heading, round) {
    exit = @block(body)
    if exit is :returned(_) { return exit }
    if exit == :broke { break }
    @pause(:line, statement.line)
    round += 1
  }

  :went_on
}

fn PlainRun.begins_round(edit self, statement: Statement, heading: [Worked], round: Int) -> Bool
    fails Crash {
  match statement.command {
    :repeat(test, _) => return @decide(@value(test))
    :count(name, _, _, _) => {
      if round > 0 and number_of(@value(:variable(name))) == Int.max_value() {
        return @decide(binary(:less, @value(:variable(name)), heading[1]))
      }

      next = if round == 0 { heading[0] } else { binary(:plus, @value(:variable(name)), number(1)) }
      if not @decide(binary(:at_most, next, heading[1])) { return false }
      @set(name, next)
    }
    :visit(name, _, _) => {
      if not @decide(binary(:less, number(round), @length(heading[0]))) { return false }
      @set(name, chosen_by(taken_from(@slot(heading[0], round)), heading))
    }
    else => panic("only a loop has rounds")
  }

  true
}

fn PlainRun.values(edit self, expressions: [Expression]) -> List<Worked> fails Crash {
  var values = List<Worked>()
  for expression in expressions { values.push(@value(expression)) }
  values
}

fn PlainRun.value(edit self, expression: Expression) -> Worked fails Crash {
  match expression {
    :number(whole) => number(whole)
    :truth(is_true) => Worked { value: :truth(is_true) }
    :variable(name) => taken_from(@running().variables.get(name) else fail Crash {})
    :list(items) => {
      parts = @values(items)
      Worked {
        value: @new_list(parts, number(parts.size)),
        inputs: parts.flat_map(part => part.inputs),
        pickers: parts.flat_map(part => part.pickers),
      }
    }
    :slot(list, index) => {
      (holder, position) = (@value(list), @value(index))
      chosen_by(taken_from(@slot(holder, number_of(position))), [holder, position])
    }
    :call(name, arguments) => @call(name, @values(arguments)) else fail Crash {}
    :group(inner) => @value(inner)
    :negative(inner) => binary(:minus, number(0), @value(inner))
    :opposite(inner) => binary(:equal, Worked { value: :truth(false) }, @value(inner))
    :binary(operator, left, right) => {
      first = @value(left)
      if operator == :either and truth_of(first) { return first }
      if operator == :both and not truth_of(first) { return first }
      binary(operator, first, @value(right))
    }
  }
}

fn PlainRun.call(edit self, name: Str, arguments: [Worked]) -> Worked? fails Crash {
  match name {
    "len" => @length(arguments[0])
    "copy" => {
      items =
        @lists[list_of(arguments[0])].slots.map(slot => chosen_by(taken_from(slot), arguments))
      Worked { ..arguments[0], value: @new_list(items, @length(arguments[0])) }
    }
    "push" => {
      list = list_of(arguments[0])
      stamp = @stamp(:slot(list, @lists[list].slots.size), chosen_by(arguments[1], arguments[..1]))
      @lists[list].slots.push(stamp)
      @change_length(arguments[0], 1)
      none
    }
    "pop" => {
      stamp = @lists[list_of(arguments[0])].slots.pop() else fail Crash {}
      @change_length(arguments[0], -1)
      chosen_by(taken_from(stamp), arguments)
    }
    else => {
      function = copy @functions[name]
      @call_count += 1
      @frames.push(PlainFrame { call: @call_count })
      for index, parameter in function.parameters { @set(parameter, arguments[index]) }
      exit = @block(function.body)
      if exit == :went_on { @pause(:line, function.last_line) }
      _ = @frames.pop()
      @pause(:resume, @running().line)
      if exit is :returned(some(stamp)) { taken_from(stamp) } else { none }
    }
  }
}

fn PlainRun.new_list(edit self, items: [Worked], size: Worked) -> Value {
  list = @lists.size
  var slots = List<Stamp>()
  for index, item in items { slots.push(@stamp(:slot(list, index), item)) }
  length = @stamp(:length(list), size)
  @lists.push(PlainList { slots, length })
  :list(list)
}

fn PlainRun.slot(self, list: Worked, index: Int) -> Stamp {
  @lists[list_of(list)].slots.get(index) else fail Crash {}
}

fn PlainRun.length(self, list: Worked) -> Worked {
  chosen_by(taken_from(@lists[list_of(list)].length), [list])
}

fn PlainRun.change_length(edit self, list: Worked, change: Int) {
  stamp = @stamp(:length(list_of(list)), binary(:plus, @length(list), number(change)))
  @lists[list_of(list)].length = stamp
}

fn number(whole: Int) -> Worked { Worked { value: :number(whole) } }

fn taken_from(stamp: Stamp) -> Worked { Worked { value: stamp.value, inputs: [stamp] } }

fn chosen_by(take worked: Worked, choosers: [Worked]) -> Worked {
  for chooser in choosers { worked.pickers += chooser.inputs + chooser.pickers }
  worked
}

fn binary(operator: Operator, left: Worked, right: Worked) -> Worked {
  value: Value = match (left.value, operator.symbol, right.value) {
    (:truth(a), "or", :truth(b)) => :truth(a or b)
    (:truth(a), "and", :truth(b)) => :truth(a and b)
    (:truth(a), "==", :truth(b)) => :truth(a == b)
    (:truth(a), "!=", :truth(b)) => :truth(a != b)
    (:number(a), "==", :number(b)) => :truth(a == b)
    (:number(a), "!=", :number(b)) => :truth(a != b)
    (:number(a), "<", :number(b)) => :truth(a < b)
    (:number(a), "<=", :number(b)) => :truth(a <= b)
    (:number(a), ">", :number(b)) => :truth(a > b)
    (:number(a), ">=", :number(b)) => :truth(a >= b)
    (:number(a), "+", :number(b)) => fitted(i128(a) + b)
    (:number(a), "-", :number(b)) => fitted(i128(a) - b)
    (:number(a), "*", :number(b)) => fitted(i128(a) * b)
    (:number(a), "/", :number(b)) if b != 0 => fitted(i128(a) / b)
    (:number(a), "%", :number(b)) if b != 0 => fitted(i128(a) % b)
    else => fail Crash {}
  }

  Worked { value, inputs: left.inputs + right.inputs, pickers: left.pickers + right.pickers }
}

fn fitted(exact: i128) -> Value { :number(Int.of(exact) else fail Crash {}) }

fn number_of(worked: Worked) -> Int {
  if worked.value is :number(whole) { whole } else { fail Crash {} }
}

fn truth_of(worked: Worked) -> Bool {
  if worked.value is :truth(is_true) { is_true } else { fail Crash {} }
}

fn list_of(worked: Worked) -> Int {
  if worked.value is :list(list) { list } else { fail Crash {} }
}

// What an expression that only reads would come to if it were run at this pause.
pub fn Pause.value_of(self, expression: Expression) -> Value? {
  var run = PlainRun { functions: Map(), frames: @frames, lists: @lists }
  some(run.value(expression).value) catch _ { none }
}

pub fn PlainRun.has_begun(self, line: Int) -> Bool {
  @pauses.any(pause => pause.kind == :line and pause.frames.last()?.line == line)
}
