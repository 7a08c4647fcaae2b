// Reads a whole program, a line at a time.
import ./habits { advice_on_line, advice_on_unknown_function }
import ./line_reader { CallSite, LineReader }
import ./syntax { Builtin, Command, Function, PrintItem, Program, Statement, SyntaxError }

const misplaced_else = "This “else” doesn't belong to an “if”."

// `reader` is on the line that's being read, and `program` has what's been read so far.
type Parser {
  lines: List<Text>,
  reader: LineReader,
  program: Program = Program {},
  calls: List<CallSite> = [],
}

// What a block is inside of.
type Surroundings { is_in_function: Bool = false, is_in_loop: Bool = false }

pub fn parse(source: Str) -> Program fails SyntaxError {
  var parser = Parser { lines: source.lines().map(line => Text(line)), reader: LineReader("", 0) }
  parser.top_level() catch failure {
    fail match failure {
      TooDeep(_) => parser.reader.error("This is nested too deeply.")
      SyntaxError(error) => parser.advice() else error
    }
  }

  for call in parser.calls { check_call(call, parser.program) }
  parser.program
}

pub fn first_error(source: Str) -> SyntaxError? {
  _ = parse(source) catch error { return error }
  none
}

fn check_call(call: CallSite, program: Program) {
  wanted = Builtin.named(call.name)?.parameter_count
    else program.functions.get(call.name)?.parameters.size
    else fail SyntaxError {
      line: call.line,
      message: advice_on_unknown_function(call.name) else "There's no function called {call.name}.",
    }

  if call.argument_count != wanted {
    message =
      "{call.name} takes {wanted.with_noun("value", "values")}, but is given {call.argument_count}."
    fail SyntaxError { line: call.line, message }
  }
}

// The advice on this line, if it shows a habit. That takes the place of any other error in it.
fn Parser.advice(self) -> SyntaxError? {
  text = try @lines.get(@reader.line - 1)
  @reader.error(try advice_on_line(text, @reader))
}

// Finishes this line, and moves to the next that has code. Returns false if there's none.
fn Parser.next_line(edit self) -> Bool {
  if @advice() is some(advice) { fail advice }
  @reader.need_end()
  @calls.extend(@reader.calls)
  while @lines.get(@reader.line) is some(text) {
    @reader = LineReader(text, @reader.line + 1)
    if not @reader.is_done() { return true }
  }

  false
}

fn Parser.top_level(edit self) {
  while @next_line() {
    if @reader.eat("def") {
      @function()
    } else {
      statement = @statement(Surroundings {})
      @program.main.push(statement)
    }
  }
}

fn Parser.function(edit self) {
  first_line = @reader.line
  name = @reader.name()
  if name == "print" or Builtin.named(name) is not none or @program.functions.has(name) {
    fail @reader.error("There's already a function called {name}.")
  }

  parameters = @parameters()
  body = @block(Surroundings { is_in_function: true })
  @program.functions[name] = Function {
    name,
    parameters,
    body,
    first_line,
    last_line: @reader.line,
  }

  if body.last()?.command is not some(:leave_function(_)) {
    @program.runnable_lines.add(@reader.line)
  }
}

fn Parser.parameters(edit self) -> List<Text> {
  var names = List<Text>()
  @reader.need("(")
  while @reader.has_item(")", names.size) {
    name = @reader.name()
    if names.has(name) { fail @reader.error("Two parameters are called {name}.") }
    names.push(name)
  }

  names
}

// Reads the statements under this line, and their `end`.
fn Parser.block(edit self, inside: Surroundings) -> List<Statement> fails SyntaxError | TooDeep {
  (body, has_else) = @block_or_half(inside)
  if has_else { fail @reader.error(misplaced_else) }
  body
}

// The same, but it stops at an `else` too, and then returns true.
fn Parser.block_or_half(edit self, inside: Surroundings) -> (List<Statement>, Bool)
    fails SyntaxError | TooDeep {
  line = @reader.line
  var body = List<Statement>()
  while @next_line() {
    if @reader.eat("end") { return (body, false) }
    if @reader.eat("else") { return (body, true) }
    body.push(@statement(inside))
  }

  fail SyntaxError { line, message: "This line begins a block that has no “end”." }
}

fn Parser.statement(edit self, inside: Surroundings) -> Statement fails SyntaxError | TooDeep {
  max_depth 100

  line = @reader.line
  refuse_misplaced_keyword(@reader)
  @program.runnable_lines.add(line)
  command = if @reader.eat("if") {
    @branch(inside)
  } else if @reader.eat("while") {
    Command.repeat(@reader.expression(), @block(Surroundings { ..inside, is_in_loop: true }))
  } else if @reader.eat("for") {
    @for_loop(Surroundings { ..inside, is_in_loop: true })
  } else if @reader.eat("print") {
    Command.print(read_print_items(edit @reader))
  } else {
    read_jump(edit @reader, inside) else read_assignment_or_call(edit @reader)
  }

  Statement { line, command }
}

fn Parser.branch(edit self, inside: Surroundings) -> Command fails SyntaxError | TooDeep {
  condition = @reader.expression()
  (body, has_else) = @block_or_half(inside)
  if not has_else { return :branch(condition, body, []) }
  if @reader.is_at("if") { return :branch(condition, body, [@statement(inside)]) }
  :branch(condition, body, @block(inside))
}

fn Parser.for_loop(edit self, inside: Surroundings) -> Command fails SyntaxError | TooDeep {
  name = @reader.name()
  @reader.need("in")
  first = @reader.expression()
  if not @reader.eat("to") { return :visit(name, first, @block(inside)) }
  :count(name, first, @reader.expression(), @block(inside))
}

// Where one of these belongs, it's been read before any statement is looked for.
fn refuse_misplaced_keyword(reader: LineReader) {
  if reader.is_at("end") { fail reader.error("This “end” has no block to close.") }
  if reader.is_at("else") { fail reader.error(misplaced_else) }
  if reader.is_at("def") {
    fail reader.error("A function can't go inside a block. Is an “end” missing above?")
  }
}

fn read_jump(edit reader: LineReader, inside: Surroundings) -> Command? {
  if reader.eat("return") {
    if not inside.is_in_function { fail reader.error("“return” only works inside a function.") }
    return :leave_function(if reader.is_done() { none } else { reader.expression() })
  }

  is_break = reader.eat("break")
  if not is_break and not reader.eat("continue") { return none }
  if not inside.is_in_loop { fail reader.error("This only works inside a loop.") }
  if is_break { :leave_loop } else { :next_round }
}

fn read_assignment_or_call(edit reader: LineReader) -> Command {
  target = reader.expression()
  is_assignment = reader.eat("=")
  match target {
    :variable(name) if is_assignment => :assign(name, reader.expression())
    :slot(list, index) if is_assignment => :store(list, index, reader.expression())
    _ if is_assignment => fail reader.error("Only a variable or a slot can go before “=”.")
    :call(name, arguments) => :perform(name, arguments)
    else => fail reader.error("This value isn't used. Store it with “=”, or print it.")
  }
}

fn read_print_items(edit reader: LineReader) -> List<PrintItem> {
  var items = List<PrintItem>()
  reader.need("(")
  while reader.has_item(")", items.size) {
    items.push(match reader.eat_kind(:words) {
      some(quoted) => :words(quoted[1..quoted.size - 1])
      none => :value(reader.expression())
    })
  }

  items
}
