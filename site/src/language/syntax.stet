// The shape of a Pebble program. Each statement has a line to itself.

pub data SyntaxError { line: Int, message: Text }

// An operator with a higher `binding` is applied sooner.
pub table Operator | symbol: Str | binding: Int {
  either           | "or"        | 1
  both             | "and"       | 2
  equal            | "=="        | 4
  unequal          | "!="        | 4
  less             | "<"         | 4
  at_most          | "<="        | 4
  greater          | ">"         | 4
  at_least         | ">="        | 4
  plus             | "+"         | 5
  minus            | "-"         | 5
  times            | "*"         | 6
  divide           | "/"         | 6
  remainder        | "%"         | 6
}

pub table Builtin | word: Str | parameter_count: Int {
  length          | "len"     | 1
  push            | "push"    | 2
  pop             | "pop"     | 1
  duplicate       | "copy"    | 1
}

pub fn Builtin.named(word: Str) -> Builtin? {
  Builtin.all.first_where(builtin => builtin.word == word)
}

pub type Expression =
  | number(Int)
  | truth(Bool)
  | variable(Text)
  | list(items: List<Expression>)
  | slot(list: Expression, index: Expression)
  | call(name: Text, arguments: List<Expression>)
  | group(Expression)
  | negative(Expression)
  | opposite(Expression)
  | binary(operator: Operator, left: Expression, right: Expression)

pub type PrintItem = words(Text) | value(Expression)

// An `else if` is a `branch` that stands alone in another's `otherwise`.
pub type Command =
  | assign(name: Text, value: Expression)
  | store(list: Expression, index: Expression, value: Expression)
  | perform(name: Text, arguments: List<Expression>)
  | print(items: List<PrintItem>)
  | branch(condition: Expression, body: List<Statement>, otherwise: List<Statement>)
  | repeat(condition: Expression, body: List<Statement>)
  | count(name: Text, first: Expression, last: Expression, body: List<Statement>)
  | visit(name: Text, list: Expression, body: List<Statement>)
  | leave_function(value: Expression?)
  | leave_loop
  | next_round

pub data Statement { line: Int, command: Command }

// `first_line` has its `def`, and `last_line` its `end`.
pub data Function {
  name: Text,
  parameters: List<Text>,
  body: List<Statement>,
  first_line: Int,
  last_line: Int,
}

// `runnable_lines` are those at which a run could pause.
pub data Program {
  main: List<Statement> = [],
  functions: Map<Text, Function> = Map(),
  runnable_lines: Set<Int> = Set(),
}

// The name of the function that a line is in. It's none in the main program.
pub fn Program.function_at(self, line: Int) -> Text? {
  for name, function in @functions {
    if function.first_line <= line <= function.last_line { return name }
  }

  none
}
