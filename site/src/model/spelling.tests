// The plain model shares the parser, so this checks that on the same random programs. Only one tree
// both spells a program out and nests its operators by their ranks.
import ../helpers/runs { with_newlines }
import ../language/parser { parse }
import ../language/syntax { Expression, PrintItem, Statement }
import ./programs { random_program }

table rank_of(symbol: Str) -> Int {
  "or"              => 1
  "and"             => 2
  "not"             => 3
  "+" or "-"        => 5
  "*" or "/" or "%" => 6
  else              => 4
}

fn rank(expression: Expression) -> Int {
  match expression {
    :binary(operator, _, _) => rank_of(operator.symbol)
    :opposite(_) => rank_of("not")
    :negative(_) => 7
    else => 8
  }
}

fn spelled(expression: Expression, least_rank: Int = 0) -> Text {
  own = rank(expression)
  expect own >= least_rank
  match expression {
    :number(number) => "{number}"
    :truth(is_true) => "{is_true}"
    :variable(name) => name
    :list(items) => "[{series(items)}]"
    :slot(list, index) => "{spelled(list, least_rank: own)}[{spelled(index)}]"
    :call(name, arguments) => "{name}({series(arguments)})"
    :group(inner) => "({spelled(inner)})"
    :negative(inner) => "-{spelled(inner, least_rank: own)}"
    :opposite(inner) => "not {spelled(inner, least_rank: own)}"
    :binary(operator, left, right) => {
      "{spelled(left, least_rank: own)} {operator.symbol} {spelled(right, least_rank: own + 1)}"
    }
  }
}

fn series(items: [Expression]) -> Text { items.map(item => spelled(item)).join(", ") }

fn print_item(item: PrintItem) -> Text {
  match item {
    :words(words) => "\"{words}\""
    :value(value) => spelled(value)
  }
}

fn first_line(statement: Statement) -> Text {
  match statement.command {
    :assign(name, value) => "{name} = {spelled(value)}"
    :store(list, index, value) => "{spelled(:slot(list, index))} = {spelled(value)}"
    :perform(name, arguments) => "{name}({series(arguments)})"
    :print(items) => "print({items.map(print_item).join(", ")})"
    :branch(test, _, _) => "if {spelled(test)}"
    :repeat(test, _) => "while {spelled(test)}"
    :count(name, first, last, _) => "for {name} in {spelled(first)} to {spelled(last)}"
    :visit(name, list, _) => "for {name} in {spelled(list)}"
    :leave_function(some(value)) => "return {spelled(value)}"
    :leave_function(none) => "return"
    :leave_loop => "break"
    :next_round => "continue"
  }
}

fn add_statement(edit lines: List<Text>, statement: Statement, prefix: Str = "") {
  lines.push(prefix + first_line(statement))
  expect statement.line == lines.size
  match statement.command {
    :branch(_, body, otherwise) => {
      for inner in body { add_statement(edit lines, inner) }
      if otherwise is [only] and only.line == lines.size + 1 {
        return add_statement(edit lines, only, prefix: "else ")
      }

      if not otherwise.is_empty() { lines.push("else") }
      add_block(edit lines, otherwise)
    }
    :repeat(_, body) | :count(_, _, _, body) | :visit(_, _, body) => add_block(edit lines, body)
    else => {}
  }
}

fn add_block(edit lines: List<Text>, block: [Statement]) {
  for statement in block { add_statement(edit lines, statement) }
  lines.push("end")
}

test "a program's tree spells it out, line for line" (seed: Int) {
  source = with_newlines(random_program(seed))
  program = parse(source)
  var lines = List<Text>()
  for name, function in program.functions {
    lines.push("def {name}({function.parameters.join(", ")})")
    expect function.first_line == lines.size
    add_block(edit lines, function.body)
    expect function.last_line == lines.size
  }

  for statement in program.main { add_statement(edit lines, statement) }
  expect lines.join("\n") == source
}
