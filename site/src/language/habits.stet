// What to write in Pebble in place of the habits that people bring from other languages. The
// parser knows none of them. It asks here about each line that it has read or given up on, and
// about each function that it can't find.
import ./line_reader { LineReader, read_expression }
import ./syntax { Expression, Operator }

const elif_advice = "Pebble has no “elif”. Write “else if” instead."
const print_advice = "print gives no value, so it needs a line of its own."

// `reader` is wherever the parser stopped on the line. A print counts only if the parser got that
// far, so that a mistake before it is told first.
pub fn advice_on_line(text: Str, reader: LineReader) -> Text? {
  if shorthand_advice(text) is some(advice) { return advice }
  if has_print_inside(reader) or goes_on_from_print(reader) { return print_advice }
  if reader.tokens.first()?.text == "elif" and is_unused_value(text) { return elif_advice }
  none
}

// `elif (x > 1)` reads as a call.
pub fn advice_on_unknown_function(name: Str) -> Text? {
  if name == "elif" { elif_advice } else { none }
}

// Spells out a line such as `x += 1`. Returns none for any other kind of line.
fn shorthand_advice(line: Str) -> Text? {
  (left, right) = line.cut('#').0.cut('=')
  value = (try right).trim()
  operator = try Operator.all.first_where(
    other => other.binding >= Operator.plus.binding and left.ends_with(other.symbol)
  )
  target = left[..left.size - operator.symbol.size].trim()
  if expression_in(target) is not some(:variable(_) | :slot(_, _)) { return none }

  operand: Text = match expression_in(value) {
    some(:binary(inner, _, _)) if inner.binding <= operator.binding => "({value})"
    some(_) => value
    none => "…"
  }

  "Pebble has no “{operator.symbol}=”. Write “{target} = {target} {operator.symbol} {operand}” instead."
}

fn expression_in(text: Str) -> Expression? {
  some(read_expression(text)) catch _ { none }
}

// Whether a call of print has been begun after the start of the line, as in `y = print(1)`.
fn has_print_inside(reader: LineReader) -> Bool {
  for at in 2..reader.at {
    if reader.tokens[at - 1].text == "print" and reader.tokens[at].text == "(" { return true }
  }

  false
}

// Whether a whole print has been read, and the line goes on to use its value, as in `print(1) + 2`.
fn goes_on_from_print(reader: LineReader) -> Bool {
  done = reader.tokens[..reader.at]
  done.first()?.text == "print"
    and done.last()?.text == ")"
    and done.count(token => token.text == "(") == done.count(token => token.text == ")")
    and (reader.next_operator() is not none or reader.is_at("["))
}

// `elif` can be a name, so it's only a habit where the line neither stores a value nor makes a
// call.
fn is_unused_value(text: Str) -> Bool {
  var reader = LineReader(text, 0) catch _ { return false }
  value = reader.expression() catch _ { return false }
  value is not :call(_, _) and not reader.is_at("=")
}
