// What to write in Pebble in place of the habits that people bring from other languages.
import ./line_reader { read_expression }
import ./syntax { Expression, Operator }

pub const elif_advice = "Pebble has no “elif”. Write “else if” instead."

// Spells out a line such as `x += 1`. Returns none for any other kind of line.
pub fn shorthand_advice(line: Str) -> Text? {
  (left, right) = line.cut('#').0.cut('=')
  value = (try right).trim()
  operator = try Operator.all.first_where(
    other => other.binding >= Operator.plus.binding and left.ends_with(other.symbol)
  )
  target = left[..left.size - operator.symbol.size].trim()
  if expression_in(target) is not some(:variable(_) | :slot(_, _)) { return none }

  operand: Text = match expression_in(value) {
    some(:binary(inner, _, _)) if inner.binding <= operator.binding => "({value})"
    some(_) => value
    none => "…"
  }

  "Pebble has no “{operator.symbol}=”. Write “{target} = {target} {operator.symbol} {operand}” instead."
}

fn expression_in(text: Str) -> Expression? {
  some(read_expression(text)) catch _ { none }
}
