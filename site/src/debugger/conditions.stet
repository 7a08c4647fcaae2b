// A breakpoint's condition. It's checked against a moment of the recording, which it can't change,
// so its answer doesn't depend on when it's asked or from which direction.
import ../history/writes { Problem }
import ../language/line_reader { read_expression }
import ../language/syntax { Expression }
import ../running/meaning { value_of }
import ../running/memory { Memory }
import ../running/operators { Traced, literal }

pub type Condition = always | test(Expression) | invalid(message: Text)

pub fn Condition.new(text: Str) -> Condition {
  claim (result is :always) == text.is_blank()

  if text.is_blank() { return :always }
  Condition.test(read_expression(text)) catch error { :invalid(error.message) }
}

// A watched value is worked out by this too, so its messages mustn't name either box.
pub fn evaluate(expression: Expression, memory: Memory, call: Int) -> Traced fails Problem {
  claim if succeeds { value_of(expression, memory, call) == result.value }
  claim if fails { value_of(expression, memory, call) is none }

  match expression {
    :number(number) => literal(:number(number))
    :truth(is_true) => literal(:truth(is_true))
    :variable(name) => memory.variable(call, name)
    :group(inner) => operators.group(evaluate(inner, memory, call))
    :negative(inner) => operators.negative(evaluate(inner, memory, call))
    :opposite(inner) => operators.opposite(evaluate(inner, memory, call))
    :binary(operator, left, right) => {
      first = evaluate(left, memory, call)
      operators.short_circuit(operator, first)
        else operators.combine(operator, first, evaluate(right, memory, call))
    }
    :slot(list, index) => memory.slot(evaluate(list, memory, call), evaluate(index, memory, call))
    :call("len", [list]) => memory.length(evaluate(list, memory, call))
    :call(_, _) | :list(_) => fail Problem {
      message: "A breakpoint can use variables, slots and len(…), but can't make lists or call functions.",
    }
  }
}
