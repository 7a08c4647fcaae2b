// A breakpoint's two boxes, and what each comes to at a step. They're worked out from a moment of
// the recording, which they can't change, so the answer is the same from either direction.
import ../history/ledger { Ledger }
import ../history/steps { Step }
import ../history/writes { Problem }
import ../language/line_reader { read_expression }
import ../language/syntax { Expression }
import ../language/values { Value }
import ../running/meaning { value_of }
import ../running/memory { Memory }
import ../running/operators { Traced, literal }

pub type BoxKind = condition | watch

// What's been typed in a box.
pub type Entry = blank | expression(Expression) | unreadable(message: Text)

pub fn Entry.new(text: Str) -> Entry {
  claim (result is :blank) == text.is_blank()

  if text.is_blank() { return :blank }
  Entry.expression(read_expression(text)) catch error { :unreadable(error.message) }
}

pub data Boxes { condition: Entry, watch: Entry }

fn Boxes.entry(self, kind: BoxKind) -> read Entry {
  match kind {
    :condition => @condition
    :watch => @watch
  }
}

// What a box came to at one step. A step is a visit if it begins a line that has a breakpoint.
pub type Sighting =
  | no_visit
  | blank
  | unreadable
  | seen(Value)
  | whole_list
  | unknown(message: Text)

// `by_line` has each breakpoint's boxes.
pub fn look(kind: BoxKind, by_line: Map<Int, Boxes>, step: Step, ledger: Ledger) -> Sighting {
  spec entry = if step.kind == :line { by_line.get(step.line)?.entry(kind) } else { none }
  claim (result == :no_visit) == (entry is none)
  claim (result == :blank) == (entry is some(:blank))

  // It sees just what the expression is worth, if that suits the box.
  claim match suitable_value(kind, entry, step, ledger) {
    some(value) => result == :seen(value)
    none => result is not :seen(_)
  }

  if step.kind != :line { return :no_visit }
  boxes = by_line.get(step.line) else return :no_visit
  match boxes.entry(kind) {
    :blank => :blank
    :unreadable(_) => :unreadable
    :expression(expression) => {
      memory = Memory { ledger, moment: step.moment }
      sighting_of(kind, evaluate(expression, memory, step.call)) catch problem {
        :unknown(problem.message)
      }
    }
  }
}

spec fn suitable_value(kind: BoxKind, entry: Entry?, step: Step, ledger: Ledger) -> Value? {
  some(:expression(expression)) = entry else return none
  value = try value_of(expression, Memory { ledger, moment: step.moment }, step.call)
  is_suitable = if kind == :condition { value is :truth(_) } else { value is not :list(_) }
  if is_suitable { value } else { none }
}

// A condition has to be true or false. A list is the same list whatever is in it, so it can't be
// watched.
fn sighting_of(kind: BoxKind, traced: Traced) -> Sighting {
  match kind {
    :condition => :seen(:truth(traced.is_true()))
    :watch => if traced.value is :list(_) { :whole_list } else { :seen(traced.value) }
  }
}

// Its messages serve both boxes, so they mustn't name either.
pub fn evaluate(expression: Expression, memory: Memory, call: Int) -> Traced fails Problem {
  claim if succeeds { value_of(expression, memory, call) == result.value }
  claim if fails { value_of(expression, memory, call) is none }

  match expression {
    :number(number) => literal(:number(number))
    :truth(is_true) => literal(:truth(is_true))
    :variable(name) => memory.variable(call, name)
    :group(inner) => operators.group(evaluate(inner, memory, call))
    :negative(inner) => operators.negative(evaluate(inner, memory, call))
    :opposite(inner) => operators.opposite(evaluate(inner, memory, call))
    :binary(operator, left, right) => {
      first = evaluate(left, memory, call)
      operators.short_circuit(operator, first)
        else operators.combine(operator, first, evaluate(right, memory, call))
    }
    :slot(list, index) => memory.slot(evaluate(list, memory, call), evaluate(index, memory, call))
    :call("len", [list]) => memory.length(evaluate(list, memory, call))
    :call(_, _) | :list(_) => fail Problem {
      message: "A breakpoint can use variables, slots and len(…), but can't make lists or call functions.",
    }
  }
}
