// What an expression that only reads is worth at one moment, said plainly and for proofs alone. The
// program's evaluator and the conditions' are each held to this, and so to each other.
import ../history/writes { Cell }
import ../language/syntax { Expression, Operator }
import ../language/values { Value }
import ./memory { Memory }

// Whether it makes no list and calls nothing but `len`, which is what a condition may do.
pub spec fn only_reads(expression: Expression) -> Bool {
  match expression {
    :number(_) | :truth(_) | :variable(_) => true
    :group(inner) | :negative(inner) | :opposite(inner) => only_reads(inner)
    :binary(_, left, right) | :slot(left, right) => only_reads(left) and only_reads(right)
    :call("len", [list]) => only_reads(list)
    :call(_, _) | :list(_) => false
  }
}

// Returns none if it can't be worked out, or comes to a new list or to any call but `len`.
pub spec fn value_of(expression: Expression, memory: Memory, call: Int) -> Value? {
  match expression {
    :number(number) => Value.number(number)
    :truth(is_true) => Value.truth(is_true)
    :variable(name) => held_by(:variable(call, name), memory)
    :group(inner) => value_of(inner, memory, call)
    :negative(inner) => answer(:minus, :number(0), try value_of(inner, memory, call))
    :opposite(inner) => answer(:equal, :truth(false), try value_of(inner, memory, call))
    :binary(operator, left, right) => {
      first = try value_of(left, memory, call)
      if operator == :either and first == :truth(true) { return first }
      if operator == :both and first == :truth(false) { return first }
      answer(operator, first, try value_of(right, memory, call))
    }
    :slot(list, index) => {
      slot_of(try value_of(list, memory, call), try value_of(index, memory, call), memory)
    }
    :call("len", [list]) => length_of(try value_of(list, memory, call), memory)
    :call(_, _) | :list(_) => none
  }
}

pub spec fn held_by(cell: Cell, memory: Memory) -> Value? {
  memory.ledger.writes[try memory.ledger.origin(cell, memory.moment)].value
}

pub spec fn length_of(holder: Value, memory: Memory) -> Value? {
  :list(list) = holder else return none
  held_by(:length(list), memory)
}

pub spec fn slot_of(holder: Value, position: Value, memory: Memory) -> Value? {
  (:list(list), :number(index)) = (holder, position) else return none
  some(:number(size)) = length_of(holder, memory) else return none
  if 0 <= index < size { held_by(:slot(list, index), memory) } else { none }
}

pub spec fn answer(operator: Operator, left: Value, right: Value) -> Value? {
  match (left, operator, right) {
    (:truth(a), :either, :truth(b)) => Value.truth(a or b)
    (:truth(a), :both, :truth(b)) => Value.truth(a and b)
    (:truth(a), :equal, :truth(b)) => Value.truth(a == b)
    (:truth(a), :unequal, :truth(b)) => Value.truth(a != b)
    (:number(a), :equal, :number(b)) => Value.truth(a == b)
    (:number(a), :unequal, :number(b)) => Value.truth(a != b)
    (:number(a), :less, :number(b)) => Value.truth(a < b)
    (:number(a), :at_most, :number(b)) => Value.truth(a <= b)
    (:number(a), :greater, :number(b)) => Value.truth(a > b)
    (:number(a), :at_least, :number(b)) => Value.truth(a >= b)
    (:number(a), :plus, :number(b)) => fitted(a + b)
    (:number(a), :minus, :number(b)) => fitted(a - b)
    (:number(a), :times, :number(b)) => fitted(a * b)
    (:number(a), :divide, :number(b)) if b != 0 => fitted(a / b)
    (:number(a), :remainder, :number(b)) if b != 0 => fitted(a % b)
    else => none
  }
}

spec fn fitted(exact: Int) -> Value? {
  if Int.min_value() <= exact <= Int.max_value() { Value.number(exact) } else { none }
}
