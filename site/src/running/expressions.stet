// Works out an expression, which may call the program's functions.
import ../history/writes { Problem }
import ../language/syntax { Builtin, Expression, Function }
import ./limits { cut_off }
import ./lists
import ./machine { Machine }
import ./meaning { only_reads, value_of }
import ./operators { Traced, literal }
import ./statements

const max_call_depth = 200

// `name` is what to call the value if it's a new list.
pub fn evaluate(edit machine: Machine, expression: Expression, name: Str = "list") -> Traced
    fails Problem | TooDeep {
  max_depth 550

  // Whatever could be a condition gets the answer that a condition would, unless the run is cut
  // off.
  spec expected = old value_of(expression, machine.memory(), machine.call())
  claim if only_reads(expression) and succeeds { expected == result.value }
  claim if only_reads(expression) and fails Problem(_) { expected is none or machine.is_spent() }
  claim if only_reads(expression) { identical(machine.recorder, old machine.recorder) }

  machine.spend(1)
  match expression {
    :number(number) => literal(:number(number))
    :truth(is_true) => literal(:truth(is_true))
    :variable(variable) => machine.memory().variable(machine.call(), variable)
    :group(inner) => operators.group(evaluate(edit machine, inner))
    :negative(inner) => operators.negative(evaluate(edit machine, inner))
    :opposite(inner) => operators.opposite(evaluate(edit machine, inner))
    :binary(operator, left, right) => {
      first = evaluate(edit machine, left)
      operators.short_circuit(operator, first)
        else operators.combine(operator, first, evaluate(edit machine, right))
    }
    :list(items) => {
      var values = List<Traced>()
      for index, item in items {
        values.push(evaluate(edit machine, item, name: "{name}[{index}]"))
      }

      lists.make_list(edit machine, values, name)
    }
    :slot(list, index) => {
      (holder, position) = (evaluate(edit machine, list), evaluate(edit machine, index))
      machine.memory().slot(holder, position)
    }
    :call(function, arguments) => call(edit machine, function, arguments, name: name)
      else fail Problem { message: "{function} didn't return a value, so there's none to use." }
  }
}

// Returns none if the function returns nothing.
pub fn call(
  edit machine: Machine,
  function_name: Str,
  arguments: [Expression],
  name: Str = "list",
) -> Traced? fails Problem | TooDeep {
  spec whole = Expression.call(function_name, arguments)
  spec expected = old value_of(whole, machine.memory(), machine.call())
  claim if only_reads(whole) and succeeds { result is some(length) and expected == length.value }
  claim if only_reads(whole) and fails Problem(_) { expected is none or machine.is_spent() }
  claim if only_reads(whole) { identical(machine.recorder, old machine.recorder) }

  var values = List<Traced>()
  for index, argument in arguments {
    invariant values.size == index
    invariant if only_reads(whole) { identical(machine.recorder, old machine.recorder) }

    invariant if only_reads(whole) and index > 0 {
      value_of(arguments[0], machine.memory(), machine.call()) == values[0].value
    }

    values.push(evaluate(edit machine, argument))
  }

  if Builtin.named(function_name) is some(builtin) {
    return lists.call_builtin(edit machine, builtin, values, name)
  }

  program = machine.program
  function = program.functions.get(function_name) else panic("the parser checks each call")
  call_function(edit machine, function, values)
}

fn call_function(edit machine: Machine, function: Function, arguments: [Traced]) -> Traced?
    fails Problem | TooDeep {
  if machine.recorder.calls[machine.call()].depth >= max_call_depth {
    fail cut_off(:calls(max_call_depth))
  }

  title = "{function.name}({arguments.map(argument_text).join(", ")})"
  callee = machine.add_call(function.name, title)

  // These writes belong to the caller's step, so a parameter's origin is the line that passed it.
  for index, parameter in function.parameters { machine.assign(parameter, arguments[index]) }
  if statements.run_block(edit machine, function.body) != :returned {
    machine.begin_line(function.last_line)
  }

  machine.resume_caller()
  machine.memory().fetch(:returned(callee), title)
}

fn argument_text(argument: Traced) -> Text {
  if argument.value is :list(_) { argument.working.text() } else { argument.value.text() }
}
