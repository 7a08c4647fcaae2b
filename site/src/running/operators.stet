// Arithmetic and logic on values that keep track of what they were made from.
import ../history/writes { Problem, Term, Working }
import ../language/syntax { Operator }
import ../language/values { Value }

pub data Traced { value: Value, working: Working }

pub fn literal(value: Value) -> Traced {
  Traced { value, working: Working { terms: [:text(value.text())] } }
}

pub fn Traced.problem(self, message: Str) -> Problem {
  Problem { message, clues: @working.inputs() }
}

fn Traced.mismatch(self, wanted: Str) -> Problem {
  found = match @value {
    :number(_) => "a number"
    :truth(_) => "true or false"
    :list(_) => "a list"
  }

  @problem("This needs {wanted}, but {@working.text()} is {found}.")
}

pub fn Traced.number(self) -> Int {
  :number(number) = @value else fail @mismatch("a number")
  number
}

pub fn Traced.is_true(self) -> Bool {
  :truth(is_true) = @value else fail @mismatch("true or false")
  is_true
}

pub fn Traced.list(self) -> Int {
  :list(list) = @value else fail @mismatch("a list")
  list
}

// A value that was made from `inner` alone, and is written with some text around it.
pub fn wrap(before: Str, inner: Traced, after: Str, value: Value) -> Traced {
  var working = inner.working
  working.terms.insert(0, :text(before))
  if not after.is_empty() { working.terms.push(:text(after)) }
  Traced { value, working }
}

pub fn group(inner: Traced) -> Traced { wrap("(", inner, ")", inner.value) }

pub fn opposite(inner: Traced) -> Traced { wrap("not ", inner, "", :truth(not inner.is_true())) }

const too_big = "The answer is too big for Pebble to hold."

pub fn negative(inner: Traced) -> Traced {
  wrap("-", inner, "", :number(inner.number().checked_mul(-1) else fail inner.problem(too_big)))
}

// The answer of an `and` or an `or` whose left side settles it, so that its right side isn't run.
pub fn short_circuit(operator: Operator, left: Traced) -> Traced? {
  if operator is not (:both | :either) or left.is_true() != (operator == :either) { return none }
  wrap("", left, " {operator.symbol} …", left.value)
}

pub fn combine(operator: Operator, left: Traced, right: Traced) -> Traced {
  working = Working {
    terms: left.working.terms + [Term.text(" {operator.symbol} ")] + right.working.terms,
    pickers: left.working.pickers + right.working.pickers,
  }

  value = apply(operator, left, right)
    else fail Problem { message: too_big, clues: working.inputs() }
  Traced { value, working }
}

// Returns none if the answer is too big.
fn apply(operator: Operator, left: Traced, right: Traced) -> Value? {
  match operator {
    :either => :truth(left.is_true() or right.is_true())
    :both => :truth(left.is_true() and right.is_true())
    :equal => :truth(are_equal(left, right))
    :unequal => :truth(not are_equal(left, right))
    :less => :truth(left.number() < right.number())
    :at_most => :truth(left.number() <= right.number())
    :greater => :truth(left.number() > right.number())
    :at_least => :truth(left.number() >= right.number())
    :plus => :number(try left.number().checked_add(right.number()))
    :minus => :number(try left.number().checked_sub(right.number()))
    :times => :number(try left.number().checked_mul(right.number()))
    // Dividing the lowest number by -1 overflows.
    :divide if divisor(right) == -1 => :number(try left.number().checked_mul(-1))
    :divide => :number(left.number() / divisor(right))
    :remainder => :number(left.number() % divisor(right))
  }
}

fn divisor(traced: Traced) -> Int {
  if traced.number() == 0 { fail traced.problem("A number can't be divided by zero.") }
  traced.number()
}

fn are_equal(left: Traced, right: Traced) -> Bool {
  match left.value {
    :number(number) => number == right.number()
    :truth(is_true) => is_true == right.is_true()
    :list(_) => fail left.problem("Whole lists can't be compared. Compare their slots or lengths.")
  }
}
