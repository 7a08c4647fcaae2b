// What someone is told when their program meets one of a run's limits.
import ../history/writes { Problem }

pub type Limit = steps(most: Int) | calls(most: Int) | values | nesting(calls_reached: Int)

pub fn cut_off(limit: Limit) -> Problem {
  which: Text = match limit {
    :steps(most) => "of {most.with_commas()} steps"
    :calls(most) => "of {most} nested calls"
    :values => "on values that can be remembered"
    :nesting(calls) => "on nested code, {calls.with_noun("call", "calls")} deep"
  }

  var message = "The program met the limit {which}."
  message += " It may never end, or it may just be too big for this page."
  if limit is :nesting(_) {
    message += " A call on a line of its own, inside fewer blocks, takes less room."
  }

  Problem { message }
}
