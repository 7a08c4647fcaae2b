// How the steps of a recording fit inside its calls.
import ./recording { Call }
import ./steps { Step }

pub spec fn are_nested(steps: [Step], calls: [Call]) -> Bool {
  every position in 0..steps.size {
    is_inside_its_call(steps, calls, position) and follows_on(steps, calls, position)
  }
}

// A call is one deeper than the step that made it. Since then, only it and deeper calls have run.
spec fn is_inside_its_call(steps: [Step], calls: [Call], position: Int) -> Bool {
  step = steps[position]
  call = calls.get(step.call) else return false
  made_at = call.calling_step else -1
  step.depth == call.depth
    and (if call.calling_step is none {
      step.call == 0 and step.depth == 0
    } else {
      0 <= made_at < position and step.depth == steps[made_at].depth + 1 and step.depth > 0
    })
    and every earlier in made_at + 1..position {
      steps[earlier].call == step.call or steps[earlier].depth > step.depth
    }
}

// The only way out of a call is to resume the very line that made it.
spec fn follows_on(steps: [Step], calls: [Call], position: Int) -> Bool {
  step = steps[position]
  match step.kind {
    :start => position == 0
    :line => position > 0 and steps[position - 1].depth <= step.depth
    :resume => position > 0
      and calls.get(steps[position - 1].call)?.calling_step is some(made_at)
      and steps.get(made_at) is some(calling)
      and (calling.call, calling.line) == (step.call, step.line)
    :finish => position == steps.size - 1
  }
}
