// Where each of the debugger's buttons goes. One rule serves both directions.
import ../history/steps { Step }

pub type Direction = backward | forward
pub type Stride = into | over | out | run

// The positions of the steps that hit a breakpoint, in order.
pub type Hits { pub readonly positions: List<Int> }
  claim every later in 0..@positions.size {
    every earlier in 0..later { @positions[earlier] < @positions[later] }
  }

// `is_hit` has an answer for each step of a run.
pub fn Hits.new(is_hit: [Bool]) -> Hits {
  claim every position: Int {
    result.positions.has(position) == (0 <= position < is_hit.size and is_hit[position])
  }

  var positions = List<Int>()
  for position in 0..is_hit.size {
    if is_hit[position] { positions.push(position) }
  }

  Hits { positions }
}

pub fn Hits.has(self, position: Int) -> Bool {
  claim result == @positions.has(position)

  @positions.get(@positions.partition_point(hit => hit < position)) == position
}

// Whether a stride that began at `from` is complete when it comes to `step`.
fn is_complete(stride: Stride, from: Step, step: Step) -> Bool {
  match stride {
    :into => true
    :over => step.depth < from.depth or (step.depth == from.depth and step.kind != :resume)
    :out => step.depth < from.depth
    :run => false
  }
}

// Whether it's in a call that a line at this depth has made, or goes on with such a line.
spec fn is_within_a_line(step: Step, depth: Int) -> Bool {
  step.depth > depth or (step.depth == depth and step.kind == :resume)
}

// Returns the position where a stride ends. A hit or either end of the run cuts it short.
pub fn destination(
  steps: [Step],
  hits: Hits,
  from: Int,
  direction: Direction,
  stride: Stride,
) -> Int {
  require 0 <= from < steps.size
  claim 0 <= result < steps.size

  // It moves the right way, unless there's nowhere to go.
  claim if direction == :forward { result >= min(from + 1, steps.size - 1) }
  claim if direction == :backward { result <= max(from - 1, 0) }

  // No button ever skips a hit.
  claim every hit in hits.positions { not (from < hit < result) and not (result < hit < from) }

  // Running stops for nothing else.
  claim if stride == :run and 0 < result < steps.size - 1 { hits.positions.has(result) }

  // Stepping into takes one step.
  claim if stride == :into {
    result == if direction == :forward { min(from + 1, steps.size - 1) } else { max(from - 1, 0) }
  }

  // Stepping over or out passes nothing but what it should, and doesn't stop at any of that.
  spec depth = steps[from].depth
  spec is_cut_short = result == 0 or result == steps.size - 1 or hits.positions.has(result)
  claim every position in min(from, result) + 1..max(from, result) {
    if stride == :over { is_within_a_line(steps[position], depth) }
  }

  claim every position in min(from, result) + 1..max(from, result) {
    if stride == :out { steps[position].depth >= depth }
  }

  claim if stride == :over and not is_cut_short { not is_within_a_line(steps[result], depth) }
  claim if stride == :out and not is_cut_short { steps[result].depth < depth }

  match direction {
    :forward => {
      for position in from + 1..steps.size {
        if hits.has(position) or is_complete(stride, steps[from], steps[position]) {
          return position
        }
      }

      steps.size - 1
    }
    :backward => {
      for position in reverse 0..from {
        invariant if stride == :into { position == from }

        if hits.has(position) or is_complete(stride, steps[from], steps[position]) {
          return position
        }
      }

      0
    }
  }
}
