// The lines at either end of an edit, which it left alone.
import ./lines { Line, are_between }

// Pairs up the lines above the first change, and then those below the last.
pub fn unchanged_ends(before: [Line], after: [Line]) -> Map<Line, Line> {
  claim are_between(result, before, after)
  claim if are_in_order(before) { keeps_ends(result, before, after) }

  var moves = Map<Line, Line>(), top = 0, old_end = before.size, new_end = after.size
  while top < min(old_end, new_end) and before[top].text == after[top].text {
    invariant is_above_changes(before, after, top - 1)

    moves[before[top]] = after[top]
    top += 1
  }

  while top < min(old_end, new_end) and before[old_end - 1].text == after[new_end - 1].text {
    invariant if are_in_order(before) {
      (every index in 0..top { moves.get(before[index]) == after[index] })
        and every index in old_end..before.size {
          moves.get(before[index]) == after[index - old_end + new_end]
        }
    }

    old_end -= 1
    new_end -= 1
    moves[before[old_end]] = after[new_end]
  }

  moves
}

pub spec fn are_in_order(lines: [Line]) -> Bool {
  every later in 0..lines.size {
    every earlier in 0..later { lines[earlier].number < lines[later].number }
  }
}

// Whether each line above the first change, and each below the last, goes to the one that's as far
// from that end.
pub spec fn keeps_ends(moves: Map<Line, Line>, before: [Line], after: [Line]) -> Bool {
  shorter = min(before.size, after.size)
  (every index in 0..shorter {
    if is_above_changes(before, after, index) { moves.get(before[index]) == after[index] }
  })
    and every back in 1..=shorter {
      if is_below_changes(before, after, back)
          and not is_above_changes(before, after, shorter - back) {
        moves.get(before[before.size - back]) == after[after.size - back]
      }
    }
}

spec fn is_above_changes(before: [Line], after: [Line], index: Int) -> Bool {
  every other in 0..=index { before[other].text == after[other].text }
}

// `back` is 1 for the last line.
spec fn is_below_changes(before: [Line], after: [Line], back: Int) -> Bool {
  every other in 1..=back {
    before[before.size - other].text == after[after.size - other].text
  }
}
