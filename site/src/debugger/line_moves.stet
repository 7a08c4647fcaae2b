// Works out which line became which when a program is edited. The program's parts are its main
// program and each of its functions.
import ./line_guesses { guessed_moves }
import ./lines { Line, add_moves, are_between }


// Maps each old line to the new one that it became, if there's one.
pub fn moved_lines(before: [Line], after: [Line]) -> Map<Line, Line> {
  claim are_between(result, before, after)

  // No line leaves the main program, or a function whose name remains.
  claim every from, to in result {
    if from.function is none or after.any(line => line.function == from.function) {
      to.function == from.function
    }
  }

  // In each part, the lines above its first change and below its last keep their places.
  claim every part: Text? { part_keeps_ends(result, part, before, after) }

  var parts = Set.of(after.map(line => line.function)), moves = Map<Line, Line>()
  parts.add(none)
  for part in parts {
    // No move so far leaves its part, and the parts that are done keep their ends.
    invariant are_between(moves, before, after)
    invariant every from, to in moves { to.function == from.function }
    invariant every done in parts {
      if not _rest.has(done) { part_keeps_ends(moves, done, before, after) }
    }

    spec earlier = moves
    within = moved_within(lines_in(part, before), lines_in(part, after))
    prove every from, _ in within { from.function == part }
    add_moves(edit moves, within)

    prove every other: Text? {
      if other != part and part_keeps_ends(earlier, other, before, after) {
        part_keeps_ends(moves, other, before, after)
      }
    } by {
      still_keeps_ends(earlier, moves, other, before, after)
    }
  }

  // A function that has gone may have been renamed, or its lines may have been put anywhere.
  has_strays = before.any(line => not parts.has(line.function))
  var strays = if has_strays { guessed_moves(before, after) } else { Map<Line, Line>() }
  strays.retain((from, _) => not parts.has(from.function))
  spec earlier = moves
  add_strays(edit moves, strays)
  prove every part: Text? { part_keeps_ends(moves, part, before, after) } by {
    still_keeps_ends(earlier, moves, part, before, after)
  }

  moves
}

// A stray can take a line from one that only resembles it, as when a body is pasted over its call.
fn add_strays(edit moves: Map<Line, Line>, take strays: Map<Line, Line>) {
  claim every from, to in moves { (old moves).get(from) == to or (old strays).get(from) == to }
  claim every from, to in old moves {
    if from.text == to.text and not (old strays).has(from) { moves.get(from) == to }
  }

  var settled = Set<Line>()
  for from, to in moves {
    if from.text == to.text { settled.add(to) }
  }

  strays.retain((_, to) => not settled.has(to))
  wanted = Set.of(strays.values())
  moves.retain((from, to) => from.text == to.text or not wanted.has(to))
  add_moves(edit moves, strays)
}

fn lines_in(part: Text?, lines: [Line]) -> List<Line> {
  claim every line: Line {
    result.has(line) == (lines.has(line) and line.function == part)
  }

  claim if are_in_order(lines) { are_in_order(result) }

  lines.filter(line => line.function == part)
}

// The moves among the lines of one part. Each round pairs up some that the earlier ones left.
fn moved_within(before: [Line], after: [Line]) -> Map<Line, Line> {
  claim are_between(result, before, after)
  claim if are_in_order(before) { keeps_ends(result, before, after) }

  var moves = unchanged_ends(before, after)
  spec ends = moves

  // Blank lines and comments come and go with the functions that they stand between, which mustn't
  // count as changing the main program.
  (old_code, new_code) = unpaired(before.filter(has_code), after.filter(has_code), moves)
  add_moves(edit moves, unchanged_ends(old_code, new_code))

  (old_rest, new_rest) = unpaired(before, after, moves)
  add_moves(edit moves, guessed_moves(old_rest, new_rest))
  prove every from, to in ends { moves.get(from) == to }
  moves
}

fn has_code(line: Line) -> Bool { not line.text.is_empty() and not line.text.starts_with("#") }

fn unpaired(before: [Line], after: [Line], moves: Map<Line, Line>) -> (List<Line>, List<Line>) {
  taken = Set.of(moves.values())
  (before.filter(line => not moves.has(line)), after.filter(line => not taken.has(line)))
}

// Pairs up the lines above the first change, and then those below the last.
fn unchanged_ends(before: [Line], after: [Line]) -> Map<Line, Line> {
  claim are_between(result, before, after)
  claim if are_in_order(before) { keeps_ends(result, before, after) }

  var moves = Map<Line, Line>(), top = 0, old_end = before.size, new_end = after.size
  while top < min(old_end, new_end) and before[top].text == after[top].text {
    invariant is_above_changes(before, after, top - 1)

    moves[before[top]] = after[top]
    top += 1
  }

  while top < min(old_end, new_end) and before[old_end - 1].text == after[new_end - 1].text {
    invariant if are_in_order(before) {
      (every index in 0..top { moves.get(before[index]) == after[index] })
        and every index in old_end..before.size {
          moves.get(before[index]) == after[index - old_end + new_end]
        }
    }

    old_end -= 1
    new_end -= 1
    moves[before[old_end]] = after[new_end]
  }

  moves
}

spec fn part_keeps_ends(
  moves: Map<Line, Line>,
  part: Text?,
  before: [Line],
  after: [Line],
) -> Bool {
  if are_in_order(before) {
    keeps_ends(moves, lines_in(part, before), lines_in(part, after))
  }
}

// A part keeps its ends for as long as its unchanged lines' moves are left alone.
proof fn still_keeps_ends(
  earlier: Map<Line, Line>,
  later: Map<Line, Line>,
  part: Text?,
  before: [Line],
  after: [Line],
) {
  spec is_kept = every from, to in earlier {
    if from.function == part and from.text == to.text { later.get(from) == to }
  }

  claim if is_kept and part_keeps_ends(earlier, part, before, after) {
    part_keeps_ends(later, part, before, after)
  }

  claim if not after.any(line => line.function == part) {
    part_keeps_ends(later, part, before, after)
  }
}

spec fn are_in_order(lines: [Line]) -> Bool {
  every later in 0..lines.size {
    every earlier in 0..later { lines[earlier].number < lines[later].number }
  }
}

// Whether each line above the first change, and each below the last, goes to the one that's as far
// from that end.
spec fn keeps_ends(moves: Map<Line, Line>, before: [Line], after: [Line]) -> Bool {
  shorter = min(before.size, after.size)
  (every index in 0..shorter {
    if is_above_changes(before, after, index) { moves.get(before[index]) == after[index] }
  })
    and every back in 1..=shorter {
      if is_below_changes(before, after, back)
          and not is_above_changes(before, after, shorter - back) {
        moves.get(before[before.size - back]) == after[after.size - back]
      }
    }
}

spec fn is_above_changes(before: [Line], after: [Line], index: Int) -> Bool {
  every other in 0..=index { before[other].text == after[other].text }
}

// `back` is 1 for the last line.
spec fn is_below_changes(before: [Line], after: [Line], back: Int) -> Bool {
  every other in 1..=back {
    before[before.size - other].text == after[after.size - other].text
  }
}
