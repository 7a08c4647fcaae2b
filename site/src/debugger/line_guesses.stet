// Guesses which line became which. It goes by their text alone, so it can be wrong.
import diff
import ./lines { Line, add_moves, are_between }

// The lines that could run and went from one place in a program, and those that came there.
data Replacement { removed: List<Line> = [], added: List<Line> = [] }

pub fn guessed_moves(before: [Line], after: [Line]) -> Map<Line, Line> {
  claim are_between(result, before, after)

  (same, replacements) = compare(before, after)
  var moves = same
  add_moves(edit moves, pasted_moves(replacements))
  add_moves(edit moves, mended_moves(replacements, moves))
  moves
}

// Pairs up the lines that a diff finds to be the same, and says what was replaced between them.
fn compare(before: [Line], after: [Line]) -> (Map<Line, Line>, List<Replacement>) {
  var moves = Map<Line, Line>(), replacements: List<Replacement> = [Replacement {}]
  for change in diff.items(before.map(line => line.text), after.map(line => line.text)) {
    invariant are_between(moves, before, after)
    invariant every replacement in replacements {
      replacement.removed.all(line => before.has(line))
        and replacement.added.all(line => after.has(line))
    }

    last = replacements.size - 1
    match change {
      :removed(from) => if before[from].can_run { replacements[last].removed.push(before[from]) }
      :added(to) => if after[to].can_run { replacements[last].added.push(after[to]) }
      :same(from, to) => {
        moves[before[from]] = after[to]
        replacements.push(Replacement {})
      }
    }
  }

  (moves, replacements)
}

// A line that turns up unchanged in another place was cut and pasted.
fn pasted_moves(replacements: [Replacement]) -> Map<Line, Line> {
  claim are_among(result, replacements)

  var moves = Map<Line, Line>()
  var unclaimed = replacements.flat_map(replacement => replacement.added)
  for line in replacements.flat_map(replacement => replacement.removed) {
    invariant every other in unclaimed {
      any replacement in replacements { replacement.added.has(other) }
    }

    index = unclaimed.find_where(other => other.text == line.text) else continue
    moves[line] = unclaimed.remove(index)
  }

  moves
}

// Any line that the `earlier` moves left was mended into whichever in its place is most like it.
fn mended_moves(replacements: [Replacement], earlier: Map<Line, Line>) -> Map<Line, Line> {
  claim are_among(result, replacements)

  taken = Set.of(earlier.values())
  var moves = Map<Line, Line>()
  for replacement in replacements {
    invariant are_among(moves, replacements)

    removed = replacement.removed.filter(line => not earlier.has(line))
    added = replacement.added.filter(line => not taken.has(line))
    for (from, to) in diff.pair_lines(removed, added, line => line.text.bytes) {
      moves[removed[from]] = added[to]
    }
  }

  moves
}

// Whether each move is from a line that was removed to one that was added.
spec fn are_among(moves: Map<Line, Line>, replacements: [Replacement]) -> Bool {
  every from, to in moves {
    replacements.any(replacement => replacement.removed.has(from))
      and replacements.any(replacement => replacement.added.has(to))
  }
}
