// Works out which line became which when a program is edited. The program's *parts* are its main
// program and each of its functions. There are four rounds, and the first three stay within a part
// that remains. Each of those pairs up some of the lines that are still left:
//
// 1. Lines above the part's first change, and below its last, keep their places.
// 2. So do those that would, if it had no blank lines or comments.
// 3. The rest are guessed from their text.
// 4. *Strays* are the lines of a function whose name has gone. It may have been renamed, or they
//    may have been put anywhere, so they're guessed from the text of the whole program.
import ./line_ends { are_in_order, keeps_ends, unchanged_ends }
import ./line_guesses { guessed_moves }
import ./lines { Line, add_moves, are_between }

// Maps each old line to the new one that it became, if there's one.
pub fn moved_lines(before: [Line], after: [Line]) -> Map<Line, Line> {
  claim are_between(result, before, after)

  // No line leaves the main program, or a function whose name remains.
  claim every from, to in result {
    if from.function is none or after.any(line => line.function == from.function) {
      to.function == from.function
    }
  }

  // In each part, the lines above its first change and below its last keep their places.
  claim every part: Text? { part_keeps_ends(result, part, before, after) }

  parts = parts_of(after)
  var moves = moves_within_parts(parts, before, after)
  spec earlier = moves
  add_strays(edit moves, stray_moves(parts, before, after))

  prove every part: Text? { part_keeps_ends(moves, part, before, after) } by {
    still_keeps_ends(earlier, moves, part, before, after)
  }

  moves
}

// A part goes by its function's name. The main program is none, and is there even with no lines.
fn parts_of(lines: [Line]) -> Set<Text?> {
  var parts = Set.of(lines.map(line => line.function))
  parts.add(none)
  parts
}

fn moves_within_parts(parts: Set<Text?>, before: [Line], after: [Line]) -> Map<Line, Line> {
  claim are_between(result, before, after)
  claim every from, to in result { to.function == from.function }
  claim every part in parts { part_keeps_ends(result, part, before, after) }

  var moves = Map<Line, Line>()
  for part in parts {
    invariant are_between(moves, before, after)

    // The parts that are done keep their ends.
    invariant every done in parts {
      if not _rest.has(done) { part_keeps_ends(moves, done, before, after) }
    }

    within = moves_within(lines_in(part, before), lines_in(part, after))
    add_moves(edit moves, within)
  }

  moves
}

// Rounds 1 to 3, on the lines of one part.
fn moves_within(before: [Line], after: [Line]) -> Map<Line, Line> {
  claim are_between(result, before, after)
  claim if are_in_order(before) { keeps_ends(result, before, after) }

  var moves = unchanged_ends(before, after)
  add_moves(edit moves, unchanged_code(before, after, moves))
  add_moves(edit moves, guessed_rest(before, after, moves))
  moves
}

// Round 2. Blank lines and comments come and go with the functions that they stand between, which
// mustn't count as changing the main program.
fn unchanged_code(before: [Line], after: [Line], earlier: Map<Line, Line>) -> Map<Line, Line> {
  claim are_between(result, before, after) and every from, _ in result { not earlier.has(from) }

  (old_code, new_code) = unpaired(before.filter(has_code), after.filter(has_code), earlier)
  unchanged_ends(old_code, new_code)
}

// Round 3.
fn guessed_rest(before: [Line], after: [Line], earlier: Map<Line, Line>) -> Map<Line, Line> {
  claim are_between(result, before, after) and every from, _ in result { not earlier.has(from) }

  (old_rest, new_rest) = unpaired(before, after, earlier)
  guessed_moves(old_rest, new_rest)
}

// Round 4. `parts` are those that remain.
fn stray_moves(parts: Set<Text?>, before: [Line], after: [Line]) -> Map<Line, Line> {
  if before.all(line => parts.has(line.function)) { return Map() }
  var strays = guessed_moves(before, after)
  strays.retain((from, _) => not parts.has(from.function))
  strays
}

// A stray may want a line that an earlier round gave to another. The other keeps it if its text is
// the very same. If it only resembles it, as when a body is pasted over its call, the stray takes
// it, and the other is left with no move.
fn add_strays(edit moves: Map<Line, Line>, take strays: Map<Line, Line>) {
  claim every from, to in moves { (old moves).get(from) == to or (old strays).get(from) == to }
  claim every from, to in old moves {
    if from.text == to.text and not (old strays).has(from) { moves.get(from) == to }
  }

  var settled = Set<Line>()
  for from, to in moves {
    if from.text == to.text { settled.add(to) }
  }

  strays.retain((_, to) => not settled.has(to))
  wanted = Set.of(strays.values())
  moves.retain((from, to) => from.text == to.text or not wanted.has(to))
  add_moves(edit moves, strays)
}

fn lines_in(part: Text?, lines: [Line]) -> List<Line> {
  claim every line: Line {
    result.has(line) == (lines.has(line) and line.function == part)
  }

  claim if are_in_order(lines) { are_in_order(result) }

  lines.filter(line => line.function == part)
}

fn has_code(line: Line) -> Bool { not line.text.is_empty() and not line.text.starts_with("#") }

fn unpaired(before: [Line], after: [Line], moves: Map<Line, Line>) -> (List<Line>, List<Line>) {
  taken = Set.of(moves.values())
  (before.filter(line => not moves.has(line)), after.filter(line => not taken.has(line)))
}

spec fn part_keeps_ends(
  moves: Map<Line, Line>,
  part: Text?,
  before: [Line],
  after: [Line],
) -> Bool {
  if are_in_order(before) {
    keeps_ends(moves, lines_in(part, before), lines_in(part, after))
  }
}

// A part keeps its ends for as long as its unchanged lines' moves are left alone.
proof fn still_keeps_ends(
  earlier: Map<Line, Line>,
  later: Map<Line, Line>,
  part: Text?,
  before: [Line],
  after: [Line],
) {
  spec is_kept = every from, to in earlier {
    if from.function == part and from.text == to.text { later.get(from) == to }
  }

  claim if is_kept and part_keeps_ends(earlier, part, before, after) {
    part_keeps_ends(later, part, before, after)
  }

  claim if not after.any(line => line.function == part) {
    part_keeps_ends(later, part, before, after)
  }
}
