// Works out which line became which when a program is edited. The program's parts are its main
// program and each of its functions.
import diff
import ../language/parser { parse }
import ../language/syntax { Program }

// `text` has no indentation, and `function` is none in the main program.
pub data Line { number: Int, text: Text, can_run: Bool, function: Text? }

pub fn lines_of(source: Str) -> List<Line> {
  program = parse(source) catch _ { Program {} }
  var lines = List<Line>()
  for index, text in source.lines() {
    number = index + 1
    lines.push(Line {
      number,
      text: text.trim(),
      can_run: program.runnable_lines.has(number),
      function: program.function_at(number),
    })
  }

  lines
}

// Maps each old line to the new one that it became, if there's one.
pub fn moved_lines(before: [Line], after: [Line]) -> Map<Line, Line> {
  var parts = Set.of(after.map(line => line.function)), moves = Map<Line, Line>()
  parts.add(none)
  for part in parts {
    for from, to in moved_within(lines_in(part, before), lines_in(part, after)) { moves[from] = to }
  }

  // A function that has gone may have been renamed, or its lines may have been put anywhere. They
  // can take a line from one that only resembles it, as when a body is pasted over its call.
  sources = Map.of(moves.keys(), from => (moves[from], from))
  for from, to in guessed_moves(before, after) {
    if parts.has(from.function) { continue }
    if sources.get(to) is some(rival) {
      if rival.text == to.text { continue }
      _ = moves.swap_remove(rival)
    }

    moves[from] = to
  }

  moves
}

fn lines_in(part: Text?, lines: [Line]) -> List<Line> { lines.filter(line => line.function == part) }

// The same for the lines of one part. Each round pairs up some that the earlier ones left.
fn moved_within(before: [Line], after: [Line]) -> Map<Line, Line> {
  var moves = unchanged_ends(before, after)

  // Blank lines and comments come and go with the functions that they stand between, which mustn't
  // count as changing the main program.
  (old_code, new_code) = unpaired(before.filter(has_code), after.filter(has_code), moves)
  for from, to in unchanged_ends(old_code, new_code) { moves[from] = to }

  (old_rest, new_rest) = unpaired(before, after, moves)
  for from, to in guessed_moves(old_rest, new_rest) { moves[from] = to }
  moves
}

fn has_code(line: Line) -> Bool { not line.text.is_empty() and not line.text.starts_with("#") }

fn unpaired(before: [Line], after: [Line], moves: Map<Line, Line>) -> (List<Line>, List<Line>) {
  taken = Set.of(moves.values())
  (before.filter(line => not moves.has(line)), after.filter(line => not taken.has(line)))
}

// Pairs up the lines above the first change, and then those below the last.
fn unchanged_ends(before: [Line], after: [Line]) -> Map<Line, Line> {
  var moves = Map<Line, Line>(), top = 0, old_end = before.size, new_end = after.size
  while top < min(old_end, new_end) and before[top].text == after[top].text {
    moves[before[top]] = after[top]
    top += 1
  }

  while top < min(old_end, new_end) and before[old_end - 1].text == after[new_end - 1].text {
    old_end -= 1
    new_end -= 1
    moves[before[old_end]] = after[new_end]
  }

  moves
}

// The lines that could run and went from one place in a program, and those that came there.
data Replacement { removed: List<Line> = [], added: List<Line> = [] }

// This goes by the lines' text alone, so it can be wrong.
fn guessed_moves(before: [Line], after: [Line]) -> Map<Line, Line> {
  var moves = Map<Line, Line>(), replacements: List<Replacement> = [Replacement {}]
  for change in diff.items(before.map(line => line.text), after.map(line => line.text)) {
    last = replacements.size - 1
    match change {
      :removed(from) => if before[from].can_run { replacements[last].removed.push(before[from]) }
      :added(to) => if after[to].can_run { replacements[last].added.push(after[to]) }
      :same(from, to) => {
        moves[before[from]] = after[to]
        replacements.push(Replacement {})
      }
    }
  }

  // A line that turns up unchanged in another place was cut and pasted.
  var unclaimed = replacements.flat_map(replacement => replacement.added)
  for line in replacements.flat_map(replacement => replacement.removed) {
    index = unclaimed.find_where(other => other.text == line.text) else continue
    moves[line] = unclaimed.remove(index)
  }

  // Any other was edited into whichever line in its place is most like it.
  for replacement in replacements {
    removed = replacement.removed.filter(line => not moves.has(line))
    added = replacement.added.filter(line => unclaimed.has(line))
    for (from, to) in diff.pair_lines(removed, added, line => line.text.bytes) {
      moves[removed[from]] = added[to]
    }
  }

  moves
}
