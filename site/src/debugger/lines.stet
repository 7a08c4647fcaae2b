// A program's lines as an edit sees them. A move maps an old line to the new one that it became.
import ../language/parser { parse }
import ../language/syntax { Program }

// `text` has no indentation, and `function` is none in the main program.
pub data Line { number: Int, text: Text, can_run: Bool, function: Text? }

pub fn lines_of(source: Str) -> List<Line> {
  claim result.size == source.lines().size and every index, line in result {
    line.number == index + 1 and line.text == source.lines()[index].trim()
  }

  program = parse(source) catch _ { Program {} }
  var lines = List<Line>()
  for index, text in source.lines() {
    number = index + 1
    lines.push(Line {
      number,
      text: text.trim(),
      can_run: program.runnable_lines.has(number),
      function: program.function_at(number),
    })
  }

  lines
}

// Where both have a move from a line, the one in `more` stands.
pub fn add_moves(edit moves: Map<Line, Line>, more: Map<Line, Line>) {
  claim every from: Line {
    moves.get(from) == if more.has(from) { more.get(from) } else { (old moves).get(from) }
  }

  for from, to in more { moves[from] = to }
}

// Whether each move is from one of `before` to one of `after`.
pub spec fn are_between(moves: Map<Line, Line>, before: [Line], after: [Line]) -> Bool {
  every from, to in moves { before.has(from) and after.has(to) }
}
