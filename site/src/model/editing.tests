// Makes random edits to programs whose lines are often alike, and holds their breakpoints to the
// rule. It knows which part each line is in because it wrote them, and not from the parser.
import random { Rng }
import ../debugger/breakpoints { Breakpoint }
import ../debugger/document { DisturbedBreakpoint, Document }
import ../language/parser { parse }

// A function, or a stretch of the main program, whose name is empty.
data Piece { name: Text, statements: List<Text> }

data Row { number: Int, part: Text, text: Text }

const statements: List<Text> = [
  "x = 1", "x = x + 1", "x = x + 1", "print(x)", "if x > 0; x = 1; end", "while false; end",
  "# note", "",
]

fn random_statement(edit rng: Rng, name: Str) -> Text {
  if name != "" and rng.below(8) == 0 { return "return x" }
  statements[rng.below(statements.size)]
}

fn random_piece(edit rng: Rng, name: Str) -> Piece {
  var piece = Piece { name, statements: [] }
  for _ in 0..=rng.below(4) { piece.statements.push(random_statement(edit rng, name)) }
  piece
}

// `unused_name` is for a function that's added or renamed.
fn make_change(edit rng: Rng, edit pieces: List<Piece>, unused_name: Str) {
  at = rng.below(pieces.size)
  var piece = pieces.remove(at)
  place = rng.below(piece.statements.size)
  match rng.below(9) {
    0 => piece.statements.insert(place + rng.below(2), random_statement(edit rng, piece.name))
    1 => piece.statements[place] = random_statement(edit rng, piece.name)
    2 => if piece.statements.size > 1 { _ = piece.statements.remove(place) }
    3 => piece.statements = ["if x > 0; {piece.statements.join("; ")}; end"]
    4 => piece.name = unused_name
    5 => pieces.insert(at, random_piece(edit rng, unused_name))
    6 => rng.shuffle(edit piece.statements)
    7 => return
    else => {
      pieces.insert(rng.below(pieces.size + 1), piece)
      return
    }
  }

  pieces.insert(at, piece)
}

fn rows_of(pieces: [Piece]) -> List<Row> {
  var rows = List<Row>()
  for piece in pieces {
    body = piece.statements.join("; ")
    whole = if piece.name == "" { body } else { "def {piece.name}(x); {body}; end" }
    for text in whole.split_text("; ") {
      rows.push(Row { number: rows.size + 1, part: piece.name, text })
    }
  }

  rows
}

fn randomly_indented(edit rng: Rng, rows: [Row]) -> Text {
  var source = ""
  for row in rows { source.add("{"  ".repeat(rng.below(3))}{row.text}\n") }
  source
}

// `document` had a breakpoint wherever it could, and has been edited from `before` into `after`.
data Edit { before: List<Row>, after: List<Row>, had: List<Breakpoint>, document: Document }

fn breakpoint_from(row: Row, line: Int) -> Breakpoint {
  Breakpoint { line, condition: "condition {row.number}", watch: "watch {row.number}" }
}

fn random_edit(seed: Int) -> Edit {
  var rng = random.new(seed), pieces = List<Piece>()
  for name in ["", "f", "g", "", "h"] { pieces.push(random_piece(edit rng, name)) }
  before = rows_of(pieces)
  for turn in 0..=rng.below(4) { make_change(edit rng, edit pieces, "new{turn}") }
  after = rows_of(pieces)

  source = randomly_indented(edit rng, before)
  runnable = parse(source).runnable_lines
  had = before.filter(row => runnable.has(row.number)).map(row => breakpoint_from(row, row.number))
  var document = Document { source, breakpoints: had }
  document.rewrite(randomly_indented(edit rng, after))
  Edit { before, after, had, document }
}

// The line that a row's breakpoint is now on, with both of its boxes.
fn Edit.new_line(self, row: Row) -> Int? {
  @document.breakpoints.first_where(kept => kept == breakpoint_from(row, kept.line))?.line
}

fn same_at_top(was: [Row], now: [Row]) -> Int {
  var count = 0
  while count < min(was.size, now.size) and was[count].text == now[count].text { count += 1 }
  count
}

fn Edit.expect_kept(self, was: [Row], now: [Row], count: Int) {
  runnable = parse(@document.source).runnable_lines
  for index, row in was[..count] {
    if not @had.any(breakpoint => breakpoint.line == row.number) { continue }
    line = now[index].number
    expect @new_line(row) == if runnable.has(line) { some(line) } else { none }
  }
}

test "lines above a part's first change and below its last keep their breakpoints" (seed: Int) {
  edited = random_edit(seed)
  for part in ["", "f", "g", "h"] {
    was = edited.before.filter(row => row.part == part)
    now = edited.after.filter(row => row.part == part)
    above = same_at_top(was, now)
    edited.expect_kept(was, now, above)

    // A line that could count as either is taken to be above.
    (was_below, now_below) = (was[above..].reversed(), now[above..].reversed())
    edited.expect_kept(was_below, now_below, same_at_top(was_below, now_below))
  }
}

test "that's so whatever becomes of blank lines and comments" (seed: Int) {
  edited = random_edit(seed)
  for part in ["", "f", "g", "h"] {
    was = edited.before.filter(row => row.part == part and row.text is not ("" | "# note"))
    now = edited.after.filter(row => row.part == part and row.text is not ("" | "# note"))
    (above, below) = (same_at_top(was, now), same_at_top(was.reversed(), now.reversed()))

    // Where the two overlap, a comment may settle which line is which, as the last test asks.
    doubtful = if was.size == now.size {
      0
    } else {
      max(above + below - min(was.size, now.size), 0)
    }

    edited.expect_kept(was, now, above - doubtful)
    edited.expect_kept(was.reversed(), now.reversed(), below - doubtful)
  }
}

test "no breakpoint moves out of the main program, or a function whose name remains" (seed: Int) {
  edited = random_edit(seed)
  for row in edited.before {
    line = edited.new_line(row) else continue
    if row.part == "" or edited.after.any(other => other.part == row.part) {
      expect edited.after[line - 1].part == row.part
    }
  }
}

test "an edit leaves breakpoints only where they can stop, and doubles none" (seed: Int) {
  edited = random_edit(seed)
  lines = edited.document.breakpoints.map(breakpoint => breakpoint.line)
  runnable = parse(edited.document.source).runnable_lines
  expect lines.all(line => runnable.has(line)) and Set.of(lines).size == lines.size
  expect edited.before.filter_map(row => edited.new_line(row)).sorted() == lines
}

test "the notice names just the breakpoints that went, or changed both number and text" (
  seed: Int,
) {
  edited = random_edit(seed)
  var expected = List<DisturbedBreakpoint>()
  for was in edited.had {
    row = edited.before[was.line - 1]
    new_line = edited.new_line(row)
    is_as_before =
      new_line is some(line) and (line == row.number or edited.after[line - 1].text == row.text)
    if not is_as_before {
      expected.push(DisturbedBreakpoint { was, text: row.text, new_line })
    }
  }

  expect edited.document.notice == expected
}
