// Holds each write's working to the program's text and to its own arithmetic. These need no model,
// so they can't share a model's view of what counts as an input.
import ../debugger/boxes { Entry, evaluate }
import ../helpers/runs { recorded, with_newlines }
import ../history/writes { Write }
import ../language/tokens { tokenize }
import ../running/memory { Memory }
import ./programs { random_program }

fn constants(text: Str) -> List<Text> {
  tokenize(text)
    .filter(token => token.kind == :number or token.text is "true" | "false")
    .map(token => token.text)
}

// How many items there are between each pair of square brackets.
fn item_counts(line: Str) -> List<Int> {
  var counts = List<Int>(), open = List<Int>()
  for at, letter in line.bytes {
    if letter is '[' | '(' {
      open.push(if line[at + 1] == ']' { 0 } else { 1 })
    }

    if letter == ',' { open[open.size - 1] += 1 }
    if letter == ']' { counts.push(open[open.size - 1]) }
    if letter is ']' | ')' { _ = open.pop() }
  }

  counts
}

test "a chain ends only at a value that's written in its line" (seed: Int) {
  source = random_program(seed)
  (recording, lines) = (recorded(source), with_newlines(source).lines())
  for id, write in recording.ledger.writes {
    if not write.working.inputs().is_empty() { continue }
    line = lines[recording.line_of(id) - 1]
    if write.cell is :length(_) and write.value is :number(length) {
      expect item_counts(line).has(length)
    } else {
      for constant in constants(write.working.text()) { expect constants(line).has(constant) }
    }
  }
}

// The working as it's drawn, with each input's value in its place. A side that wasn't run can't
// matter, so it's given one that would fail.
fn filled_in(write: Write, writes: [Write]) -> Text {
  write.working.terms
    .map(term => match term {
      :text(text) => text.replace("…", "skipped")
      :reading(reading) => "({writes[reading.write].value.text()})"
    })
    .join("")
}

test "a working comes to its value from its inputs alone" (seed: Int) {
  ledger = recorded(random_program(seed)).ledger
  for write in ledger.writes {
    if write.value is :list(_) { continue }
    expect Entry(filled_in(write, ledger.writes)) is :expression(sum)
      and evaluate(sum, Memory { ledger, moment: 0 }, 0).value == write.value
  }
}
