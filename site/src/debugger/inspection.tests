import ../helpers/runs { parsed, recorded }

fn names_and_values(recording: Recording, holders: [Holder]) -> Text {
  holders
    .map(shown => {
      now = shown.origin.map(write => recording.ledger.writes[write].value.text()) else ""
      next = shown.upcoming.map(write => ">{recording.ledger.writes[write].value.text()}") else ""
      "{shown.name}={now}{next}"
    })
    .join(" ")
}

fn first_list(recording: Recording, position: Int) -> Text {
  var holders = slots(recording, position, 0, 9)
  if pushed_slot(recording, position, 0) is some(slot) { holders.push(slot) }
  names_and_values(recording, holders)
}

test "each frame has its own variables and line" {
  recording = recorded("def f(n); m = n * 2; if n > 1; f(n - 1); end; end; n = 9; f(2)")
  frames = stack(recording, 6)
  expect frames.map(
    frame => "{frame.title}:{frame.line} {names_and_values(recording, frame.variables)}"
  ) == ["f(1):2 n=1 m=>2", "f(2):4 n=2 m=4", "main program:8 n=9"]
}

test "a list has the slots that it had at the time" {
  recording = recorded("a = [1]; push(a, 2); a[0] = 3; pop(a)")
  expect [2, 3, 4, 5].map(position => first_list(recording, position))
    == ["0=1 1=>2", "0=1>3 1=2", "0=3 1=2", "0=3"]
}

test "a popped value doesn't show in the slot that's about to be pushed" {
  recording = recorded("a = [1, 2]; pop(a); push(a, 3)")
  expect first_list(recording, 3) == "0=1 1=>3"
}

test "a list is found once under all its names, even if it holds itself" {
  recording = recorded("a = [[1]]; b = a; push(a, a); c = [2]; c = 0")
  end = recording.last_position()
  expect lists_in_reach(recording, end, stack(recording, end))
    == [KnownList { list: 1, names: ["a", "b", "a[1]"] }, KnownList { list: 0, names: ["a[0]"] }]
}

test "a name belongs to the innermost call of its line's function, if that has one" {
  source = "x = 1; def f(n); if n > 1; f(n - 1); end; end; f(2); def g(n); end"
  (program, frames) = (parsed(source), stack(recorded(source), 5))
  expect List.filled_by(9, index => frame_for_line(program, frames, index + 1)?.call else -1)
    == [0, 2, 2, 2, 2, 2, 0, -1, -1]
}

// The rest checks origins against a plain model, which overwrites its variables as an ordinary
// interpreter does, and stamps each with the line and the call that wrote it.
type Bit = Int where 0 <= it <= 1

type Move =
  | set_number(to: Bit, from: Bit)
  | set_slot(list: Bit, index: Bit, from: Bit)
  | share(to: Bit, from: Bit)
  | duplicate(to: Bit, from: Bit)
  | recurse(first_list: Bit)

data Stamp { line: Int, call: Int }
data Model { heap: List<List<Stamp>>, calls: Int = 0, seen: List<List<Stamp>> = [] }

// Each move takes three lines, and acts on the second.
fn move_text(move: Move) -> Text {
  match move {
    :set_number(to, from) => "if true; n{to} = n{from}; end"
    :set_slot(list, index, from) => "if true; l{list}[{index}] = n{from}; end"
    :share(to, from) => "if true; l{to} = l{from}; end"
    :duplicate(to, from) => "if true; l{to} = copy(l{from}); end"
    :recurse(first) => "if depth < 2; f(n1, n0, l{first}, l{1 - first}, depth + 1); end"
  }
}

fn Model.call(edit self, moves: [Move], passed: Stamp, take lists: List<Int>, depth: Int) {
  @calls += 1
  call = @calls
  var numbers = [passed, passed]
  for at, move in moves {
    stamp = Stamp { line: 3 * at + 3, call }
    match move {
      :set_number(to, _) => numbers[to] = stamp
      :set_slot(list, index, _) => @heap[lists[list]][index] = stamp
      :share(to, from) => lists[to] = lists[from]
      :duplicate(to, _) => {
        lists[to] = @heap.size
        @heap.push([stamp, stamp])
      }
      :recurse(first) => if depth < 2 {
        @call(moves, stamp, [lists[first], lists[1 - first]], depth + 1)
      }
    }
  }

  @seen.push(numbers.map(stamp => stamp) + @heap[lists[0]] + @heap[lists[1]])
}

// The origins that the page would show for the running call's two numbers and four slots.
fn stamps_at(recording: Recording, position: Int) -> List<Stamp> {
  own = stack(recording, position)[0].variables
  var holders: List<Holder> = copy own[..2]
  for variable in own[2..4] {
    :list(list) =
      recording.ledger.writes[variable.origin else panic("unset")].value else panic("no list")
    holders.extend(slots(recording, position, list, 2))
  }

  holders.map(shown => {
    step = recording.steps[recording.ledger.writes[shown.origin else panic("unset")].step]
    Stamp { line: step.line, call: step.call }
  })
}

test "origins match a plain model, through recursion and shared lists" (moves: [Move; 6]) {
  body = moves.map(move => move_text(move)).join("; ")
  recording = recorded("def f(n0, n1, l0, l1, depth); {body}; end; f(7, 7, [7, 7], [7, 7], 0)")
  main = Stamp { line: 21, call: 0 }
  var model = Model { heap: [[main, main], [main, main]] }, found = List<List<Stamp>>()
  model.call(moves, main, [0, 1], 0)
  for position, step in recording.steps {
    if step.line == 20 { found.push(stamps_at(recording, position)) }
  }

  expect found == model.seen
}
