// Checks origins against a small plain model of its own, which overwrites its variables as an
// ordinary interpreter does, and stamps each with the line and the call that wrote it.
import ../debugger/inspection { Holder, slots, stack }
import ../helpers/runs { recorded }
import ../history/recording { Recording }

type Bit = Int where 0 <= it <= 1

type Move =
  | set_number(to: Bit, from: Bit)
  | set_slot(list: Bit, index: Bit, from: Bit)
  | share(to: Bit, from: Bit)
  | duplicate(to: Bit, from: Bit)
  | recurse(first_list: Bit)

data Stamp { line: Int, call: Int }
data Model { heap: List<List<Stamp>>, calls: Int = 0, seen: List<List<Stamp>> = [] }

// Each move takes three lines, and acts on the second.
fn move_text(move: Move) -> Text {
  match move {
    :set_number(to, from) => "if true; n{to} = n{from}; end"
    :set_slot(list, index, from) => "if true; l{list}[{index}] = n{from}; end"
    :share(to, from) => "if true; l{to} = l{from}; end"
    :duplicate(to, from) => "if true; l{to} = copy(l{from}); end"
    :recurse(first) => "if depth < 2; f(n1, n0, l{first}, l{1 - first}, depth + 1); end"
  }
}

fn Model.call(edit self, moves: [Move], passed: Stamp, take lists: List<Int>, depth: Int) {
  @calls += 1
  call = @calls
  var numbers = [passed, passed]
  for at, move in moves {
    stamp = Stamp { line: 3 * at + 3, call }
    match move {
      :set_number(to, _) => numbers[to] = stamp
      :set_slot(list, index, _) => @heap[lists[list]][index] = stamp
      :share(to, from) => lists[to] = lists[from]
      :duplicate(to, _) => {
        lists[to] = @heap.size
        @heap.push([stamp, stamp])
      }
      :recurse(first) => if depth < 2 {
        @call(moves, stamp, [lists[first], lists[1 - first]], depth + 1)
      }
    }
  }

  @seen.push(numbers.map(stamp => stamp) + @heap[lists[0]] + @heap[lists[1]])
}

// The origins that the page would show for the running call's two numbers and four slots.
fn stamps_at(recording: Recording, position: Int) -> List<Stamp> {
  own = stack(recording, position)[0].variables
  var holders: List<Holder> = copy own[..2]
  for variable in own[2..4] {
    :list(list) =
      recording.ledger.writes[variable.origin else panic("unset")].value else panic("no list")
    holders.extend(slots(recording, position, list, 2))
  }

  holders.map(shown => {
    step = recording.steps[recording.ledger.writes[shown.origin else panic("unset")].step]
    Stamp { line: step.line, call: step.call }
  })
}

test "origins match a plain model, through recursion and shared lists" (moves: [Move; 6]) {
  body = moves.map(move => move_text(move)).join("; ")
  recording = recorded("def f(n0, n1, l0, l1, depth); {body}; end; f(7, 7, [7, 7], [7, 7], 0)")
  main = Stamp { line: 21, call: 0 }
  var model = Model { heap: [[main, main], [main, main]] }, found = List<List<Stamp>>()
  model.call(moves, main, [0, 1], 0)
  for position, step in recording.steps {
    if step.line == 20 { found.push(stamps_at(recording, position)) }
  }

  expect found == model.seen
}
