// Making and changing lists. A list's length is a cell like any other, so it has an origin too.
import ../history/writes { Working }
import ../language/syntax { Builtin }
import ./machine { Machine }
import ./operators { Traced, combine, literal }

// `name` is what the new list's slots are called, as in "name[0]".
pub fn make_list(edit machine: Machine, items: [Traced], name: Str) -> Traced {
  var working = Working { terms: [:text("[")] }
  for index, item in items {
    if index > 0 { working.terms.push(:text(", ")) }
    working.terms.extend(item.working.terms)
    working.pickers.extend(item.working.pickers)
  }

  working.terms.push(:text("]"))
  length = literal(:number(items.size))
  Traced { value: :list(allocate(edit machine, items, length, name)), working }
}

fn allocate(edit machine: Machine, items: [Traced], length: Traced, name: Str) -> Int {
  list = machine.add_list()
  for index, item in items {
    machine.write(:slot(list, index), "{name}[{index}]", item, is_incidental: true)
  }

  machine.write(:length(list), "len({name})", length, is_incidental: true)
  list
}

pub fn store(edit machine: Machine, list: Traced, index: Traced, take item: Traced) {
  chosen = machine.memory().choose_slot(list, index)
  item.working.pickers.extend(chosen.pickers)
  machine.write(:slot(chosen.list, chosen.index), chosen.label, item)
}

pub fn call_builtin(
  edit machine: Machine,
  builtin: Builtin,
  arguments: [Traced],
  name: Str,
) -> Traced? {
  list = arguments[0]
  match builtin {
    :length => machine.memory().length(list)
    :pop => pop(edit machine, list)
    :duplicate => duplicate(edit machine, list, name)
    :push => {
      push(edit machine, list, arguments[1])
      none
    }
  }
}

fn push(edit machine: Machine, list: Traced, take item: Traced) {
  size = machine.memory().size(list.list())
  item.working.pickers.extend(list.working.readings())
  machine.write(:slot(list.list(), size), "{list.working.text()}[{size}]", item)
  resize(edit machine, list, is_growing: true)
}

fn pop(edit machine: Machine, list: Traced) -> Traced {
  size = machine.memory().size(list.list())
  if size == 0 {
    fail machine.memory()
      .length(list)
      .problem("{list.working.text()} is empty, so there's nothing to pop.")
  }

  item = machine.memory().slot(list, literal(:number(size - 1)))
  resize(edit machine, list)
  item
}

fn resize(edit machine: Machine, list: Traced, is_growing: Bool = false) {
  length = machine.memory().length(list)
  changed = combine(if is_growing { :plus } else { :minus }, length, literal(:number(1)))
  machine.write(:length(list.list()), length.working.text(), changed, is_incidental: is_growing)
}

fn duplicate(edit machine: Machine, list: Traced, name: Str) -> Traced {
  var items = List<Traced>()
  for index in 0..machine.memory().size(list.list()) {
    items.push(machine.memory().slot(list, literal(:number(index))))
  }

  length = machine.memory().length(list)
  operators.wrap("copy(", list, ")", :list(allocate(edit machine, items, length, name)))
}
