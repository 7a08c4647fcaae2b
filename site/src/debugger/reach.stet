// The lists that can be reached, directly or through other lists, and what each is called.
import ../history/recording { Recording }
import ../language/values { Value }
import ../running/memory { Memory }
import ./inspection { Frame, memory_at }

const max_names = 5

// `names` are the first few ways in which the stack refers to the list.
pub data KnownList { key list: Int, names: List<Text> }

// A slot of one list that holds another.
data Link { outer: Int, index: Int, inner: Int }

// `lists` has each list once, with the outer ones first, and `links` has all that lead to them.
pub data Reach { lists: Set<Int>, links: List<Link> }

pub fn reach_from(memory: Memory, outermost: Set<Int>) -> Reach {
  var lists = copy outermost, links = List<Link>(), next = 0
  while next < lists.size {
    outer = lists.key_at(next)
    for index in 0..memory.size(outer) {
      :list(inner) = memory.ledger.writes[memory.slot_origin(outer, index)].value else continue
      lists.add(inner)
      links.push(Link { outer, index, inner })
    }

    next += 1
  }

  Reach { lists, links }
}

// The lists that the frames can reach. The running call's come first.
pub fn lists_in_reach(recording: Recording, position: Int, frames: [Frame]) -> List<KnownList> {
  var names = Map<Int, List<Text>>()
  for frame in frames {
    for variable in frame.variables {
      :list(list) = recording.ledger.writes[variable.origin else continue].value else continue
      add_name(edit names, list, variable.name)
    }
  }

  held = Set.of(names.keys())
  for link in reach_from(memory_at(recording, position), held).links {
    // A list that no variable holds goes by its number here, so that names stay short.
    outer = if held.has(link.outer) { names[link.outer][0] } else { Value.list(link.outer).text() }
    add_name(edit names, link.inner, "{outer}[{link.index}]")
  }

  names.map((list, known) => KnownList { list, names: known })
}

fn add_name(edit names: Map<Int, List<Text>>, list: Int, name: Str) {
  edit known = names.get_or_insert(list, [])
  if known.size < max_names and not known.has(name) { known.push(name) }
}
