// Which lists to draw: those that a variable reaches, and those that the step shows by number.
import ../history/recording { Recording }
import ../running/memory { Memory }
import ./inspection { Frame, memory_at }
import ./reach { KnownList, lists_in_reach, reach_from }

// `has_more` says whether the limit left any out.
pub data DrawnLists { lists: List<KnownList>, has_more: Bool }

// `shown` has the writes whose values the step shows. Their lists are always drawn, with up to
// `limit` of those inside them, and the first `limit` that the frames reach. Any that no variable
// reaches come first, and have no names.
pub fn lists_to_draw(
  recording: Recording,
  position: Int,
  frames: [Frame],
  shown: [Int],
  limit: Int,
) -> DrawnLists {
  claim every write in shown {
    if existing_list(memory_at(recording, position), write) is some(list) {
      any known in result.lists { known.list == list }
    }
  }

  memory = memory_at(recording, position)
  named = Set.of(shown.filter_map(write => existing_list(memory, write)))
  within = reach_from(memory, named).lists
  wanted = named.union(Set.of(within.keys()[..min(named.size + limit, within.size)]))
  prove every write in shown {
    if existing_list(memory, write) is some(list) { wanted.has(list) }
  }

  in_reach = lists_in_reach(recording, position, frames)
  reached = Set.of(in_reach.map(known => known.list))
  var lists = wanted.difference(reached).map(list => KnownList { list, names: [] })
  for index, known in in_reach {
    invariant every list in wanted {
      (any drawn in lists { drawn.list == list })
        or any later in index..in_reach.size { in_reach[later].list == list }
    }

    if index < limit or wanted.has(known.list) { lists.push(known) }
  }

  prove every list: Int {
    if wanted.has(list) {
      any drawn in lists { drawn.list == list }
    }
  }

  DrawnLists { has_more: lists.size < reached.union(within).size, lists }
}

// A list that the step is about to make has a number, but no length yet.
fn existing_list(memory: Memory, write: Int) -> Int? {
  claim every list: Int {
    (result == list)
      == (memory.ledger.writes[write].value == :list(list)
        and any id, made in memory.ledger.writes {
          id < memory.moment and made.cell == :length(list)
        })
  }

  :list(list) = memory.ledger.writes[write].value else return none
  if memory.origin(:length(list)) is none { none } else { list }
}
