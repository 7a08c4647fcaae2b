// The values that someone has followed, so that they can retrace their steps.
import ../history/writes { Write }

// A jump to the origin of `write`, from the position where it was clicked.
pub data Hop { key write: Int, from: Int }

pub type Trail { pub readonly hops: List<Hop> }
  claim every later in 0..@hops.size {
    every earlier in 0..later { @hops[earlier].write != @hops[later].write }
  }

pub fn Trail.new() -> Trail { Trail { hops: [] } }

// `followed` is the write that they're at, if any. A new turn from there drops the old one.
pub fn Trail.add(edit self, hop: Hop, followed: Int?) {
  spec before = old @hops
  spec is_known = any other in before { other.write == hop.write }
  claim if is_known { @hops == before }
  claim every at, other in before {
    if not is_known and other.write == followed { @hops == before[..at + 1] + [hop] }
  }

  claim if not is_known and (every other in before { other.write != followed }) {
    @hops == before + [hop]
  }

  // However long a chain grows, someone who goes on from its end loses none of it.
  claim if before.last()?.write == followed {
    every other in before { @hops.has(other) }
  }

  if @hops.any(other => other.write == hop.write) { return }
  if @hops.find_where(other => other.write == followed) is some(index) { @hops.truncate(index + 1) }
  @hops.push(hop)
}

// Whether the lower row's value fed the upper's, or was used to look it up.
spec fn explains(writes: [Write], upper: Hop, lower: Hop) -> Bool {
  working = writes.get(upper.write)?.working else return false
  (any term in working.terms { term is :reading(input) and input.write == lower.write })
    or any picker in working.pickers { picker.write == lower.write }
}

fn was_read(writes: [Write], upper: Hop, lower: Hop) -> Bool {
  claim result == explains(writes, upper, lower)

  writes[upper.write].working.readings().any(reading => reading.write == lower.write)
}

// Two rows are joined exactly when the lower explains the upper.
spec fn are_rightly_joined(writes: [Write], chains: [List<Hop>]) -> Bool {
  every index, chain in chains {
    chain.size > 0
      and (every row in 1..chain.size { explains(writes, chain[row - 1], chain[row]) })
      and (if index > 0 and chains[index - 1].last() is some(upper) {
        not explains(writes, upper, chain[0])
      })
  }
}

// The rows as they're drawn, where only those of one chain are joined.
pub fn Trail.chains(self, writes: [Write]) -> List<List<Hop>> {
  // Every hop is drawn once, in order.
  claim result.flat_map(chain => chain) == @hops
  claim are_rightly_joined(writes, result)

  var chains = List<List<Hop>>()
  for index, hop in @hops {
    invariant chains.flat_map(chain => chain) == @hops[..index]
    invariant are_rightly_joined(writes, chains)
    invariant chains.last()?.last() == @hops[..index].last()

    if index > 0 and was_read(writes, @hops[index - 1], hop) {
      chains[chains.size - 1].push(hop)
    } else {
      chains.push([hop])
    }
  }

  chains
}
