// What someone has followed, so that they can retrace their steps.
import ../history/recording { Recording }
import ../language/flowchart { Flowchart }
import ./leads { Lead }
import ./reasons { is_reason, reason_for }

// A jump to the step of `lead`, from the position where it was clicked.
pub data Hop { key lead: Lead, from: Int }

pub type Trail { pub readonly hops: List<Hop> }
  claim every later in 0..@hops.size {
    every earlier in 0..later { @hops[earlier].lead != @hops[later].lead }
  }

pub fn Trail.new() -> Trail { Trail { hops: [] } }

// `followed` is the lead that they're at, if any. A new turn from there drops the old one.
pub fn Trail.add(edit self, hop: Hop, followed: Lead?) {
  spec before = old @hops
  spec is_known = any other in before { other.lead == hop.lead }
  claim if is_known { @hops == before }
  claim every at, other in before {
    if not is_known and other.lead == followed { @hops == before[..at + 1] + [hop] }
  }

  claim if not is_known and (every other in before { other.lead != followed }) {
    @hops == before + [hop]
  }

  // However long a chain grows, someone who goes on from its end loses none of it.
  claim if before.last()?.lead == followed {
    every other in before { @hops.has(other) }
  }

  if @hops.any(other => other.lead == hop.lead) { return }
  if @hops.find_where(other => other.lead == followed) is some(index) { @hops.truncate(index + 1) }
  @hops.push(hop)
}

// Whether the lower row's value fed the upper's, or was used to look it up.
spec fn feeds(recording: Recording, upper: Hop, lower: Hop) -> Bool {
  :write(source) = lower.lead else return false
  any id, write in recording.ledger.writes {
    upper.lead.has_write(recording, id)
      and ((any term in write.working.terms { term is :reading(input) and input.write == source })
        or any picker in write.working.pickers { picker.write == source })
  }
}

fn was_read(recording: Recording, upper: Hop, lower: Hop) -> Bool {
  claim result == feeds(recording, upper, lower)

  :write(source) = lower.lead else return false
  upper.lead.writes(recording).any(
    id => recording.ledger.writes[id].working.readings().any(reading => reading.write == source)
  )
}

spec fn explains(recording: Recording, chart: Flowchart, upper: Hop, lower: Hop) -> Bool {
  opaque

  feeds(recording, upper, lower)
    or (upper.lead.step(recording) is some(step) and is_reason(recording, chart, step, lower.lead))
}

fn is_joined(recording: Recording, chart: Flowchart, upper: Hop, lower: Hop) -> Bool {
  claim result == explains(recording, chart, upper, lower)

  was_read(recording, upper, lower)
    or reason_for(recording, chart, upper.lead.position(recording)) == lower.lead
}

// Two rows are joined exactly when the lower explains the upper.
spec fn are_rightly_joined(recording: Recording, chart: Flowchart, chains: [List<Hop>]) -> Bool {
  every index, chain in chains {
    chain.size > 0
      and (every row in 1..chain.size { explains(recording, chart, chain[row - 1], chain[row]) })
      and (if index > 0 and chains[index - 1].last() is some(upper) {
        not explains(recording, chart, upper, chain[0])
      })
  }
}

proof fn a_row_goes_last(before: [List<Hop>], after: [List<Hop>], hop: Hop) {
  require before.size > 0 and after.size == before.size

  spec last = before.size - 1

  require after[..last] == before[..last] and after[last] == before[last] + [hop]

  claim after.flat_map(chain => chain) == before.flat_map(chain => chain) + [hop]
}

// The rows as they're drawn, where only those of one chain are joined.
pub fn Trail.chains(self, recording: Recording, chart: Flowchart) -> List<List<Hop>> {
  // Every hop is drawn once, in order.
  claim result.flat_map(chain => chain) == @hops
  claim are_rightly_joined(recording, chart, result)

  var chains = List<List<Hop>>()
  for index, hop in @hops {
    if index > 0 and is_joined(recording, chart, @hops[index - 1], hop) {
      spec before = chains
      chains[chains.size - 1].push(hop)
      proof a_row_goes_last(before, chains, hop)
    } else {
      chains.push([hop])
    }
  }

  chains
}
