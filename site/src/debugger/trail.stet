// The values that someone has followed, so that they can retrace their steps.

// A jump to the origin of `write`, from the position where it was clicked.
pub data Hop { key write: Int, from: Int }

pub type Trail { pub readonly hops: List<Hop> }
  claim every later in 0..@hops.size {
    every earlier in 0..later { @hops[earlier].write != @hops[later].write }
  }

pub fn Trail.new() -> Trail { Trail { hops: [] } }

// `followed` is the write that they're at, if any. A new turn from there drops the old one.
pub fn Trail.add(edit self, hop: Hop, followed: Int?) {
  if @hops.any(other => other.write == hop.write) { return }
  if @hops.find_where(other => other.write == followed) is some(index) { @hops.truncate(index + 1) }
  @hops.push(hop)
}
