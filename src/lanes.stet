// Shares out the lanes of each wall and slab, so that no pipe is drawn along another.

// The cellar counts as a slab.
pub type Channel = wall(x: Int) | slab(y: Int)

// A straight length of pipework, with both its ends included.
pub data Stretch { channel: Channel, low: Int, high: Int, turns_left: Bool = false }

pub fn Stretch.between(channel: Channel, a: Int, b: Int) -> Stretch {
  Stretch { channel, low: min(a, b), high: max(a, b) }
}

pub fn Stretch.extend_to(edit self, end: Int) {
  @low = min(@low, end)
  @high = max(@high, end)
}

fn Stretch.meets(self, other: Stretch) -> Bool {
  @channel == other.channel and @low <= other.high and other.low <= @high
}

// Of any two stretches in one lane, one has ended before the other begins.
spec fn keeps_apart(stretches: [Stretch], lanes: [Int]) -> Bool {
  lanes.size == stretches.size and every a, one in stretches {
    every b, other in stretches {
      if a != b and one.channel == other.channel and lanes[a] == lanes[b] {
        one.high < other.low or other.high < one.low
      }
    }
  }
}

// Lane 0 is at the top of a slab and the right of a wall. The shortest stretches choose first, so
// that they can turn off without crossing those that go on. Those that turn left go last, in
// reverse.
fn choosing_order(stretches: [Stretch]) -> List<Int> {
  by_length =
    List.filled_by(stretches.size, s => s).sorted_by(s => stretches[s].high - stretches[s].low)
  by_length.filter(s => not stretches[s].turns_left)
    + by_length.filter(s => stretches[s].turns_left).reversed()
}

// Returns each stretch's lane.
pub fn assign(stretches: [Stretch]) -> List<Int> {
  claim keeps_apart(stretches, result)

  // Until it has chosen, each one waits in a lane of its own, beyond any that could be needed.
  count = stretches.size
  var lanes = List.filled_by(count, s => count + s)
  for s in choosing_order(stretches) { lanes[s] = first_free_lane(stretches[s], stretches, lanes) }

  lanes
}

fn first_free_lane(wanted: Stretch, stretches: [Stretch], lanes: [Int]) -> Int {
  require lanes.size == stretches.size
  claim every s, other in stretches { not other.meets(wanted) or lanes[s] != result }

  var taken = Set<Int>()
  for s, other in stretches {
    invariant every seen in 0..s { not stretches[seen].meets(wanted) or taken.has(lanes[seen]) }

    if other.meets(wanted) { taken.add(lanes[s]) }
  }

  var lane = 0
  while taken.has(lane) { lane += 1 }
  lane
}
