// The rules for comparing two mornings, by the outcome of each room.
import ./outcome { Outcome }

// Some room used to do worse than any room does now.
pub spec fn improves_the_slowest(before: [Outcome], after: [Outcome]) -> Bool {
  any was in before {
    every now in after {
      match was {
        :comfortable(minute) => now is :comfortable(sooner) and sooner < minute
        :cold(tenths) => if now is :cold(warmer) { warmer > tenths } else { true }
      }
    }
  }
}

pub spec fn leaves_nobody_cold(before: [Outcome], after: [Outcome]) -> Bool {
  after.size == before.size
    and every room, was in before { was is :cold(_) or after[room] is :comfortable(_) }
}

pub fn loses_comfort(before: Outcome, after: Outcome) -> Bool {
  before is :comfortable(_) and after is :cold(_)
}

pub fn keeps_comfort(before: [Outcome], after: [Outcome]) -> Bool {
  require after.size == before.size
  claim result == leaves_nobody_cold(before, after)

  every room, was in before { not loses_comfort(was, after[room]) }
}
