// How a morning turns out for one room, and which of two outcomes is better.
import ./building { Building }
import ./morning { Morning, Snapshot }

pub type Outcome =
  | comfortable(minute: Int)  // It's comfortable from this minute to the end of the morning.
  | cold(tenths_c: Int)       // It ends the morning too cold, at this temperature.

spec fn is_comfortable(snapshot: Snapshot, room: Int, comfortable_c: F64) -> Bool {
  snapshot.rooms_c.get(room) is some(degrees) and degrees >= comfortable_c
}

// Each room's outcome is true of that room's own temperatures.
pub spec fn are_outcomes_of(block: Building, run: Morning, outcomes: [Outcome]) -> Bool {
  (wanted, minutes) = (block.conditions.comfortable_c, run.minutes)
  outcomes.size == block.rooms.size and every room, ending in outcomes {
    match ending {
      :comfortable(minute) => 0 <= minute < minutes.size
        and (minute == 0 or not is_comfortable(minutes[minute - 1], room, wanted))
        and every later in minute..minutes.size { is_comfortable(minutes[later], room, wanted) }
      :cold(tenths) => minutes.last() is some(end)
        and end.rooms_c.get(room) is some(degrees)
        and not (degrees >= wanted)
        and is_in_tenths(degrees, tenths)
    }
  }
}

spec fn is_in_tenths(celsius: F64, tenths: Int) -> Bool {
  (celsius * 10.0).floor().to_int() == tenths
}

pub fn of_rooms(block: Building, run: Morning) -> List<Outcome> {
  claim are_outcomes_of(block, run, result)

  List.filled_by(block.rooms.size, room => {
    judge(run.minutes.map(snapshot => snapshot.rooms_c[room]), block.conditions.comfortable_c)
  })
}

// `readings` has the room's temperature at each minute.
fn judge(readings: [F64], comfortable_c: F64) -> Outcome {
  require readings.size > 0
  claim (result is :cold(_)) == not (readings[readings.size - 1] >= comfortable_c)
  claim if result is :cold(tenths) { is_in_tenths(readings[readings.size - 1], tenths) }
  claim if result is :comfortable(minute) {
    0 <= minute < readings.size
      and (minute == 0 or not (readings[minute - 1] >= comfortable_c))
      and every later in minute..readings.size { readings[later] >= comfortable_c }
  }

  // This is worded so that a reading that isn't a number can't pass for comfortable.
  last_cold =
    readings.find_last_where(reading => not (reading >= comfortable_c)) else return :comfortable(0)
  if last_cold < readings.size - 1 { return :comfortable(last_cold + 1) }
  :cold(to_tenths(readings[last_cold]))
}

// This rounds down, so that a room that just misses 20 degrees isn't said to be cold at 20.0.
pub fn to_tenths(celsius: F64) -> Int {
  (celsius * 10.0).floor().to_int() else panic("a temperature is finite")
}

pub fn degrees(tenths: Int) -> Text { (F64(tenths) / 10.0).to_fixed(1) }

pub fn Outcome.beats(self, other: Outcome) -> Bool {
  match (self, other) {
    (:comfortable(minute), :comfortable(other_minute)) => minute < other_minute
    (:comfortable(_), :cold(_)) => true
    (:cold(_), :comfortable(_)) => false
    (:cold(tenths), :cold(other_tenths)) => tenths > other_tenths
  }
}

// Returns the position of the slowest room, or the first of those that tie.
pub fn slowest(outcomes: [Outcome]) -> Int {
  require outcomes.size > 0
  claim 0 <= result < outcomes.size
  claim every other in outcomes { not outcomes[result].beats(other) }
  claim every earlier in outcomes[..result] { earlier.beats(outcomes[result]) }

  var found = 0
  for room, candidate in outcomes {
    if outcomes[found].beats(candidate) { found = room }
  }

  found
}

pub fn worst_of(outcomes: [Outcome]) -> Outcome { outcomes[slowest(outcomes)] }

pub fn Outcome.label(self) -> Text {
  match self {
    :comfortable(minute) => "{minute} min"
    :cold(tenths) => "only {degrees(tenths)} °C"
  }
}
