// Results as plain numbers, so that tests can rank them without the program's own comparison.
import ./outcome { Outcome }

// Lower is better.
pub fn score(room: Outcome) -> Int {
  match room {
    :comfortable(minute) => minute
    :cold(tenths) => 10_000 - tenths
  }
}

pub fn worst_score(rooms: [Outcome]) -> Int { rooms.map(score).max() else panic("no rooms") }
