import math { pi }
import ./samples { Branches, Numbers, extreme, grown, tower, tower_with }

test "the heat climbs, and the top floor is last" {
  morning = simulate(tower(), [8, 8, 8])
  expect morning.minutes.size == 181
  expect morning.arrivals.filter_map(second => second).is_sorted()
  rooms_c = morning.minutes[60].rooms_c
  expect rooms_c[0] > rooms_c[1] > 20.0 > rooms_c[2]
  expect morning.minutes[60].radiators[2][0] > 40_000_000
}

test "hot water takes as long as the pipes take to empty, and no radiator warms sooner" (
  branches: Branches,
) {
  pipe_loss = each(0.0, 0.3)  // In a bare pipe, a trickle can lose all its heat on the way.
  check_arrivals(branches, pipe_loss)
}

test "no water arrives at the end of pipes so thin that their flow rounds to nothing" {
  lengths: List<samples.Dial> = [1, 2, 2, 3, 3]
  branches = lengths.map(length => {
    samples.Branch { from: 0, at: 0, length, bore: 0, power: 0, closed: 0, room: 0 }
  })

  block = grown(branches)
  flows = flow.solve(block, block.notches).radiators
  expect 0 < flows[3] < 20 and flows[4] == 0
  check_arrivals(branches, 0.0)
}

fn check_arrivals(branches: Branches, pipe_loss: F64) {
  block = grown(branches, pipe_loss)
  morning = simulate(block, block.notches)
  for r, shape in block.radiators {
    var seconds = 0.0, junction = shape.junction
    while junction > 0 {
      leg = block.pipes[junction - 1]
      cubic_mm = pi / 4.0 * leg.bore_mm * leg.bore_mm * leg.length_m * 1000.0
      seconds += cubic_mm / F64(morning.flows.junctions[junction])
      junction = leg.from
    }

    if morning.flows.junctions[shape.junction] == 0 {
      expect morning.arrivals[shape.junction] is none
    } else {
      // Each of at most six pipes rounds up to a whole second.
      expect morning.arrivals[shape.junction] is some(due) and seconds <= F64(due) < seconds + 6.0
    }

    for minute, snapshot in morning.minutes {
      if F64(minute * 60) <= seconds {
        expect snapshot.radiators[r].all(section => section <= 16_000_000)
      } else if F64(minute * 60) > seconds + 6.0 and pipe_loss == 0.0 {
        expect snapshot.supply[shape.junction] == 70_000_000
      }
    }
  }
}

test "a radiator that has cooled with its room doesn't warm again until hot water reaches it" {
  block = building.parse("""
    \{"name": "Hall", "morning": \{"outside_c": -15},
    "pump": \{"head_m": 1, "max_litres_per_hour": 400},
    "pipes": [
      \{"from": "boiler", "to": "a", "length_m": 60, "bore_mm": 32},
      \{"from": "a", "to": "b", "length_m": 40, "bore_mm": 25}],
    "rooms": [\{"name": "Hall", "floor": 0, "area_m2": 16, "radiators": [
      \{"at": "a", "watts": 1500}, \{"at": "b", "watts": 800, "notch": 1}]}]}
    """)
  morning = simulate(block, block.notches)
  inlet = morning.minutes.map(snapshot => snapshot.radiators[1][0])
  expect morning.arrivals[2] == 134 * 60 + 31
  expect inlet[20] < inlet[0] < inlet[180]
  for minute in 0..134 { expect inlet[minute + 1] <= inlet[minute] }
}

test "after a day, the rooms lose just what a weak boiler gives" {
  source = samples.tower_json
    .replace(`"pump"`, `"boiler": {"power_kw": 3}, "morning": {"minutes": 1440}, "pump"`)
    .replace(`"bore_mm"`, `"loss_w_per_m_k": 0, "bore_mm"`)
    .replace(`"area_m2": 16`, `"area_m2": 8, "loss_w_per_k": 40`)
  end = simulate(building.parse(source), [8, 8, 8]).minutes[1440]
  expect end.rooms_c.sum(degrees => 40.0 * (degrees + 5.0)).is_near(3000.0, 1.0)
  expect end.returning[0] < end.supply[0] < 70_000_000
}

test "no water reaches the end of a pipe that feeds nothing" {
  block = tower_with(`"at": "c"`, `"at": "b"`)
  morning = simulate(block, block.notches)
  expect morning.arrivals[3] is none and morning.minutes[180].supply[3] == 16_000_000
}

test "with any numbers that the file allows, rooms stay between the coldest and the hottest" (
  numbers: Numbers,
) {
  block = extreme(numbers)
  (outside_c, start_c) = (numbers.outside_c, numbers.start_c)
  for snapshot in simulate(block, block.notches).minutes {
    for degrees in snapshot.rooms_c {
      expect min(outside_c, start_c) - 0.01 <= degrees <= max(outside_c, block.boiler.flow_c) + 0.01
    }
  }
}
