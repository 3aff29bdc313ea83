// Runs one cold morning, a second at a time, from the moment that the boiler and the pump start.
import ./blend { Blend }
import ./building { Building }
import ./flow { Flows }
import ./pipe { Pipe, after, is_before, transit_seconds }
import ./radiator { Radiator, Sections, is_cold, is_no_warmer }
import ./temperature { Temperature, celsius, from_celsius, watts_per_k }

// The air of a room, along with its furniture and the surface of its walls.
const room_joules_per_m3_k = 10_000.0

// The whole building at one moment.
pub data Snapshot {
  supply: List<Temperature>,  // This is by junction, as `returning` is.
  returning: List<Temperature>,
  radiators: List<Sections>,
  rooms_c: List<F64>,
}

pub data Morning {
  flows: Flows,
  arrivals: List<Int?>,     // This is the second at which the boiler's water reaches each junction.
  minutes: List<Snapshot>,  // These run from minute 0 to the last, with both included.

  // The radiators at the start of each second. Only claims read this, so it takes no memory.
  seconds: ProofOnly<List<List<Sections>>>,
}

// Water leaves the boiler at second 0, and each pipe delays it by the time that it takes to empty.
spec fn are_travel_times(block: Building, flows: Flows, arrivals: [Int?]) -> Bool {
  arrivals.size == block.pipes.size + 1
    and flows.junctions.size == arrivals.size
    and arrivals[0] == 0
    and every p, shape in block.pipes {
      is_sum(arrivals[p + 1], arrivals[shape.from], transit_seconds(shape, flows.junctions[p + 1]))
    }
}

spec fn is_sum(total: Int?, entry: Int?, transit: Int?) -> Bool {
  if entry is some(a) and transit is some(b) {
    total is some(sum) and sum == a + b
  } else {
    total is none
  }
}

spec fn is_waiting(block: Building, arrivals: [Int?], radiator: Int, second: Int) -> Bool {
  block.radiators.get(radiator) is some(shape)
    and shape.junction < arrivals.size
    and is_before(second, arrivals[shape.junction])
}

// At the start of this second, all the radiators that no hot water has entered yet are cold.
spec fn none_is_early(
  block: Building,
  arrivals: [Int?],
  second: Int,
  radiators: [Sections],
) -> Bool {
  radiators.size == block.radiators.size and every r, sections in radiators {
    if second == 0 or is_waiting(block, arrivals, r, second - 1) {
      is_cold(sections, from_celsius(block.conditions.start_c))
    }
  }
}

// During this second, no part of a radiator that's still waiting for hot water gets any warmer.
spec fn none_warms(
  block: Building,
  arrivals: [Int?],
  second: Int,
  before: [Sections],
  later: [Sections],
) -> Bool {
  later.size == before.size and every r, sections in later {
    if is_waiting(block, arrivals, r, second) { is_no_warmer(sections, before[r]) }
  }
}

pub spec fn starts_cold(block: Building, run: Morning) -> Bool {
  run.minutes.first() is some(dawn) and none_is_early(block, run.arrivals, 0, dawn.radiators)
}

// No supply pipe holds heat that would come out before its junction's arrival time.
spec fn are_on_time(block: Building, pipes: [Pipe], arrivals: [Int?], cold: Int) -> Bool {
  pipes.size == block.pipes.size
    and arrivals.size == pipes.size + 1
    and every p, shape in block.pipes {
      pipes[p].cold == cold
        and is_sum(arrivals[p + 1], arrivals[shape.from], pipes[p].transit)
        and pipes[p].is_cold_until(arrivals[p + 1])
    }
}

// Each pipe carries the flow that its junction takes.
spec fn are_sized_for(block: Building, flows: Flows, pipes: [Pipe]) -> Bool {
  pipes.size == block.pipes.size
    and flows.junctions.size == pipes.size + 1
    and every p, shape in block.pipes {
      pipes[p].transit == transit_seconds(shape, flows.junctions[p + 1])
    }
}

pub fn simulate(block: Building, notches: [Int]) -> Morning {
  claim result.flows == flow.solve(block, notches)
  claim flow.is_conserved(block, result.flows), flow.runs_outward(result.flows)
  claim are_travel_times(block, result.flows, result.arrivals)

  // No radiator warms before hot water reaches it.
  claim result.seconds.size == block.conditions.minutes * 60 + 1
  claim every second, radiators in result.seconds {
    none_is_early(block, result.arrivals, second, radiators)
  }

  claim every second in 1..result.seconds.size {
    none_warms(
      block,
      result.arrivals,
      second - 1,
      result.seconds[second - 1],
      result.seconds[second],
    )
  }

  // The snapshots are of that same morning.
  claim result.minutes.size == block.conditions.minutes + 1, starts_cold(block, result)
  claim every minute, snapshot in result.minutes {
    snapshot.radiators == result.seconds[minute * 60]
  }

  flows = flow.solve(block, notches)
  arrivals = find_arrivals(block, flows)
  cold = from_celsius(block.conditions.start_c)
  var supply_pipes = fill_pipes(block, flows, cold), return_pipes = fill_pipes(block, flows, cold)
  var radiators = fill_radiators(block, flows, cold)
  var supply = List.filled(arrivals.size, cold), returning = List.filled(arrivals.size, cold)
  var rooms_c = List.filled(block.rooms.size, F64(block.conditions.start_c))
  var minutes = List<Snapshot>(), seconds: ProofOnly<List<List<Sections>>> = proof_only([])
  for second in 0..block.conditions.minutes * 60 + 1 {
    invariant are_on_time(block, supply_pipes, arrivals, cold)
    invariant every r, heater in radiators {
      if second == 0 or is_waiting(block, arrivals, r, second - 1) {
        is_cold(heater.sections, cold) and heater.cold == cold and not heater.is_reached
      }
    }

    invariant every r, heater in radiators {
      if second > 0 and is_waiting(block, arrivals, r, second - 1) {
        is_no_warmer(heater.sections, seconds[second - 1][r])
      }
    }

    invariant seconds.size == second and minutes.size == (second + 59) / 60
    invariant every minute, snapshot in minutes { snapshot.radiators == seconds[minute * 60] }

    seconds = proof_only(seconds + [radiators.map(r => r.sections)])
    if second % 60 == 0 {
      minutes.push(Snapshot {
        supply,
        returning,
        radiators: radiators.map(r => r.sections),
        rooms_c,
      })
    }

    supply[0] = reheat(block, flows.junctions[0], returning[0])
    for p, shape in block.pipes {
      invariant are_on_time(block, supply_pipes, arrivals, cold)
      invariant every j in 0..p + 1 {
        if is_before(second, arrivals[j]) { supply[j] <= cold }
      }

      supply[p + 1] = supply_pipes[p].carry(second, supply[shape.from])
    }

    spec before = radiators
    for r, shape in block.radiators {
      invariant every other, heater in radiators {
        if is_waiting(block, arrivals, other, second) {
          heater.sections == before[other].sections
            and heater.cold == cold
            and not heater.is_reached
        }
      }

      radiators[r].take_in(supply[shape.junction])
    }

    heat_rooms(block, edit radiators, edit rooms_c)
    carry_back(block, flows, second, radiators, edit return_pipes, edit returning)
  }

  Morning { flows, arrivals, minutes, seconds }
}

fn find_arrivals(block: Building, flows: Flows) -> List<Int?> {
  require flows.junctions.size == block.pipes.size + 1
  claim are_travel_times(block, flows, result)

  var arrivals: List<Int?> = [0]
  for p, shape in block.pipes {
    arrivals.push(after(arrivals[shape.from], transit_seconds(shape, flows.junctions[p + 1])))
  }

  arrivals
}

fn fill_pipes(block: Building, flows: Flows, cold: Temperature) -> List<Pipe> {
  List.filled_by(block.pipes.size, p => Pipe.new(block.pipes[p], flows.junctions[p + 1], cold))
}

fn fill_radiators(block: Building, flows: Flows, cold: Temperature) -> List<Radiator> {
  var sharing = List.filled(block.rooms.size, 0.0)
  for shape in block.radiators { sharing[shape.room] += 1.0 }
  List.filled_by(block.radiators.size, r => {
    shape = block.radiators[r]
    air = joules_per_k(block.rooms[shape.room]) / sharing[shape.room]
    Radiator.new(shape, flows.radiators[r], air, cold)
  })
}

fn joules_per_k(room: building.Room) -> F64 { room.volume_m3 * room_joules_per_m3_k }

// The boiler heats the returning water to its flow temperature, or as far as its power allows.
fn reheat(block: Building, pump_flow: Int, returning: Temperature) -> Temperature {
  kilowatts = block.boiler.power_kw else return from_celsius(block.boiler.flow_c)
  rise = kilowatts * 1000.0 / watts_per_k(pump_flow)
  from_celsius(min(celsius(returning) + rise, block.boiler.flow_c))
}

fn heat_rooms(block: Building, edit radiators: [Radiator], edit rooms_c: [F64]) {
  claim every r, heater in radiators {
    is_no_warmer(heater.sections, (old radiators)[r].sections)
      and heater.cold == (old radiators)[r].cold
      and heater.is_reached == (old radiators)[r].is_reached
  }

  // As separate passes, these let the processor work on several radiators at once.
  air = block.radiators.map(shape => from_celsius(rooms_c[shape.room]))
  outputs = List.filled_by(air.size, r => radiators[r].output(air[r]))
  var gains = List.filled(rooms_c.size, 0.0)
  for r, shape in block.radiators {
    gains[shape.room] += radiators[r].give_heat(air[r], outputs[r])
  }

  // The loss goes by the temperature at the end of the second, so that even the draughtiest room
  // can't fall below the air outside.
  for index, room in block.rooms {
    loss = room.loss_w_per_k * (rooms_c[index] - block.conditions.outside_c)
    rooms_c[index] += (gains[index] - loss) / (joules_per_k(room) + room.loss_w_per_k)
  }
}

// Mixes what comes back to each junction, and sends it on toward the boiler.
fn carry_back(
  block: Building,
  flows: Flows,
  second: Int,
  radiators: [Radiator],
  edit pipes: [Pipe],
  edit returning: [Temperature],
) {
  proved require flow.is_conserved(block, flows), flow.runs_outward(flows)
  proved require are_sized_for(block, flows, pipes)
  claim are_sized_for(block, flows, pipes)

  var blends = List.filled(flows.junctions.size, Blend.new())
  for r, shape in block.radiators {
    invariant every j, blend in blends {
      blend.flow == flow.to_radiators(block, flows.radiators, j, r)
    }

    blends[shape.junction].pour_in(flows.radiators[r], radiators[r].outlet)
  }

  for p, shape in reverse block.pipes {
    invariant every j, blend in blends {
      blend.flow
        == flow.to_radiators(block, flows.radiators, j, block.radiators.size)
          + flow.to_pipes(block, flows.junctions, j, p)
    }

    through = flows.junctions[p + 1]
    returning[p + 1] = blends[p + 1].pour_out(through) else continue
    blends[shape.from].pour_in(through, pipes[p].carry(second, returning[p + 1]))
  }

  returning[0] = blends[0].pour_out(flows.junctions[0]) else return
}
