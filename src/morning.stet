// Runs one cold morning, a second at a time, from the moment that the boiler and the pump start.
import ./building { Building }
import ./flow { Flows }
import ./pipe { Pipe, after, transit_seconds }
import ./radiator { Radiator, Sections }
import ./temperature { Temperature, celsius, from_celsius, watts_per_k }

// The air of a room, along with its furniture and the surface of its walls.
const room_joules_per_m3_k = 10_000.0

// The whole building at one moment.
pub data Snapshot {
  supply: List<Temperature>,  // This is by junction, as `returning` is.
  returning: List<Temperature>,
  radiators: List<Sections>,
  rooms_c: List<F64>,
}

pub data Morning {
  flows: Flows,
  arrivals: List<Int?>,     // This is the second at which the boiler's water reaches each junction.
  minutes: List<Snapshot>,  // These run from minute 0 to the last, with both included.
}

pub fn simulate(block: Building, notches: [Int]) -> Morning {
  claim flow.is_conserved(block, result.flows)

  flows = flow.solve(block, notches)
  arrivals = find_arrivals(block, flows)
  cold = from_celsius(block.conditions.start_c)
  var supply_pipes = fill_pipes(block, flows, cold), return_pipes = fill_pipes(block, flows, cold)
  var radiators = fill_radiators(block, flows, cold)
  var supply = List.filled(arrivals.size, cold), returning = List.filled(arrivals.size, cold)
  var rooms_c = List.filled(block.rooms.size, F64(block.conditions.start_c))
  var minutes = List<Snapshot>()
  for second in 0..block.conditions.minutes * 60 + 1 {
    if second % 60 == 0 {
      minutes.push(Snapshot {
        supply,
        returning,
        radiators: radiators.map(r => r.sections),
        rooms_c,
      })
    }

    supply[0] = reheat(block, flows.junctions[0], returning[0])
    carry_out(block, second, edit supply_pipes, edit supply)
    heat_rooms(block, supply, edit radiators, edit rooms_c)
    carry_back(block, flows, second, radiators, edit return_pipes, edit returning)
  }

  Morning { flows, arrivals, minutes }
}

fn find_arrivals(block: Building, flows: Flows) -> List<Int?> {
  var arrivals: List<Int?> = [0]
  for p, shape in block.pipes {
    arrivals.push(after(arrivals[shape.from], transit_seconds(shape, flows.junctions[p + 1])))
  }

  arrivals
}

fn fill_pipes(block: Building, flows: Flows, cold: Temperature) -> List<Pipe> {
  List.filled_by(block.pipes.size, p => Pipe.new(block.pipes[p], flows.junctions[p + 1], cold))
}

fn fill_radiators(block: Building, flows: Flows, cold: Temperature) -> List<Radiator> {
  var sharing = List.filled(block.rooms.size, 0.0)
  for shape in block.radiators { sharing[shape.room] += 1.0 }
  List.filled_by(block.radiators.size, r => {
    shape = block.radiators[r]
    air = joules_per_k(block.rooms[shape.room]) / sharing[shape.room]
    Radiator.new(shape, flows.radiators[r], air, cold)
  })
}

fn joules_per_k(room: building.Room) -> F64 { room.volume_m3 * room_joules_per_m3_k }

// The boiler heats the returning water to its flow temperature, or as far as its power allows.
fn reheat(block: Building, pump_flow: Int, returning: Temperature) -> Temperature {
  kilowatts = block.boiler.power_kw else return from_celsius(block.boiler.flow_c)
  rise = kilowatts * 1000.0 / watts_per_k(pump_flow)
  from_celsius(min(celsius(returning) + rise, block.boiler.flow_c))
}

fn carry_out(block: Building, second: Int, edit pipes: [Pipe], edit supply: [Temperature]) {
  for p, shape in block.pipes { supply[p + 1] = pipes[p].carry(second, supply[shape.from]) }
}

fn heat_rooms(
  block: Building,
  supply: [Temperature],
  edit radiators: [Radiator],
  edit rooms_c: [F64],
) {
  var gains = List.filled(rooms_c.size, 0.0)
  for r, shape in block.radiators {
    radiators[r].take_in(supply[shape.junction])
    gains[shape.room] += radiators[r].give_heat(from_celsius(rooms_c[shape.room]))
  }

  // The loss goes by the temperature at the end of the second, so that even the draughtiest room
  // can't fall below the air outside.
  for index, room in block.rooms {
    loss = room.loss_w_per_k * (rooms_c[index] - block.conditions.outside_c)
    rooms_c[index] += (gains[index] - loss) / (joules_per_k(room) + room.loss_w_per_k)
  }
}

// Mixes what comes back to each junction, and sends it on toward the boiler.
fn carry_back(
  block: Building,
  flows: Flows,
  second: Int,
  radiators: [Radiator],
  edit pipes: [Pipe],
  edit returning: [Temperature],
) {
  var weighted = List.filled(returning.size, 0)
  for r, shape in block.radiators {
    weighted[shape.junction] += flows.radiators[r] * radiators[r].outlet
  }

  for junction, through in reverse flows.junctions {
    if through == 0 { continue }
    returning[junction] = weighted[junction] / through
    if junction > 0 {
      p = junction - 1
      weighted[block.pipes[p].from] += through * pipes[p].carry(second, returning[junction])
    }
  }
}
