// A slow, plain version of a morning, to check how the real one joins its parts together. It keeps
// every second in place of parcels, and works in degrees. It shares only the flows and the inside
// of a radiator with the real one, and those have tests of their own.
import math { pi }
import ./building { Building }
import ./flow { Flows }
import ./morning
import ./radiator { Radiator }
import ./samples { Branches }
import ./temperature { celsius, from_celsius }

// The water at each junction, during one second.
data Water { supply: List<F64>, returning: List<F64> }

data Model {
  block: Building,
  flows: Flows,
  radiators: List<Radiator>,
  rooms_c: List<F64>,
  past: List<Water> = [],
}

fn watts_per_k(microlitres_per_second: Int) -> F64 { F64(microlitres_per_second) * 4186e-6 }

fn Model.new(block: Building) -> Model {
  (flows, start_c) = (flow.solve(block, block.notches), block.conditions.start_c)
  radiators = List.filled_by(block.radiators.size, r => {
    shape = block.radiators[r]
    sharing = F64(block.radiators.count(other => other.room == shape.room))
    air = block.rooms[shape.room].volume_m3 * 1e4 / sharing
    Radiator.new(shape, flows.radiators[r], air, from_celsius(start_c))
  })

  Model { block, flows, radiators, rooms_c: block.rooms.map(_ => F64(start_c)) }
}

// What comes out of pipe p now is what went in a while ago, less what it lost on the way.
fn Model.leaving(self, p: Int, entering: fn(Water) -> F64) -> F64 {
  (pipe, carried) = (@block.pipes[p], @flows.junctions[p + 1])
  cold = @block.conditions.start_c
  transit = pi / 4.0 * pipe.bore_mm * pipe.bore_mm * pipe.length_m * 1000.0 / F64(carried)
  if transit > F64(@past.size) { return cold }
  entered = entering(@past[@past.size - (transit.ceil().to_int() else panic("it's finite"))])
  cold + (entered - cold) * (-pipe.loss_w_per_m_k * pipe.length_m / watts_per_k(carried)).exp()
}

fn Model.supply(self, junction: Int) -> F64 {
  if junction > 0 {
    return @leaving(junction - 1, then => then.supply[@block.pipes[junction - 1].from])
  }

  returned = @past.last()?.returning[0] else @block.conditions.start_c
  watts = (@block.boiler.power_kw else 1e6) * 1000.0
  min(returned + watts / watts_per_k(@flows.junctions[0]), @block.boiler.flow_c)
}

fn Model.returning(self, junction: Int) -> F64 {
  var streams = List<(Int, F64)>()
  for r, shape in @block.radiators {
    if shape.junction == junction {
      streams.push((@flows.radiators[r], celsius(@radiators[r].outlet)))
    }
  }

  for p, pipe in @block.pipes {
    if pipe.from == junction {
      streams.push((@flows.junctions[p + 1], @leaving(p, then => then.returning[p + 1])))
    }
  }

  total = streams.sum(stream => stream.0)
  if total == 0 { return @block.conditions.start_c }
  streams.sum(((carried, degrees)) => F64(carried) * degrees) / F64(total)
}

fn Model.run_a_second(edit self) {
  supply = List.filled_by(@flows.junctions.size, junction => @supply(junction))
  for index in 0..@rooms_c.size {
    var joules = 0.0
    for r in 0..@radiators.size {
      if @block.radiators[r].room != index { continue }
      @radiators[r].take_in(from_celsius(supply[@block.radiators[r].junction]))
      air = from_celsius(@rooms_c[index])
      joules += @radiators[r].give_heat(air, @radiators[r].output(air))
    }

    room = @block.rooms[index]
    joules -= room.loss_w_per_k * (@rooms_c[index] - @block.conditions.outside_c)
    @rooms_c[index] += joules / (room.volume_m3 * 1e4)
  }

  returning = List.filled_by(supply.size, junction => @returning(junction))
  @past.push(Water { supply, returning })
}

fn check_morning(block: Building) {
  var model = Model.new(block)
  for minute, snapshot in morning.simulate(block, block.notches).minutes {
    while model.past.size < minute * 60 { model.run_a_second() }

    // The real one rounds to a millionth of a degree at each step.
    for room, degrees in model.rooms_c { expect snapshot.rooms_c[room].is_near(degrees, 0.005) }
    for r, heater in model.radiators {
      for s, section in heater.sections {
        expect celsius(snapshot.radiators[r][s]).is_near(celsius(section), 0.005)
      }
    }

    water = model.past.last() else continue
    for junction, degrees in water.supply {
      expect celsius(snapshot.supply[junction]).is_near(degrees, 0.005)
      expect celsius(snapshot.returning[junction]).is_near(water.returning[junction], 0.005)
    }
  }
}

test "the morning in the mews agrees with the plain version" { check_morning(samples.mews()) }

// With a weak boiler, the water that comes back decides how hot the next round is.
test "any building's morning agrees with the plain version" (branches: Branches, is_weak: Bool) {
  var described = samples.describe(branches)
  if is_weak { described.boiler.power_kw = 2.0 }
  check_morning(Building.new(described))
}
