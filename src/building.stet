// A description whose names have been resolved and whose defaults have been filled in.
//
// The pipes form a tree. Junction 0 is the boiler, and pipe p ends at junction p + 1. A pipe comes
// after the one that feeds it, so a loop over the pipes follows the water outward.
import ./description {
  Boiler, Conditions, Description, Invalid, Metres, Millimetres, Pump, ValveScale,
}

const boiler_name = "boiler"

// These are typical of an older block with steel panel radiators.
const usual_loss_w_per_m3_k = 0.7
const usual_litres_per_watt = 0.006

pub data Pipe { from: Size, length_m: Metres, bore_mm: Millimetres, loss_w_per_m_k: F64 }
pub data Room { name: Text, floor: Int, volume_m3: F64, loss_w_per_k: F64 }

pub data Radiator {
  name: Text,
  room: Size,
  junction: Size,
  watts: F64,
  litres: F64,
  is_fixed: Bool = false,
}

pub type Building {
  pub readonly name: Text,
  pub readonly conditions: Conditions,
  pub readonly boiler: Boiler,
  pub readonly pump: Pump,
  pub readonly valve_kv: ValveScale,
  pub readonly pipes: List<Pipe>,
  pub readonly rooms: List<Room>,
  pub readonly radiators: List<Radiator>,
  pub readonly notches: List<Int>,  // This is where each radiator's valve stands today.
}
  claim every p, pipe in @pipes { pipe.from <= p }
  claim @notches.size == @radiators.size
  claim every notch in @notches { 1 <= notch <= @valve_kv.size }

pub fn parse(source: Str) -> Building { Building.new(description.parse(source)) }

pub fn Building.new(described: Description) -> Building {
  (pipes, junctions) = connect(described.pipes)
  widest = described.valve_kv.size
  var names = Set<Text>(), radiators = List<Radiator>(), notches = List<Int>()
  for index, room in described.rooms {
    if names.has(room.name) {
      fail Invalid { message: "two rooms are named \"{room.name}\"" }
    }

    names.add(room.name)

    for nth, radiator in room.radiators {
      name = if room.radiators.size == 1 { room.name } else { "{room.name}, radiator {nth + 1}" }
      junction = junctions.get(radiator.at)
        else fail Invalid { message: "{name}: no pipe leads to \"{radiator.at}\"" }
      notch = radiator.notch else widest
      if not 1 <= notch <= widest {
        fail Invalid { message: "{name}: the notch must be 1 to {widest}" }
      }

      litres = radiator.litres else (radiator.watts * usual_litres_per_watt)
      (watts, is_fixed) = (radiator.watts, radiator.fixed)
      radiators.push(Radiator { name, room: index, junction, watts, litres, is_fixed })
      notches.push(notch)
    }
  }

  Building {
    name: described.name,
    conditions: described.morning,
    boiler: described.boiler,
    pump: described.pump,
    valve_kv: described.valve_kv,
    pipes,
    rooms: described.rooms.map(measure),
    radiators,
    notches,
  }
}

fn measure(room: description.Room) -> Room {
  volume_m3 = room.area_m2 * room.height_m
  loss_w_per_k = room.loss_w_per_k else (volume_m3 * usual_loss_w_per_m3_k)
  Room { name: room.name, floor: room.floor, volume_m3, loss_w_per_k }
}

// Orders the pipes outward from the boiler, and returns them with each junction's number.
fn connect(described: [description.Pipe]) -> (List<Pipe>, Map<Text, Size>) {
  claim if succeeds {
    every p, pipe in result.0 { pipe.from <= p }
  }

  leaving = described.group_by(pipe => pipe.from)
  var pipes = List<Pipe>(), names: List<Text> = [boiler_name], junctions = Map<Text, Size>()
  junctions[boiler_name] = 0
  var from: Size = 0
  while from <= pipes.size {
    if leaving.get(names[from]) is some(branches) {
      for pipe in branches {
        if junctions.has(pipe.to) {
          fail Invalid { message: "{named(pipe)} makes a ring. List only the supply pipes" }
        }

        description.Pipe { length_m, bore_mm, loss_w_per_m_k, .. } = pipe
        pipes.push(Pipe { from, length_m, bore_mm, loss_w_per_m_k })
        names.push(pipe.to)
        junctions[pipe.to] = pipes.size
      }
    }

    from += 1
  }

  if described.first_where(pipe => not junctions.has(pipe.from)) is some(stray) {
    fail Invalid { message: "no water from \"{boiler_name}\" reaches {named(stray)}" }
  }

  (pipes, junctions)
}

fn named(pipe: description.Pipe) -> Text { "the pipe from \"{pipe.from}\" to \"{pipe.to}\"" }
