// Buildings that the tests share.
import random
import ./building { Building }
import ./description { AirCelsius, Amount, Boiler, Conditions, Description, Loss, Metres, Pump }

// Three floors on one thin riser. The pipes are out of order on purpose.
pub const tower_json = """
  \{"name": "Tower", "pump": \{"head_m": 0.6, "max_litres_per_hour": 500},
  "pipes": [
    \{"from": "b", "to": "c", "length_m": 12, "bore_mm": 10},
    \{"from": "boiler", "to": "a", "length_m": 8, "bore_mm": 16},
    \{"from": "a", "to": "b", "length_m": 3, "bore_mm": 16}],
  "rooms": [
    \{"name": "Low", "floor": 0, "area_m2": 16, "radiators": [\{"at": "a", "watts": 1400}]},
    \{"name": "Mid", "floor": 1, "area_m2": 16, "radiators": [\{"at": "b", "watts": 1400}]},
    \{"name": "Top", "floor": 2, "area_m2": 16, "radiators": [\{"at": "c", "watts": 1400}]}]}
  """

pub fn tower() -> Building { building.parse(tower_json) }

// The tower, with a piece of its description replaced.
pub fn tower_with(piece: Str, replacement: Str) -> Building {
  require tower_json.contains(piece)

  building.parse(tower_json.replace(piece, replacement))
}

// Rooms, radiators and junctions come in different numbers and orders here, so that taking one for
// another shows. There's also a dead end, a radiator at the boiler, and valves that are part shut.
pub const mews_json = """
  \{"name": "Mews", "morning": \{"minutes": 90}, "pump": \{"head_m": 1, "max_litres_per_hour": 700},
  "pipes": [
    \{"from": "stair", "to": "eaves", "length_m": 14, "bore_mm": 10},
    \{"from": "boiler", "to": "shed", "length_m": 5, "bore_mm": 12},
    \{"from": "hall", "to": "stair", "length_m": 4, "bore_mm": 16},
    \{"from": "boiler", "to": "hall", "length_m": 7, "bore_mm": 20},
    \{"from": "hall", "to": "yard", "length_m": 9, "bore_mm": 12}],
  "rooms": [
    \{"name": "Study", "floor": 1, "area_m2": 12, "radiators": [\{"at": "stair", "watts": 1300}]},
    \{"name": "Loft", "floor": 3, "area_m2": 15, "radiators": [\{"at": "eaves", "watts": 1700}]},
    \{"name": "Kitchen", "floor": 0, "area_m2": 20, "radiators": [
      \{"at": "yard", "watts": 900, "notch": 7}, \{"at": "boiler", "watts": 1500, "notch": 6}]},
    \{"name": "Bath", "floor": 1, "area_m2": 6, "radiators": [
      \{"at": "stair", "watts": 400, "notch": 2}, \{"at": "hall", "watts": 500}]}]}
  """

pub fn mews() -> Building { building.parse(mews_json) }

// There's heat enough for two comfortable rooms and a freezing one, or for all to be nearly so.
pub const ash_json = """
  \{"name": "Ash House", "pump": \{"head_m": 2, "max_litres_per_hour": 150},
  "boiler": \{"power_kw": 4},
  "pipes": [
    \{"from": "boiler", "to": "a", "length_m": 20, "bore_mm": 10},
    \{"from": "a", "to": "b", "length_m": 8, "bore_mm": 12},
    \{"from": "b", "to": "c", "length_m": 8, "bore_mm": 10}],
  "rooms": [
    \{"name": "Low", "floor": 0, "area_m2": 10, "radiators": [\{"at": "a", "watts": 800}]},
    \{"name": "Mid", "floor": 1, "area_m2": 16, "radiators": [\{"at": "b", "watts": 1280}]},
    \{"name": "Top", "floor": 2, "area_m2": 16, "radiators": [\{"at": "c", "watts": 1920}]}]}
  """

// Each floor has its own pipe from the cellar, and the shop's is much the slowest.
pub const two_risers_json = """
  \{"name": "Two Risers", "pump": \{"head_m": 1, "max_litres_per_hour": 400},
  "pipes": [
    \{"from": "boiler", "to": "cellar", "length_m": 3, "bore_mm": 20},
    \{"from": "cellar", "to": "shop", "length_m": 30, "bore_mm": 20},
    \{"from": "cellar", "to": "first", "length_m": 6, "bore_mm": 12},
    \{"from": "cellar", "to": "second", "length_m": 9, "bore_mm": 12}],
  "rooms": [
    \{"name": "Shop", "floor": 0, "area_m2": 10, "radiators": [\{"at": "shop", "watts": 1000, "notch": 4}]},
    \{"name": "Flat 1", "floor": 1, "area_m2": 16, "radiators": [\{"at": "first", "watts": 1500}]},
    \{"name": "Flat 2", "floor": 2, "area_m2": 16, "radiators": [\{"at": "second", "watts": 1500}]}]}
  """

// Its round has three visits, and the first two make the morning worse.
pub const maple_json = """
  \{"name": "Maple House", "pump": \{"head_m": 2, "max_litres_per_hour": 200},
  "valve_kv": [0.2, 1.5],
  "pipes": [
    \{"from": "boiler", "to": "a", "length_m": 8, "bore_mm": 16},
    \{"from": "a", "to": "b", "length_m": 3, "bore_mm": 10}],
  "rooms": [
    \{"name": "Shop", "floor": 0, "area_m2": 16, "radiators": [\{"at": "a", "watts": 1600}]},
    \{"name": "Office", "floor": 0, "area_m2": 16, "radiators": [\{"at": "a", "watts": 1600}]},
    \{"name": "Top", "floor": 1, "area_m2": 10, "radiators": [\{"at": "b", "watts": 800}]}]}
  """

// These two have long names, and a radiator right at the boiler.
pub const east_json = """
  \{"name": "East House", "pump": \{"head_m": 2, "max_litres_per_hour": 400},
  "valve_kv": [0.2, 0.5, 1.5],
  "pipes": [
    \{"from": "boiler", "to": "a", "length_m": 8, "bore_mm": 12},
    \{"from": "a", "to": "b", "length_m": 8, "bore_mm": 12},
    \{"from": "b", "to": "c", "length_m": 8, "bore_mm": 12}],
  "rooms": [
    \{"name": "Living room, Flat 0A", "floor": 0, "area_m2": 16, "radiators": [
      \{"at": "boiler", "watts": 1500}]},
    \{"name": "Living room, Flat 1A", "floor": 1, "area_m2": 16, "radiators": [
      \{"at": "b", "watts": 1500}]},
    \{"name": "Living room, Flat 2A", "floor": 2, "area_m2": 16, "radiators": [
      \{"at": "c", "watts": 1500}]}]}
  """

pub const west_json = """
  \{"name": "West House", "pump": \{"head_m": 1, "max_litres_per_hour": 400},
  "pipes": [],
  "rooms": [
    \{"name": "MAIN BEDROOM WEST", "floor": 0, "area_m2": 16, "radiators": [
      \{"at": "boiler", "watts": 1500}]}]}
  """

// Fourteen copies of a house on one boiler. With three radiators each, that's just over 40.
pub fn terrace(house_json: Str) -> Description {
  house = description.parse(house_json)
  var terrace = description.Description { ..house, pipes: [] }, rooms = List<description.Room>()
  terrace.pump.max_litres_per_hour *= 14.0
  terrace.boiler.power_kw = house.boiler.power_kw.map(kilowatts => 14.0 * kilowatts)
  for number in 0..14 {
    for pipe in house.pipes {
      from = if pipe.from == "boiler" { "boiler" } else { "{pipe.from}{number}" }
      terrace.pipes.push(description.Pipe { ..pipe, from, to: "{pipe.to}{number}" })
    }

    for room in house.rooms {
      radiators = room.radiators.map(one => description.Radiator { ..one, at: "{one.at}{number}" })
      rooms.push(description.Room { ..room, name: "{room.name} {number}", radiators })
    }
  }

  terrace.rooms = rooms
  terrace
}

// A terrace with some valves to open and some to tighten. Its rooms differ in size, and are low
// enough to get comfortable in a short morning.
pub fn uneven_terrace(radiators: Int) -> Description {
  var described = terrace(tower_json.replace(`"at": "c"`, `"at": "c", "notch": 3`))
  described.morning.minutes = 15
  described.rooms = List.filled_by(radiators, index => {
    description.Room { ..described.rooms[index], height_m: 0.1 + 0.02 * F64(index % 4) }
  })

  described
}

pub type Dial = Int where 0 <= it <= 7

// One pipe of a generated building, and one radiator, which may hang anywhere on the pipes so far.
pub data Branch {
  from: u8,
  at: u8,
  length: Dial,
  bore: Dial,
  power: Dial,
  closed: Dial,
  room: Dial,
  seized: Dial = 0,
}

pub type Branches = List<Branch> where 1 <= it.size <= 6

fn junction_name(number: Int) -> Text {
  if number == 0 { "boiler" } else { "j{number}" }
}

// A building of any shape, with dead ends and shared rooms. Its morning is short, to keep tests
// quick, and mild enough that some rooms get comfortable and some don't.
pub fn grown(branches: Branches, loss_w_per_m_k: F64 = 0.3) -> Building {
  Building.new(describe(branches, loss_w_per_m_k))
}

pub fn describe(branches: Branches, loss_w_per_m_k: F64 = 0.3) -> Description {
  var pipes = List<description.Pipe>(), by_room = Map<Int, List<description.Radiator>>()
  for p, branch in branches {
    pipes.push(description.Pipe {
      from: junction_name(p - Int(branch.from) % (p + 1)),
      to: junction_name(p + 1),
      length_m: F64(1 + 3 * branch.length),
      bore_mm: F64(6 + 2 * branch.bore),
      loss_w_per_m_k,
    })

    by_room.get_or_insert(branch.room, []).push(description.Radiator {
      at: junction_name(p + 1 - Int(branch.at) % (p + 2)),
      watts: F64(600 + 300 * branch.power),
      notch: 8 - branch.closed,
      fixed: branch.seized == 1,
    })
  }

  Description {
    name: "Grown",
    morning: Conditions { minutes: 30, comfortable_c: 17.0 },
    pump: Pump { head_m: 1.0, max_litres_per_hour: 300.0 },
    pipes: pipes.reversed(),
    rooms: by_room.map((number, radiators) => description.Room {
      name: "Room {number}",
      floor: number / 2 - 1,
      area_m2: F64(8 + number),
      radiators,
    }),
  }
}

// A few floors on thin pipes, with about enough heat for some of them. The rooms are low and the
// radiators hold little, so that a short morning goes much as a long one would.
pub fn short_of_heat(seed: u64) -> Description {
  var rng = random.new(seed), pipes = List<description.Pipe>(), rooms = List<description.Room>()
  floors = 3 + rng.below(3)
  for floor in 0..floors {
    (at, area_m2) = (junction_name(floor + 1), F64(10 + rng.below(16)))
    pipes.push(description.Pipe {
      from: junction_name(floor),
      to: at,
      length_m: F64(2 + rng.below(8)),
      bore_mm: F64(8 + rng.below(6)),
    })

    rooms.push(description.Room {
      name: "Floor {floor}",
      floor,
      area_m2,
      height_m: 0.25,
      loss_w_per_k: 1.75 * area_m2,
      radiators: [
        description.Radiator { at, watts: area_m2 * F64(80 + rng.below(41)), litres: 1.0 },
      ],
    })
  }

  Description {
    name: "Short of heat",
    morning: Conditions { minutes: 25 },
    boiler: Boiler { power_kw: F64(floors) * (1.2 + rng.float()) },
    pump: Pump { head_m: 2.0, max_litres_per_hour: F64(floors * (50 + rng.below(80))) },
    pipes,
    rooms,
  }
}

// The same, with valves that have three notches, stand at any of them and may be fixed.
pub fn badly_set(seed: u64) -> Description {
  var described = short_of_heat(seed), rng = random.new(~seed)
  described.valve_kv = [0.2, 0.5, 1.5]
  for edit room in described.rooms {
    room.radiators[0].notch = 1 + rng.below(3)
    room.radiators[0].fixed = rng.below(8) == 0
  }

  described
}

const linden_court_json: [u8] = embed "../examples/linden-court.json"

// Six floors of four flats, on two risers.
pub fn linden_court(flat_2c_notch: Int = 8) -> Building {
  var described = description.parse(linden_court_json.utf8_lossy())
  edit flat = described.rooms.first_where(room => room.name == "Flat 2C") else panic("no Flat 2C")
  flat.radiators[0].notch = flat_2c_notch
  Building.new(described)
}

// Any numbers that the file allows. Generated values lean toward the ends of their ranges.
pub data Numbers {
  pump: Pump,
  boiler: Boiler,
  outside_c: AirCelsius,
  start_c: AirCelsius,
  comfortable_c: AirCelsius,
  valve_kv: description.ValveScale,
  length_m: Metres,
  bore_mm: description.Millimetres,
  loss_w_per_m_k: Loss,
  area_m2: Amount,
  height_m: Metres,
  loss_w_per_k: Loss,
  watts: Amount,
  litres: Amount?,
} where boiler.flow_c > start_c

// Two rooms with three radiators each. One is at the boiler, and the other at the end of a pipe.
pub fn extreme(numbers: Numbers) -> Building {
  Numbers { pump, boiler, outside_c, start_c, comfortable_c, valve_kv, watts, litres, .. } = numbers
  Numbers { length_m, bore_mm, loss_w_per_m_k, area_m2, height_m, loss_w_per_k, .. } = numbers
  Building.new(Description {
    name: "Extreme",
    morning: Conditions { outside_c, start_c, comfortable_c, minutes: 3 },
    boiler,
    pump,
    valve_kv,
    pipes: [description.Pipe { from: "boiler", to: "end", length_m, bore_mm, loss_w_per_m_k }],
    rooms: ["boiler", "end"].map(at => {
      radiators = List.filled(3, description.Radiator { at, watts, litres })
      description.Room { name: at, floor: 0, area_m2, height_m, loss_w_per_k, radiators }
    }),
  })
}
