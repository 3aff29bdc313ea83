// The caretaker's file, as he writes it. The ranges are far wider than any real building needs.
// They catch a number in the wrong unit, and keep the arithmetic finite.
import json { Json }
import scan

pub type Name = Text
  where not it.is_blank() and it.chars.all(c => not c.is_unsafe_to_print()),
    "must be one line of text"

pub type AirCelsius = F64 where -80.0 <= it <= 50.0, "must be -80 to 50"
pub type WaterCelsius = F64 where 0.0 <= it <= 130.0, "must be 0 to 130"
pub type Minutes = Int where 1 <= it <= 24 * 60
pub type Metres = F64 where 0.01 <= it <= 1000.0, "must be 0.01 to 1000"
pub type Millimetres = F64 where 1.0 <= it <= 1000.0, "must be 1 to 1000"
pub type Amount = F64 where 0.001 <= it <= 1e6, "must be 0.001 to 1000000"
pub type Loss = F64 where 0.0 <= it <= 1e6, "must be 0 to 1000000"

// How much water a valve passes at each notch, from notch 1 up, in m³/h at a drop of one bar.
pub type ValveScale = List<Amount>
  where it.size > 0 and every i in 1..it.size { it[i - 1] < it[i] },
    "must list at least one notch, from the tightest to the widest"

pub data Description is Json {
  name: Name,
  morning: Conditions = Conditions {},
  boiler: Boiler = Boiler {},
  pump: Pump,
  valve_kv: ValveScale = [0.05, 0.09, 0.14, 0.22, 0.34, 0.55, 0.9, 1.5],
  pipes: List<Pipe>,
  rooms: List<Room>,
}
  where rooms.size > 0, "the building needs at least one room",
    boiler.flow_c > morning.start_c, "the boiler's flow_c must be above the morning's start_c"

pub data Conditions {
  outside_c: AirCelsius = -5.0,
  start_c: AirCelsius = 16.0,  // The rooms and all the water have cooled to this overnight.
  comfortable_c: AirCelsius = 20.0,
  minutes: Minutes = 180,
}

// A boiler with no stated power always reaches its flow temperature.
pub data Boiler { flow_c: WaterCelsius = 70.0, power_kw: Amount? = none }

// The two ends of the pump's curve: its head at no flow, and its flow at no head.
pub data Pump { head_m: Metres, max_litres_per_hour: Amount }

// A supply pipe, together with the return pipe of the same size that runs beside it.
pub data Pipe {
  from: Name,
  to: Name,
  length_m: Metres,
  bore_mm: Millimetres,
  loss_w_per_m_k: Loss = 0.3,
}

pub data Room {
  name: Name,
  floor: Int,
  area_m2: Amount,
  height_m: Metres = 2.5,
  loss_w_per_k: Loss? = none,
  radiators: List<Radiator>,
} where radiators.size > 0, "needs at least one radiator"

pub data Radiator {
  at: Name,
  watts: Amount,  // This is its output when it's 50 degrees warmer than the room.
  litres: Amount? = none,
  notch: Int? = none,
  fixed: Bool = false,  // Its valve can't be turned.
}

// What's wrong with the file, in words for the caretaker.
pub data Invalid { message: Text }

pub fn parse(source: Str) -> Description {
  json.decode_strict<Description>(source) catch e {
    line = e.offset.map(at => "line {scan.position(source, at).line}: ") else ""
    fail Invalid { message: "{line}{e}" }
  }
}
