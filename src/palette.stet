// The colors that stand for temperatures.
import colors { Color, rgb }
import ./building { Building }
import ./temperature { Temperature, from_celsius }

pub const night = rgb(56, 132, 235)

const water_ramp = [night, rgb(214, 92, 190), rgb(244, 62, 98), rgb(255, 72, 28)]

const air_ramp = [
  rgb(132, 178, 232),
  rgb(176, 208, 240),
  rgb(255, 241, 196),
  rgb(255, 212, 140),
  rgb(255, 168, 118),
]

const degrees_per_air_color = 4.0

// Water is blue at the night's temperature, and red at the boiler's. Both are rounded as the
// water's own temperature is, so that water which hasn't warmed can't look as if it had.
pub fn water(block: Building, heat: Temperature) -> Color {
  claim if heat <= from_celsius(block.conditions.start_c) { result == night }

  (cold, hot) = (from_celsius(block.conditions.start_c), from_celsius(block.boiler.flow_c))
  if heat <= cold { return night }
  along(water_ramp, F64(heat - cold) / F64(hot - cold))
}

// A room is cream when it's just comfortable, bluer below that, and more orange above.
pub fn air(block: Building, degrees: F64) -> Color {
  span = degrees_per_air_color * F64(air_ramp.size - 1)
  along(air_ramp, 0.5 + (degrees - block.conditions.comfortable_c) / span)
}

// Anything off either end of the ramp gets that end's color.
fn along(ramp: [Color], fraction: F64) -> Color {
  at = fraction.clamp(0.0, 1.0) * F64(ramp.size - 1)
  below = at.floor().to_int_clamped(0, ramp.size - 2)
  (a, b, part) = (ramp[below], ramp[below + 1], at - F64(below))
  rgb(mix(a.red(), b.red(), part), mix(a.green(), b.green(), part), mix(a.blue(), b.blue(), part))
}

fn mix(a: u8, b: u8, part: F64) -> u8 {
  u8((F64(a) + (F64(b) - F64(a)) * part).round().to_int_clamped(0, 255))
}

expect along(air_ramp, 0.5) == air_ramp[2]
expect along(water_ramp, -3.0) == water_ramp[0] and along(water_ramp, 3.0) == water_ramp[3]
expect along([rgb(0, 10, 200), rgb(100, 10, 0)], 0.25) == rgb(25, 10, 150)
