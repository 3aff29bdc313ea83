// Water temperatures are whole millionths of a degree Celsius, so that rounding can never make a
// mixture warmer than what went into it.
pub type Temperature = Int where -100_000_000 <= it <= 150_000_000

const whole = 1 << 30

// A fraction from 0 to 1.
pub type Share = Int where 0 <= it <= whole

pub const water_joules_per_litre_k = 4186.0

pub fn from_celsius(degrees: F64) -> Temperature {
  (degrees * 1e6).round().to_int() else panic("a temperature is finite")
}

pub fn celsius(millionths: Int) -> F64 { F64(millionths) / 1e6 }

pub fn share_of(fraction: F64) -> Share {
  (fraction * F64(whole)).round().to_int() else panic("a fraction is finite")
}

// Goes that share of the way from one temperature to another.
pub fn toward(from: Temperature, to: Temperature, share: Share) -> Temperature {
  claim min(from, to) <= result <= max(from, to)

  from + (to - from) * share / whole
}

// The heat that a flow in microlitres a second carries for each degree.
pub fn watts_per_k(flow: Int) -> F64 { F64(flow) / 1e6 * water_joules_per_litre_k }

expect toward(from_celsius(70.0), from_celsius(-10.0), share_of(0.25)) == from_celsius(50.0)
