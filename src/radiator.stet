// A radiator is a row of sections. Each parcel mixes into the first and pushes as much water on to
// the next, so a starved radiator is hot at one end and cold at the other.
import ./building
import ./temperature {
  Share, Temperature, celsius, share_of, toward, water_joules_per_litre_k, watts_per_k,
}

pub const section_count = 4

// Radiators are rated at 50 degrees above the room, and their output grows a little faster than
// that difference does.
const rated_difference = 50.0
const output_exponent = 1.3

// A panel has about 25 kg of steel for each kilowatt, which has to be warmed too.
const steel_joules_per_watt_k = 11.5

pub type Sections = [Temperature; section_count]

pub type Radiator {
  pub readonly sections: Sections,
  pub readonly outlet: Temperature,  // This is the parcel that was last pushed out.

  // Hot water has reached it once any has come in that's warmer than the night's.
  pub readonly cold: Temperature,
  pub readonly is_reached: Bool = false,

  mixing: Share,
  joules_per_k: F64,
  rated_watts_per_k: F64,
  k_per_joule: F64,  // This is how far a joule that's given up closes the gap to the room.
}

// `air_joules_per_k` is the heat capacity of the part of the room that this radiator warms.
pub fn Radiator.new(
  shape: building.Radiator,
  flow: Int,
  air_joules_per_k: F64,
  cold: Temperature,
) -> Radiator {
  claim is_cold(result.sections, cold), result.cold == cold, not result.is_reached

  joules_per_k = shape.litres * water_joules_per_litre_k + shape.watts * steel_joules_per_watt_k
  parcel = watts_per_k(flow)
  Radiator {
    sections: [cold; section_count],
    outlet: cold,
    cold,
    mixing: share_of(parcel / (parcel + joules_per_k / F64(section_count))),
    joules_per_k,
    rated_watts_per_k: shape.watts / rated_difference,
    k_per_joule: 1.0 / joules_per_k + 1.0 / air_joules_per_k,
  }
}

pub spec fn is_cold(sections: Sections, cold: Int) -> Bool {
  every s in 0..section_count { sections[s] <= cold }
}

pub spec fn is_no_warmer(sections: Sections, before: Sections) -> Bool {
  every s in 0..section_count { sections[s] <= before[s] }
}

// Mixes in one second's parcel. The night's water passes straight through, since it would warm a
// radiator that has cooled with its room.
pub fn Radiator.take_in(edit self, parcel: Temperature) {
  claim @cold == old @cold, @is_reached == (old @is_reached or parcel > @cold)
  claim @is_reached or @sections == old @sections

  if parcel > @cold { @is_reached = true }
  if not @is_reached {
    @outlet = parcel
    return
  }

  var upstream = parcel
  for s in 0..section_count {
    @sections[s] = toward(@sections[s], upstream, @mixing)
    upstream = @sections[s]
  }

  @outlet = upstream
}

// The watts that it gives just now for each degree that it's above the air.
pub fn Radiator.output(self, air: Temperature) -> F64 {
  difference = celsius(@sections.sum(section => max(section - air, 0))) / F64(section_count)
  @rated_watts_per_k * (difference / rated_difference).pow(output_exponent - 1.0)
}

// Warms the air for one second at that output, and returns the joules given up. Air never warms a
// radiator.
pub fn Radiator.give_heat(edit self, air: Temperature, output: F64) -> F64 {
  claim is_no_warmer(@sections, old @sections)
  claim @cold == old @cold, @is_reached == old @is_reached

  before = @sections.sum()

  // Going by the gap that's left at the end of the second keeps a tiny room from overshooting.
  cooling = share_of(output / (1.0 + output * @k_per_joule) / @joules_per_k)
  for s in 0..section_count {
    if @sections[s] > air { @sections[s] = toward(@sections[s], air, cooling) }
  }

  celsius(before - @sections.sum()) / F64(section_count) * @joules_per_k
}
