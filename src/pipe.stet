// Carries parcels of water along one pipe. A parcel is one second's flow. Parcels don't mix or
// overtake each other, and each gives up some heat to the walls around the pipe on its way.
import math { pi }
import ./building
import ./flow
import ./temperature { Share, Temperature, share_of, toward, watts_per_k }

data Parcel { leaves_at: Int, leaves_with: Temperature }

pub type Pipe {
  // The walls stay at this temperature, and the water that stood in the pipe overnight has it too.
  pub readonly cold: Temperature,
  pub readonly transit: Int?,
  cooling: Share,
  parcels: Deque<Parcel> = Deque(),
}

// A cubic millimetre is a microlitre.
spec fn volume_mm3(shape: building.Pipe) -> F64 {
  pi / 4.0 * shape.bore_mm * shape.bore_mm * shape.length_m * 1000.0
}

// The seconds that water takes from one end to the other, or none if it stands still. This rounds
// up, so that heat never arrives early.
pub fn transit_seconds(shape: building.Pipe, microlitres_per_second: Int) -> Int? {
  claim (result is none) == (microlitres_per_second == 0)

  // It's the first whole second by which the flow has filled the pipe, to a part in a billion.
  claim if result is some(seconds) and microlitres_per_second > 0 {
    seconds >= 1
      and F64(seconds) * F64(microlitres_per_second) >= volume_mm3(shape) * 0.999_999_999
      and (F64(seconds) - 1.0) * F64(microlitres_per_second) <= volume_mm3(shape) * 1.000_000_001
  }

  if microlitres_per_second == 0 { return none }
  microlitres = flow.cross_section_m2(shape) * shape.length_m * 1e9
  (microlitres / F64(microlitres_per_second)).ceil().to_int() else panic("a pipe's size is bounded")
}

pub fn Pipe.new(shape: building.Pipe, microlitres_per_second: Int, cold: Temperature) -> Pipe {
  claim result.cold == cold, result.transit == transit_seconds(shape, microlitres_per_second)
  claim result.is_cold_until(none)

  transit = transit_seconds(shape, microlitres_per_second)
  if transit is none { return Pipe { cold, transit, cooling: 0 } }
  kept = (-shape.loss_w_per_m_k * shape.length_m / watts_per_k(microlitres_per_second)).exp()
  Pipe { cold, transit, cooling: share_of(1.0 - kept) }
}

// When water that enters a pipe at `entry` leaves it. Here and below, a time of none is never.
pub fn after(entry: Int?, transit: Int?) -> Int? { (try entry) + (try transit) }

pub spec fn is_before(second: Int, arrival: Int?) -> Bool {
  if arrival is some(due) { second < due } else { true }
}

// No warm parcel in the pipe will leave it before `arrival`.
pub spec fn Pipe.is_cold_until(self, arrival: Int?) -> Bool {
  every parcel in @parcels.items() {
    if is_before(parcel.leaves_at, arrival) { parcel.leaves_with <= @cold }
  }
}

// Takes in this second's parcel, and returns the temperature of the water that it pushes out.
pub fn Pipe.carry(edit self, second: Int, entering: Temperature) -> Temperature {
  claim @cold == old @cold, @transit == old @transit

  // The outlet stays cold until a parcel that entered warm has had time to get there.
  claim every arrival: Int? {
    if (old self).is_cold_until(arrival)
        and (entering <= @cold
          or not (@transit is some(seconds) and is_before(second + seconds, arrival))) {
      @is_cold_until(arrival) and if is_before(second, arrival) { result <= @cold }
    }
  }

  leaves_at = after(second, @transit) else return @cold
  @parcels.push_back(Parcel { leaves_at, leaves_with: toward(entering, @cold, @cooling) })
  front = @parcels[0]
  if front.leaves_at > second { return @cold }
  @parcels.pop_front()
  front.leaves_with
}
