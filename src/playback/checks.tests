// Plays a building's picture back, and compares each side with the morning that it ought to show.
import ../building { Building }
import ./charts { check_chart }
import ./heat { check_pipes, check_radiators }
import ./parts { sides }
import ./rooms { check_floors, check_rooms }
import ./routes {
  check_pipes_are_apart, check_pipes_are_indoors, check_pump_feeds_all, check_rooms_are_clear,
}

pub fn check_picture(block: Building, visits: Size? = none) {
  for side in sides(block, visits) {
    check_rooms(side)
    check_radiators(side)
    check_pipes(side)
    check_pipes_are_apart(side)
    check_rooms_are_clear(side)
    check_pump_feeds_all(side)
    check_pipes_are_indoors(side)
    check_floors(side)
    check_chart(side)
  }
}
