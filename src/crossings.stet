// Finds where supply pipes cross.
import ./geometry { Leg, Point }

// How much of a pipe is left out where it passes behind another. This leaves a gap on both sides of
// the thickest pipe.
pub const break_size = 12

// Returns the points at which each leg passes behind an earlier one.
pub fn find(legs: [Leg]) -> List<List<Point>> {
  List.filled_by(legs.size, l => along(legs[l], legs[..l]))
}

// The points at which a leg crosses any of the others.
pub fn along(leg: Leg, others: [Leg]) -> List<Point> {
  others.flat_map(other => across_level(other, leg) + across_level(leg, other))
}

// Where one leg's uprights cross the level part of another.
fn across_level(upright: Leg, flat: Leg) -> List<Point> {
  [upright.start, upright.end]
    .filter(tip => {
      is_between(tip.x, flat.start.x, flat.end.x) and is_between(flat.level, tip.y, upright.level)
    })
    .map(tip => Point { x: tip.x, y: flat.level })
}

fn is_between(middle: Int, a: Int, b: Int) -> Bool { min(a, b) < middle < max(a, b) }
