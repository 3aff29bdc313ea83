// Breaks a supply pipe where it passes behind another, so that a crossing doesn't look like a
// joint. The break is clipped out of the pipe, which stays one path with one hot front.
import markup
import ./cutaway { boiler_room }
import ./layout { Layout, Point }
import ./routing { Leg }

// This leaves a gap on both sides of the thickest pipe.
pub const break_size = 12

// Returns the points at which each leg passes behind an earlier one.
pub fn find(legs: [Leg]) -> List<List<Point>> {
  List.filled_by(legs.size, l => along(legs[l], legs[..l]))
}

// The points at which a leg crosses any of the others.
pub fn along(leg: Leg, others: [Leg]) -> List<Point> {
  others.flat_map(other => across_level(other, leg) + across_level(leg, other))
}

// Where one leg's uprights cross the level part of another.
fn across_level(upright: Leg, flat: Leg) -> List<Point> {
  [upright.start, upright.end]
    .filter(tip => {
      is_between(tip.x, flat.start.x, flat.end.x) and is_between(flat.level, tip.y, upright.level)
    })
    .map(tip => Point { x: tip.x, y: flat.level })
}

fn is_between(middle: Int, a: Int, b: Int) -> Bool { min(a, b) < middle < max(a, b) }

// Cuts a leg's breaks, if it has any, out of a drawing of it.
pub fn cut(plan: Layout, leg: Int, drawing: Html) -> Html {
  if plan.crossings[leg].is_empty() { return drawing }
  "<g clip-path=\"url(#breaks-{leg})\">{drawing}</g>"
}

// Both sides of a page share these.
pub fn clips(plan: Layout) -> Html {
  whole = "M{-boiler_room} 0H{plan.width}V{plan.height + plan.cellar_height}H{-boiler_room}z"
  var shapes = List<Html>()
  for leg, points in plan.crossings {
    if points.is_empty() { continue }
    holes = points.map(point => {
      (left, top) = (point.x - break_size / 2, point.y - break_size / 2)
      "M{left} {top}H{left + break_size}V{top + break_size}H{left}z"
    })

    shapes.push("""

      <clipPath id="breaks-{leg}"><path clip-rule="evenodd" d="{whole}{holes.join("")}"/></clipPath>
      """)
  }

  Html.join(shapes)
}
