// Breaks a supply pipe where it passes behind another, so that a crossing doesn't look like a
// joint. The break is clipped out of the pipe, which stays one path with one hot front.
import markup
import ./crossings { break_size }
import ./cutaway { boiler_room }
import ./layout { Layout }

// Cuts a leg's breaks, if it has any, out of a drawing of it.
pub fn cut(plan: Layout, leg: Int, drawing: Html) -> Html {
  if plan.crossings[leg].is_empty() { return drawing }
  "<g clip-path=\"url(#breaks-{leg})\">{drawing}</g>"
}

// Both sides of a page share these.
pub fn clips(plan: Layout) -> Html {
  whole = "M{-boiler_room} 0H{plan.width}V{plan.height + plan.cellar_height}H{-boiler_room}z"
  var shapes = List<Html>()
  for leg, points in plan.crossings {
    if points.is_empty() { continue }
    holes = points.map(point => {
      (left, top) = (point.x - break_size / 2, point.y - break_size / 2)
      "M{left} {top}H{left + break_size}V{top + break_size}H{left}z"
    })

    shapes.push("""

      <clipPath id="breaks-{leg}"><path clip-rule="evenodd" d="{whole}{holes.join("")}"/></clipPath>
      """)
  }

  Html.join(shapes)
}
