// Checks that the radiators and the pipes show the hot water where the morning has it.
import colors { Color }
import ../layout { Layout }
import ../morning { Snapshot }
import ../palette
import ../temperature { Temperature }
import ./parts { Side, is_front, is_parcels, is_return, point_of }
import ./routes { ExpectedLeg, check_joins, expected_legs }
import ./shades { check_color, night_blue }
import ./viewer { Element, number, the_only }

pub fn check_radiators(side: Side) {
  rooms = side.rooms()
  drawings = side.radiators()
  expect drawings.size == side.block.radiators.size
  for r, radiator in side.block.radiators {
    (drawing, room) = (drawings[r], rooms[radiator.room])
    expect 0.0 < drawing.offset().0 - room.group.offset().0 < number(room.air.still("width"))
    expect 0.0 < drawing.offset().1 - room.group.offset().1 < number(room.air.still("height"))

    expect drawing.visible_words(none) == ["{side.trial.notches[r]}"]
    valve = the_only(drawing.of_class("face"))
    is_yellow = valve.still("fill") == "#ffe600"
    expect is_yellow == (side.trial.notches[r] != side.block.notches[r])
    expect valve.tag.name == if radiator.is_fixed { "rect" } else { "circle" }

    sections = drawing.of_class("section").sorted_by(part => (number(part.still("x")) + 5.0).abs())
    expect sections.size == 4
    for s, section in sections {
      expect section.stays("fill", night_blue, until: arrival(side, radiator.junction))
      check_color(
        side,
        section,
        "fill",
        minute => water_at(side, minute, now => now.radiators[r][s]),
      )
    }
  }
}

pub fn check_pipes(side: Side) {
  plan = Layout.new(side.block)
  legs = expected_legs(side, plan)
  paths = side.pipe_paths()
  for l, leg in legs {
    back = paths[l]
    expect back.stays("stroke", night_blue, until: arrival(side, leg.to))
    check_color(side, back, "stroke", minute => water_at(side, minute, now => {
      if leg.radiator is some(r) { now.radiators[r][3] } else { now.returning[leg.to] }
    }))
  }

  standing = paths[legs.size..].filter(path => path.tracks.is_empty() and path.still("class") == "")
  fronts = paths.filter(path => is_front(path))
  check_joins(plan, legs, standing)
  var next = 0, widths = List<(Int, F64)>()
  for l, leg in legs {
    route = standing[l].still("d")
    expect route.ends_with("H{leg.end.x}V{leg.end.y}")
    expect standing[l].stays("stroke", night_blue, until: 1.0)
    widths.push((leg.flow, number(standing[l].still("stroke-width"))))
    if leg.flow > 0 and arrival(side, leg.from) < 1.0 {
      expect fronts[next].still("d") == route
      check_front(side, leg, fronts[next])
      next += 1
    }
  }

  // Each leg has a return pipe and standing water, and each front has its drifting parcels.
  expect paths.size == 2 * legs.size + 2 * next
  expect widths.sorted_by(((flow, _)) => flow).map(((_, width)) => width).is_sorted()
}

// The dash's offset is the share of the pipe that the hot water has yet to fill.
fn check_front(side: Side, leg: ExpectedLeg, hot: Element) {
  due = side.trial.morning.arrivals[leg.to] else panic("moving water arrives")
  end = side.block.conditions.minutes * 60
  stops = point_of(side.block, min(due, end))
  expect hot.stays("stroke-dashoffset", "1", until: arrival(side, leg.from) - 1e-9)
  expect hot.between("stroke-dashoffset", stops - 1e-9).0.value != "0"
  expect (hot.between("stroke-dashoffset", stops).0.value == "0") == (due <= end)

  // A pipe that has filled looks hot from end to end, whatever else is drawn there.
  if due <= end {
    on_top = looks_hot(side, stops)
    expect hot.course().all(place => on_top.get(place) == true)
  }

  enters = side.trial.morning.arrivals[leg.from] else panic("hot water has entered")
  for minute in enters / 60 + 1..=side.block.conditions.minutes {
    filled = min(F64(minute * 60 - enters) / F64(due - enters), 1.0)
    expect hot.amount("stroke-dashoffset", point_of(side.block, minute * 60))
      .is_near(1.0 - filled, 1e-5)
  }

  check_color(
    side,
    hot,
    "stroke",
    minute => water_at(side, minute, now => now.supply[leg.from]),
    first: enters / 60 + 1,
  )
}

// For each place on the supply pipes, whether the paint on top is hot water at this point.
pub fn looks_hot(side: Side, point: F64) -> Map<(Int, Int), Bool> {
  var on_top = Map<(Int, Int), Bool>()
  for path in side.pipe_paths() {
    if is_return(path) or is_parcels(path) { continue }
    (is_hot, course) = (is_front(path), path.course())
    painted = if is_hot { 1.0 - path.amount("stroke-dashoffset", point) } else { 1.0 }
    for step, place in course {
      if F64(step) < painted * F64(course.size) { on_top[place] = is_hot }
    }
  }

  on_top
}

// The point at which water reaches a junction, or the end of the loop if it doesn't in time.
fn arrival(side: Side, junction: Int) -> F64 {
  second = side.trial.morning.arrivals[junction] else return 1.0
  if second < side.block.conditions.minutes * 60 { point_of(side.block, second) } else { 1.0 }
}

fn water_at(side: Side, minute: Int, probe: fn(Snapshot) -> Temperature) -> Color {
  palette.water(side.block, probe(side.trial.morning.minutes[minute]))
}
