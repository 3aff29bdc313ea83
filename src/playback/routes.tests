// Checks where the pipes are drawn, and what they seem to be joined to.
import ../building { Building }
import ../geometry { Point }
import ../layout { Layout }
import ./parts { Side, drawn, is_front, is_parcels, is_return, sides }
import ./viewer { Element, number }

// What the tests expect of a piece of supply pipe. A radiator's branch starts and ends at the same
// junction, and so does an arm of a manifold.
pub data ExpectedLeg { from: Int, to: Int, flow: Int, end: Point, radiator: Int? = none }

// The legs in the order that they're drawn, which leaves out those that lead to no radiator.
pub fn expected_legs(side: Side, plan: Layout) -> List<ExpectedLeg> {
  flows = side.trial.morning.flows
  var legs = List<ExpectedLeg>()
  for leg in plan.legs {
    if leg.role is :arm(at) {
      legs.push(ExpectedLeg { from: at, to: at, flow: flows.junctions[at], end: leg.end })
    }
  }

  for r, radiator in side.block.radiators {
    (at, end) = (radiator.junction, plan.radiators[r].valve)
    legs.push(ExpectedLeg { from: at, to: at, flow: flows.radiators[r], end, radiator: r })
  }

  for p, pipe in side.block.pipes {
    end = plan.junctions[p + 1] else continue
    legs.push(ExpectedLeg { from: pipe.from, to: p + 1, flow: flows.junctions[p + 1], end })
  }

  legs
}

// Each leg starts where the water enters its junction, or on a manifold that does. Legs touch only
// at a junction that they share, or where they cross.
pub fn check_joins(plan: Layout, legs: [ExpectedLeg], paths: [Frozen<Element>]) {
  var junction_at = Map<(Int, Int), Int>()
  for junction, inlet in plan.junctions {
    place = inlet else continue
    expect not junction_at.has((place.x, place.y))
    junction_at[(place.x, place.y)] = junction
  }

  starts = Set.of(paths.map(path => path.corners()[0]))
  var passes = Map<(Int, Int), Int>()
  for l, leg in legs {
    (course, is_manifold) = (paths[l].course(), leg.to == leg.from and leg.radiator is none)
    is_divided = [leg.from, leg.to].any(junction => is_joint(legs, junction))
    expect course.size > if is_divided { 1 } else { 10 }
    expect junction_at.get(course[0]) == leg.from
    for place in course[1..course.size - 1] {
      expect not (if is_manifold { junction_at.has(place) } else { starts.has(place) })
      passes.increment(place)
    }

    if is_manifold {
      for place in course { junction_at[place] = leg.to }
    }
  }

  for path in paths {
    corners = path.corners()
    expect corners[1..corners.size - 1].all(bend => passes[bend] == 1)
  }
}

// Whether all that leaves a junction is one pipe.
fn is_joint(legs: [ExpectedLeg], junction: Int) -> Bool {
  junction > 0 and legs.filter(leg => leg.from == junction) is [onward] and onward.to != junction
}

// Where two supply pipes cross, one stops short of the other on both sides, along with its hot
// water and its parcels. No pipe is broken anywhere else. Returns how many crossings there are.
pub fn check_crossings(block: Building) -> Int {
  clips = Map.of(
    viewer.open(drawn(block)).find(element => element.tag.name == "clippath"),
    clip => ("url(#{clip.still("id")})", clip),
  )
  var supplies = List<(Frozen<Element>, Text)>()
  for part in sides(block)[1].pipework().children {
    if part.tag.name == "path" and not is_return(part) { supplies.push((part, "")) }
    for path in part.children { supplies.push((path, part.still("clip-path"))) }
  }

  var passing = Map<(Int, Int), Int>(), breaks = List<(Int, Int)>()
  for _, layers in supplies.group_by(((path, _)) => path.still("d")) {
    (course, clip) = (layers[0].0.course(), layers[0].1)
    expect layers.all(((_, own_clip)) => own_clip == clip)
    for place in course[1..course.size - 1] { passing.increment(place) }
    if clip == "" { continue }
    for hidden in course.split_where(place => clips[clip].lets_through(place)) {
      if hidden.is_empty() { continue }
      expect hidden.size == 13  // The thickest pipe covers 9 places.
      breaks.push(hidden[6])
    }
  }

  passing.retain((_, count) => count > 1)
  expect breaks.sorted() == passing.keys().sorted()
  breaks.size
}

// Wherever two pipes run alongside each other, whether supply or return, there's a gap between.
pub fn check_pipes_are_apart(side: Side) {
  strokes = strokes_of(side)
  for s, one in strokes {
    for other in strokes[..s] {
      if one.is_upright == other.is_upright and one.low < other.high and other.low < one.high {
        expect (one.across - other.across).abs() >= (one.width + other.width) / 2.0 + 2.0
      }
    }
  }
}

// The only pipes in a room are the two that come up through its floor to each radiator.
pub fn check_rooms_are_clear(side: Side) {
  strokes = strokes_of(side)
  for index, room in side.rooms() {
    (left, top) = room.group.offset()
    (right, floor) =
      (left + number(room.air.still("width")), top + number(room.air.still("height")))
    inside = strokes.filter(stroke => {
      (sideways, lengthways) = if stroke.is_upright {
        ((left, right), (top, floor))
      } else {
        ((top, floor), (left, right))
      }

      sideways.0 - stroke.width / 2.0 < stroke.across < sideways.1 + stroke.width / 2.0
        and stroke.low < lengthways.1
        and stroke.high > lengthways.0
    })

    expect inside.size == 2 * side.block.radiators.count(radiator => radiator.room == index)
    expect inside.all(stroke => stroke.is_upright and stroke.low >= floor - 16.0)
  }
}

// A straight piece of one path, which runs from `low` to `high` along the line at `across`.
data Stroke { is_upright: Bool, across: F64, low: F64, high: F64, width: F64 }

// The pieces of every return pipe, and of the standing water that shows each supply pipe.
fn strokes_of(side: Side) -> List<Stroke> {
  var strokes = List<Stroke>()
  for pipe in side.pipe_paths() {
    if is_front(pipe) or is_parcels(pipe) { continue }
    (right, down) = if is_return(pipe) { pipe.offset() } else { (0.0, 0.0) }
    corners = pipe.corners().map(((x, y)) => (F64(x) + right, F64(y) + down))
    for c in 1..corners.size {
      ((x, y), (next_x, next_y)) = (corners[c - 1], corners[c])
      (is_upright, width) = (x == next_x, number(pipe.still("stroke-width")))
      (across, a, b) = if is_upright { (x, y, next_y) } else { (y, x, next_x) }
      strokes.push(Stroke { is_upright, across, low: min(a, b), high: max(a, b), width })
    }
  }

  strokes
}

// The supply pipes join the boiler to every valve, and to none once they're cut at the pump.
pub fn check_pump_feeds_all(side: Side) {
  boiler = side.boiler()
  (x, y) = boiler.place()
  pump_x = x + viewer.whole(boiler.child_with_tag("circle").still("cx"))
  valves = side.radiators().map(radiator => radiator.place())
  var pipes = supply_places(side)
  expect reached((x, y), pipes).has_all(Set.of(valves))
  pipes.retain(place => place != (pump_x, y))
  expect not reached((x, y), pipes).has_any(Set.of(valves))
}

pub fn check_pipes_are_indoors(side: Side) {
  (cellar, walls) = side.cellar_and_walls()
  for place in supply_places(side) { expect cellar.covers(place) or walls.covers(place) }
}

fn supply_places(side: Side) -> Set<(Int, Int)> {
  Set.of(side.pipe_paths().filter(path => not is_return(path)).flat_map(path => path.course()))
}

// The places that water can get to from `source`, if it keeps to `pipes`.
fn reached(source: (Int, Int), pipes: Set<(Int, Int)>) -> Set<(Int, Int)> {
  var wet = Set<(Int, Int)>(), waiting: List<(Int, Int)> = [source]
  while waiting.pop() is some((x, y)) {
    if wet.has((x, y)) or not pipes.has((x, y)) { continue }
    wet.add((x, y))
    waiting.extend([(x - 1, y), (x + 1, y), (x, y - 1), (x, y + 1)])
  }

  wet
}
