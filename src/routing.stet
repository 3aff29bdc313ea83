// Finds each pipe a way of its own through the walls and slabs.
//
// The pipes are first sketched on a plan whose walls and slabs have one lane each. Every straight
// stretch then gets a lane, and the plan is pulled apart to make room for them. A junction whose
// pipes need several lanes of its wall becomes a manifold, which lies across those lanes.
import ./building { Building }
import ./crossings
import ./geometry { Leg, Point, distance }
import ./lanes { Channel, Stretch }
import ./sketch { Feed, Site, Sketch }

// A lane has room for the thickest supply pipe, its return pipe, and a gap after each.
const lane_width = 18

pub type Pipework {
  pub readonly legs: List<Leg>,
  pub readonly inlets: List<Point?>,  // These are where the water enters each junction.
  pub readonly widening: Widening,
}

// How much wider than one lane each wall and slab has to be.
pub type Widening { extra: Map<Channel, Int> }

pub fn Pipework.new(block: Building, site: Site) -> Pipework {
  sketch = Sketch.new(block, site)
  (widening, lines) = spread(sketch.stretches)
  boiler = Point { ..site.boiler(), y: lines[sketch.junctions[0].level] }

  branches = branch_legs(block, site, sketch, lines, widening)
  feeds = sketch.feeds.map(feed => feed_leg(sketch, lines, feed))
  arms = arm_legs(sketch, lines, find_inlets(site, boiler, feeds))
  pipes = divide_feeds(sketch.feeds, feeds, others: arms + branches + feeds)
  Pipework { legs: arms + branches + pipes, inlets: find_inlets(site, boiler, pipes), widening }
}

fn branch_legs(
  block: Building,
  site: Site,
  sketch: Sketch,
  lines: [Int],
  widening: Widening,
) -> List<Leg> {
  List.filled_by(sketch.branches.size, r => {
    (at, course, valve) = (block.radiators[r].junction, sketch.branches[r], site.valves[r])
    Leg {
      role: :branch(at, r),
      start: sketch.junctions[at].port(lines, course.first, valve),
      level: lines[course.level],
      end: widening.move(valve),
    }
  })
}

// A whole feed as one leg, before it's divided at its joints.
fn feed_leg(sketch: Sketch, lines: [Int], feed: Feed) -> Leg {
  (near, far) = (sketch.junctions[feed.from], sketch.junctions[feed.to])
  Leg {
    role: :pipe(feed.from, feed.to),
    start: near.port(lines, feed.course.first, far.place),
    level: lines[feed.course.level],
    end: far.port(lines, feed.course.last, near.place),
  }
}

// A manifold reaches from its inlet to the outermost lane on each side.
fn arm_legs(sketch: Sketch, lines: [Int], inlets: [Point?]) -> List<Leg> {
  var arms = List<Leg>()
  for at, junction in sketch.junctions {
    start = inlets[at] else panic("water enters every junction")
    arm = Leg { role: :arm(at), start, level: start.y, end: start }
    (left, right) = junction.ends(lines)
    if left.x < start.x { arms.push(Leg { ..arm, end: left }) }
    if right.x > start.x { arms.push(Leg { ..arm, end: right }) }
  }

  arms
}

// The water enters each junction at the end of the pipe that leads there.
fn find_inlets(site: Site, boiler: Point, pipes: [Leg]) -> List<Point?> {
  var inlets = List<Point?>.filled(site.junctions.size, none)
  inlets[0] = boiler
  for pipe in pipes { inlets[pipe.junctions().1] = pipe.end }
  inlets
}

// Returns a leg for each pipe, in the building's order. `legs` has each feed's undivided leg.
fn divide_feeds(feeds: [Feed], legs: [Leg], others: [Leg]) -> List<Leg> {
  var pipes = List<Leg>()
  for f, feed in feeds { pipes.append(divide(feed, legs[f], others)) }
  pipes.sorted_by(pipe => pipe.junctions().1)
}

// Spaces the joints out along the end of a feed's leg, beyond its last bend and clear of any
// crossing.
fn divide(feed: Feed, leg: Leg, others: [Leg]) -> List<Leg> {
  joints = feed.joints
  if joints.is_empty() { return [leg] }
  bend = Point { x: if leg.level == leg.end.y { leg.start.x } else { leg.end.x }, y: leg.level }
  var clear = distance(bend, leg.end)
  for point in crossings.along(leg, others) { clear = min(clear, distance(point, leg.end)) }
  span = min(clear * joints.size / (joints.size + 1), clear - crossings.break_size / 2 - 1)

  var pieces = List<Leg>(), rest = leg
  for done, joint in joints {
    back = span * (joints.size - done) / joints.size
    cut = Point {
      x: leg.end.x + back * (bend.x - leg.end.x).sign(),
      y: leg.end.y + back * (bend.y - leg.end.y).sign(),
    }

    pieces.push(Leg { ..rest, role: :pipe(rest.junctions().0, joint), end: cut })
    rest = Leg { role: :pipe(joint, feed.to), start: cut, level: cut.y, end: leg.end }
  }

  pieces + [rest]
}

// Also returns the line that each stretch ends up on, which is an x in a wall and a y in a slab.
fn spread(stretches: [Stretch]) -> (Widening, List<Int>) {
  offsets = lanes.assign(stretches).map(lane => lane * lane_width)
  var widening = Widening { extra: Map() }
  for s, stretch in stretches {
    edit extra = widening.extra.get_or_insert(stretch.channel, 0)
    extra = max(extra, offsets[s])
  }

  lines = List.filled_by(stretches.size, s => match stretches[s].channel {
    :wall(x) => widening.move(Point { x, y: 0 }).x - offsets[s]
    :slab(y) => widening.move(Point { x: 0, y }).y + offsets[s]
  })

  (widening, lines)
}

// Where a point goes once the walls have their other lanes on the left, and the slabs theirs below.
pub fn Widening.move(self, point: Point) -> Point {
  var moved = point
  for channel, extra in @extra {
    match channel {
      :wall(x) => if x <= point.x { moved.x += extra }
      :slab(y) => if y < point.y { moved.y += extra }
    }
  }

  moved
}
