// Finds each pipe a way of its own through the walls and slabs.
//
// The pipes are first sketched on a plan whose walls and slabs have one lane each. Every straight
// stretch then gets a lane, and the plan is pulled apart to make room for them. A junction whose
// pipes need several lanes of its wall becomes a manifold, which lies across those lanes.
import ./building { Building }
import ./crossings
import ./geometry { Leg, Point, distance }
import ./lanes { Channel, Stretch }

// A lane has room for the thickest supply pipe, its return pipe, and a gap after each.
const lane_width = 18

// What the pipes have to join, on the plan as it is before it's widened.
pub data Site {
  junctions: List<Point?>,  // A junction that leads to no radiator has no place.
  valves: List<Point>,
  first_wall_x: Int,
  valve_height: Int,  // This is how far a valve is above the pipes in its slab.
}

fn Site.boiler(self) -> Point { @junctions[0] else panic("the boiler has a place") }

pub type Pipework {
  pub readonly legs: List<Leg>,
  pub readonly inlets: List<Point?>,  // These are where the water enters each junction.
  pub readonly widening: Widening,
}

// How much wider than one lane each wall and slab has to be.
pub type Widening { extra: Map<Channel, Int> }

// In a sketch, each level or upright stretch is known by its position in `stretches`.
data Sketch {
  stretches: List<Stretch> = [],
  junctions: Map<Int, Junction> = Map(),
  branches: List<Course> = [],  // There's one for each radiator.
  feeds: List<Feed> = [],
}

type Heading = up | down | left | right

// A junction begins as a level crossed by one upright, with room for a leg at each heading.
data Junction { place: Point, level: Int, uprights: List<Int>, taken: List<Heading> }

// The stretches that a leg follows. Without an upright, it meets the near end of that junction.
data Course { first: Int?, level: Int, last: Int? = none }

// The way from one junction to the next. Pipes that are only joined end to end share one feed, and
// `joints` has the junctions between them.
data Feed { from: Int, to: Int, course: Course, joints: List<Int> = [] }

pub fn Pipework.new(block: Building, site: Site) -> Pipework {
  sketch = Sketch.new(block, site)
  (widening, lines) = spread(sketch.stretches)
  boiler = Point { ..site.boiler(), y: lines[sketch.junctions[0].level] }

  branches = branch_legs(block, site, sketch, lines, widening)
  feeds = sketch.feeds.map(feed => feed_leg(sketch, lines, feed))
  arms = arm_legs(sketch, lines, find_inlets(site, boiler, feeds))
  pipes = divide_feeds(sketch.feeds, feeds, others: arms + branches + feeds)
  Pipework { legs: arms + branches + pipes, inlets: find_inlets(site, boiler, pipes), widening }
}

fn branch_legs(
  block: Building,
  site: Site,
  sketch: Sketch,
  lines: [Int],
  widening: Widening,
) -> List<Leg> {
  List.filled_by(sketch.branches.size, r => {
    (at, course, valve) = (block.radiators[r].junction, sketch.branches[r], site.valves[r])
    Leg {
      role: :branch(at, r),
      start: sketch.junctions[at].port(lines, course.first, valve),
      level: lines[course.level],
      end: widening.move(valve),
    }
  })
}

// A whole feed as one leg, before it's divided at its joints.
fn feed_leg(sketch: Sketch, lines: [Int], feed: Feed) -> Leg {
  (near, far) = (sketch.junctions[feed.from], sketch.junctions[feed.to])
  Leg {
    role: :pipe(feed.from, feed.to),
    start: near.port(lines, feed.course.first, far.place),
    level: lines[feed.course.level],
    end: far.port(lines, feed.course.last, near.place),
  }
}

// A manifold reaches from its inlet to the outermost lane on each side.
fn arm_legs(sketch: Sketch, lines: [Int], inlets: [Point?]) -> List<Leg> {
  var arms = List<Leg>()
  for at, junction in sketch.junctions {
    start = inlets[at] else panic("water enters every junction")
    arm = Leg { role: :arm(at), start, level: start.y, end: start }
    (left, right) = junction.ends(lines)
    if left.x < start.x { arms.push(Leg { ..arm, end: left }) }
    if right.x > start.x { arms.push(Leg { ..arm, end: right }) }
  }

  arms
}

// The water enters each junction at the end of the pipe that leads there.
fn find_inlets(site: Site, boiler: Point, pipes: [Leg]) -> List<Point?> {
  var inlets = List<Point?>.filled(site.junctions.size, none)
  inlets[0] = boiler
  for pipe in pipes { inlets[pipe.junctions().1] = pipe.end }
  inlets
}

// Returns a leg for each pipe, in the building's order. `legs` has each feed's undivided leg.
fn divide_feeds(feeds: [Feed], legs: [Leg], others: [Leg]) -> List<Leg> {
  var pipes = List<Leg>()
  for f, feed in feeds { pipes.append(divide(feed, legs[f], others)) }
  pipes.sorted_by(pipe => pipe.junctions().1)
}

// Spaces the joints out along the end of a feed's leg, beyond its last bend and clear of any
// crossing.
fn divide(feed: Feed, leg: Leg, others: [Leg]) -> List<Leg> {
  joints = feed.joints
  if joints.is_empty() { return [leg] }
  bend = Point { x: if leg.level == leg.end.y { leg.start.x } else { leg.end.x }, y: leg.level }
  var clear = distance(bend, leg.end)
  for point in crossings.along(leg, others) { clear = min(clear, distance(point, leg.end)) }
  span = min(clear * joints.size / (joints.size + 1), clear - crossings.break_size / 2 - 1)

  var pieces = List<Leg>(), rest = leg
  for done, joint in joints {
    back = span * (joints.size - done) / joints.size
    cut = Point {
      x: leg.end.x + back * (bend.x - leg.end.x).sign(),
      y: leg.end.y + back * (bend.y - leg.end.y).sign(),
    }

    pieces.push(Leg { ..rest, role: :pipe(rest.junctions().0, joint), end: cut })
    rest = Leg { role: :pipe(joint, feed.to), start: cut, level: cut.y, end: leg.end }
  }

  pieces + [rest]
}

fn Sketch.new(block: Building, site: Site) -> Sketch {
  (places, boiler) = (site.junctions, site.boiler())
  var pipes_from = List.filled(places.size, 0), branches_from = List.filled(places.size, 0)
  for p, pipe in block.pipes { pipes_from[pipe.from] += Int(places[p + 1] is not none) }
  for radiator in block.radiators { branches_from[radiator.junction] += 1 }

  // A lone pipe runs along the cellar, through the pump. Anything else would turn off before it, so
  // it starts from a manifold under the first wall.
  needs_manifold = pipes_from[0] > 1 or branches_from[0] > 0
  outlet = if needs_manifold { Point { ..boiler, x: site.first_wall_x } } else { boiler }
  var sketch = Sketch {}
  sketch.add_junction(0, outlet, [:left])

  for p, pipe in block.pipes {
    end = places[p + 1] else continue
    if places[pipe.from] == end and pipes_from[pipe.from] == 1 and branches_from[pipe.from] == 0 {
      sketch.lengthen_feed(pipe.from, p + 1)
    } else {
      sketch.add_pipe(pipe.from, p + 1, end)
    }
  }

  for r, valve in site.valves {
    foot = Point { ..valve, y: valve.y + site.valve_height }
    branch = sketch.leave(block.radiators[r].junction, foot)
    sketch.branches.push(branch)
  }

  sketch
}

// A junction lies on the last stretch of its feed, so that another pipe can go straight on.
fn Sketch.add_pipe(edit self, from: Int, to: Int, end: Point) {
  start = @junctions[from].place
  if start.x == end.x {
    upright = @leave_by_wall(from, end.y)
    course = Course { first: upright, level: @junctions[from].level, last: upright }
    @feeds.push(Feed { from, to, course })
    @add_junction(to, end, headings(end, start), upright: upright)
  } else if start.y == end.y {
    course = @leave(from, end)
    @feeds.push(Feed { from, to, course })
    @add_junction(to, end, headings(end, start), level: course.level)
  } else {
    course = @leave(from, Point { x: end.x, y: start.y })
    upright = @add_stretch(:wall(end.x), start.y, end.y)
    @feeds.push(Feed { from, to, course: Course { ..course, last: upright } })
    @add_junction(to, end, headings(end, start), upright: upright)
  }
}

// The pipe from a joint takes the last part of the feed that led there.
fn Sketch.lengthen_feed(edit self, joint: Int, to: Int) {
  junction = @junctions.swap_remove(joint) else panic("a pipe comes after its feed")
  @junctions[to] = junction
  edit feed = @feeds.first_where(each => each.to == joint) else panic("a joint has a feed")
  feed.joints.push(joint)
  feed.to = to
}

fn Sketch.add_junction(
  edit self,
  at: Int,
  place: Point,
  take taken: List<Heading>,
  level: Int? = none,
  upright: Int? = none,
) {
  across = level else @add_stretch(:slab(place.y), place.x, place.x)
  through = upright else @add_stretch(:wall(place.x), place.y, place.y)
  @junctions[at] = Junction { place, level: across, uprights: [through], taken }
}

fn Sketch.add_stretch(edit self, channel: Channel, from: Int, to: Int) -> Int {
  @stretches.push(Stretch.between(channel, from, to))
  @stretches.size - 1
}

// Goes from a junction to the goal's slab, and along that to the goal.
fn Sketch.leave(edit self, at: Int, goal: Point) -> Course {
  Junction { place, level, .. } = @junctions[at]
  if goal.y == place.y and @junctions[at].reserve(goal) {
    @stretches[level].extend_to(goal.x)
    return Course { first: none, level }
  }

  first = @leave_by_wall(at, goal.y)
  @stretches[first].turns_left = goal.x < place.x
  Course { first, level: @add_stretch(:slab(goal.y), place.x, goal.x) }
}

// Returns an upright from a junction to the slab at y, which may be another lane of its own slab.
fn Sketch.leave_by_wall(edit self, at: Int, y: Int) -> Int {
  place = @junctions[at].place
  if @junctions[at].reserve(Point { ..place, y }) {
    own = @junctions[at].uprights[0]
    @stretches[own].extend_to(y)
    return own
  }

  upright = @add_stretch(:wall(place.x), place.y, y)
  @junctions[at].uprights.push(upright)
  upright
}

// Takes the heading that leads to the goal, or returns false if another leg has it.
fn Junction.reserve(edit self, goal: Point) -> Bool {
  wanted = headings(@place, goal)
  if wanted.any(heading => @taken.has(heading)) { return false }
  @taken.extend(wanted)
  true
}

// A leg that only changes lanes may turn out to go up or down, so it needs both.
fn headings(from: Point, to: Point) -> List<Heading> {
  if to.y != from.y {
    return [if to.y < from.y { :up } else { :down }]
  }

  if to.x != from.x {
    return [if to.x < from.x { :left } else { :right }]
  }

  [:up, :down]
}

// Also returns the line that each stretch ends up on, which is an x in a wall and a y in a slab.
fn spread(stretches: [Stretch]) -> (Widening, List<Int>) {
  offsets = lanes.assign(stretches).map(lane => lane * lane_width)
  var widening = Widening { extra: Map() }
  for s, stretch in stretches {
    edit extra = widening.extra.get_or_insert(stretch.channel, 0)
    extra = max(extra, offsets[s])
  }

  lines = List.filled_by(stretches.size, s => match stretches[s].channel {
    :wall(x) => widening.move(Point { x, y: 0 }).x - offsets[s]
    :slab(y) => widening.move(Point { x: 0, y }).y + offsets[s]
  })

  (widening, lines)
}

// Where a point goes once the walls have their other lanes on the left, and the slabs theirs below.
pub fn Widening.move(self, point: Point) -> Point {
  var moved = point
  for channel, extra in @extra {
    match channel {
      :wall(x) => if x <= point.x { moved.x += extra }
      :slab(y) => if y < point.y { moved.y += extra }
    }
  }

  moved
}

fn Junction.ends(self, lines: [Int]) -> (Point, Point) {
  (xs, y) = (@uprights.map(upright => lines[upright]).sorted(), lines[@level])
  (Point { x: xs[0], y }, Point { x: xs[xs.size - 1], y })
}

// Where a leg meets the junction, given the leg's upright, if it has one, and its other end.
fn Junction.port(self, lines: [Int], upright: Int?, other_end: Point) -> Point {
  if upright is some(stretch) { return Point { x: lines[stretch], y: lines[@level] } }
  (left, right) = @ends(lines)
  if other_end.x < @place.x { left } else { right }
}
