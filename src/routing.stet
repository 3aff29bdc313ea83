// Finds each pipe a way of its own through the walls and slabs.
//
// The pipes are first sketched on a plan whose walls and slabs have one lane each. Every straight
// stretch then gets a lane, and the plan is pulled apart to make room for them. A junction whose
// pipes need several lanes of its wall becomes a manifold, which lies across those lanes.
import ./building { Building }
import ./crossings
import ./lanes { Channel, Stretch }
import ./layout { Point, first_wall_x, valve_height }

// A lane has room for the thickest supply pipe, its return pipe, and a gap after each.
const lane_width = 18

// A pipe, a radiator's branch or an arm of a manifold. The last two stay within one junction. A leg
// goes up or down from `start` to `level`, along that, and then up or down to `end`.
pub data Leg { from: Int, to: Int, radiator: Int? = none, start: Point, level: Int, end: Point }

pub type Pipework {
  pub readonly legs: List<Leg>,
  pub readonly inlets: List<Point?>,  // These are where the water enters each junction.
  pub readonly widening: Widening,
}

// How much wider than one lane each wall and slab has to be.
pub type Widening { extra: Map<Channel, Int> }

// In a sketch, each level or upright stretch is known by its position in `stretches`.
data Sketch {
  stretches: List<Stretch> = [],
  junctions: Map<Int, Junction> = Map(),
  branches: List<Course> = [],
  pipes: List<Course> = [],
}

type Heading = up | down | left | right

// A junction begins as a level crossed by one upright, with room for a leg at each heading.
data Junction { place: Point, level: Int, uprights: List<Int>, taken: List<Heading> }

// The stretches that a leg follows. Without an upright, it meets the near end of that junction.
// Pipes that are only joined end to end share one course, and `joints` has the junctions between.
data Course {
  from: Int,
  to: Int,
  first: Int?,
  level: Int,
  last: Int? = none,
  joints: List<Int> = [],
}

// The junctions' `places` and the `valves` are on the plan as it is before it's widened.
pub fn Pipework.new(block: Building, places: [Point?], valves: [Point]) -> Pipework {
  boiler = places[0] else panic("the boiler has a place")
  sketch = Sketch.new(block, boiler, places, valves)
  (widening, lines) = spread(sketch.stretches)

  var branches = List<Leg>(), pipes = List<Leg>(), arms = List<Leg>()
  for r, course in sketch.branches {
    Course { from, to, first, level, .. } = course
    start = sketch.junctions[from].port(lines, first, valves[r])
    end = widening.move(valves[r])
    branches.push(Leg { from, to, radiator: r, start, level: lines[level], end })
  }

  var inlets = List<Point?>.filled(places.size, none)
  inlets[0] = Point { x: boiler.x, y: lines[sketch.junctions[0].level] }
  for course in sketch.pipes {
    Course { from, to, first, level, last, .. } = course
    start = sketch.junctions[from].port(lines, first, sketch.junctions[to].place)
    end = sketch.junctions[to].port(lines, last, sketch.junctions[from].place)
    pipes.push(Leg { from, to, start, level: lines[level], end })
    inlets[to] = end
  }

  for at, junction in sketch.junctions {
    start = inlets[at] else panic("water enters every junction")
    arm = Leg { from: at, to: at, start, level: start.y, end: start }
    (left, right) = junction.ends(lines)
    if left.x < start.x { arms.push(Leg { ..arm, end: left }) }
    if right.x > start.x { arms.push(Leg { ..arm, end: right }) }
  }

  undivided = arms + branches + pipes
  var pieces = List<Leg>()
  for c, course in sketch.pipes { pieces.append(pipes[c].divide(course.joints, undivided)) }
  for piece in pieces { inlets[piece.to] = piece.end }
  Pipework { legs: arms + branches + pieces.sorted_by(piece => piece.to), inlets, widening }
}

// Spaces the joints out along the end of a leg, beyond its last bend and clear of any crossing.
fn Leg.divide(self, joints: [Int], others: [Leg]) -> List<Leg> {
  if joints.is_empty() { return [self] }
  bend = Point { x: if @level == @end.y { @start.x } else { @end.x }, y: @level }
  var clear = distance(bend, @end)
  for point in crossings.along(self, others) { clear = min(clear, distance(point, @end)) }
  span = min(clear * joints.size / (joints.size + 1), clear - crossings.break_size / 2 - 1)

  var pieces = List<Leg>(), rest = self
  for done, joint in joints {
    back = span * (joints.size - done) / joints.size
    cut = Point {
      x: @end.x + back * (bend.x - @end.x).sign(),
      y: @end.y + back * (bend.y - @end.y).sign(),
    }

    pieces.push(Leg { ..rest, to: joint, end: cut })
    rest = Leg { ..rest, from: joint, start: cut, level: cut.y }
  }

  pieces + [rest]
}

fn distance(a: Point, b: Point) -> Int { (a.x - b.x).abs() + (a.y - b.y).abs() }

fn Sketch.new(block: Building, boiler: Point, places: [Point?], valves: [Point]) -> Sketch {
  var pipes_from = List.filled(places.size, 0), branches_from = List.filled(places.size, 0)
  for p, pipe in block.pipes { pipes_from[pipe.from] += Int(places[p + 1] is not none) }
  for radiator in block.radiators { branches_from[radiator.junction] += 1 }

  // A lone pipe runs along the cellar, through the pump. Anything else would turn off before it, so
  // it starts from a manifold under the first wall.
  needs_manifold = pipes_from[0] > 1 or branches_from[0] > 0
  outlet = if needs_manifold { Point { ..boiler, x: first_wall_x } } else { boiler }
  var sketch = Sketch {}
  sketch.add_junction(0, outlet, [:left])

  for p, pipe in block.pipes {
    end = places[p + 1] else continue
    if places[pipe.from] == end and pipes_from[pipe.from] == 1 and branches_from[pipe.from] == 0 {
      sketch.lengthen_feed(pipe.from, p + 1)
    } else {
      sketch.add_pipe(pipe.from, p + 1, end)
    }
  }

  for r, valve in valves {
    branch = sketch.leave(block.radiators[r].junction, Point { ..valve, y: valve.y + valve_height })
    sketch.branches.push(branch)
  }

  sketch
}

// A junction lies on the last stretch of its feed, so that another pipe can go straight on.
fn Sketch.add_pipe(edit self, from: Int, to: Int, end: Point) {
  start = @junctions[from].place
  if start.x == end.x {
    upright = @leave_by_wall(from, end.y)
    @pipes.push(Course { from, to, first: upright, level: @junctions[from].level, last: upright })
    @add_junction(to, end, headings(end, start), upright: upright)
  } else if start.y == end.y {
    course = @leave(from, end)
    @pipes.push(Course { ..course, to })
    @add_junction(to, end, headings(end, start), level: course.level)
  } else {
    course = @leave(from, Point { x: end.x, y: start.y })
    upright = @add_stretch(:wall(end.x), start.y, end.y)
    @pipes.push(Course { ..course, to, last: upright })
    @add_junction(to, end, headings(end, start), upright: upright)
  }
}

// The pipe from a joint takes the last part of the course that led there.
fn Sketch.lengthen_feed(edit self, joint: Int, to: Int) {
  junction = @junctions.swap_remove(joint) else panic("a pipe comes after its feed")
  @junctions[to] = junction
  edit feed = @pipes.first_where(course => course.to == joint) else panic("a joint has a feed")
  feed.joints.push(joint)
  feed.to = to
}

fn Sketch.add_junction(
  edit self,
  at: Int,
  place: Point,
  take taken: List<Heading>,
  level: Int? = none,
  upright: Int? = none,
) {
  across = level else @add_stretch(:slab(place.y), place.x, place.x)
  through = upright else @add_stretch(:wall(place.x), place.y, place.y)
  @junctions[at] = Junction { place, level: across, uprights: [through], taken }
}

fn Sketch.add_stretch(edit self, channel: Channel, from: Int, to: Int) -> Int {
  @stretches.push(Stretch.between(channel, from, to))
  @stretches.size - 1
}

// Goes from a junction to the goal's slab, and along that to the goal.
fn Sketch.leave(edit self, at: Int, goal: Point) -> Course {
  Junction { place, level, .. } = @junctions[at]
  if goal.y == place.y and @junctions[at].reserve(goal) {
    @stretches[level].extend_to(goal.x)
    return Course { from: at, to: at, first: none, level }
  }

  first = @leave_by_wall(at, goal.y)
  @stretches[first].turns_left = goal.x < place.x
  Course { from: at, to: at, first, level: @add_stretch(:slab(goal.y), place.x, goal.x) }
}

// Returns an upright from a junction to the slab at y, which may be another lane of its own slab.
fn Sketch.leave_by_wall(edit self, at: Int, y: Int) -> Int {
  place = @junctions[at].place
  if @junctions[at].reserve(Point { ..place, y }) {
    own = @junctions[at].uprights[0]
    @stretches[own].extend_to(y)
    return own
  }

  upright = @add_stretch(:wall(place.x), place.y, y)
  @junctions[at].uprights.push(upright)
  upright
}

// Takes the heading that leads to the goal, or returns false if another leg has it.
fn Junction.reserve(edit self, goal: Point) -> Bool {
  wanted = headings(@place, goal)
  if wanted.any(heading => @taken.has(heading)) { return false }
  @taken.extend(wanted)
  true
}

// A leg that only changes lanes may turn out to go up or down, so it needs both.
fn headings(from: Point, to: Point) -> List<Heading> {
  if to.y != from.y {
    return [if to.y < from.y { :up } else { :down }]
  }

  if to.x != from.x {
    return [if to.x < from.x { :left } else { :right }]
  }

  [:up, :down]
}

// Also returns the line that each stretch ends up on, which is an x in a wall and a y in a slab.
fn spread(stretches: [Stretch]) -> (Widening, List<Int>) {
  offsets = lanes.assign(stretches).map(lane => lane * lane_width)
  var widening = Widening { extra: Map() }
  for s, stretch in stretches {
    edit extra = widening.extra.get_or_insert(stretch.channel, 0)
    extra = max(extra, offsets[s])
  }

  lines = List.filled_by(stretches.size, s => match stretches[s].channel {
    :wall(x) => widening.move(Point { x, y: 0 }).x - offsets[s]
    :slab(y) => widening.move(Point { x: 0, y }).y + offsets[s]
  })

  (widening, lines)
}

// Where a point goes once the walls have their other lanes on the left, and the slabs theirs below.
pub fn Widening.move(self, point: Point) -> Point {
  var moved = point
  for channel, extra in @extra {
    match channel {
      :wall(x) => if x <= point.x { moved.x += extra }
      :slab(y) => if y < point.y { moved.y += extra }
    }
  }

  moved
}

fn Junction.ends(self, lines: [Int]) -> (Point, Point) {
  (xs, y) = (@uprights.map(upright => lines[upright]).sorted(), lines[@level])
  (Point { x: xs[0], y }, Point { x: xs[xs.size - 1], y })
}

// Where a leg meets the junction, given the leg's upright, if it has one, and its other end.
fn Junction.port(self, lines: [Int], upright: Int?, other_end: Point) -> Point {
  if upright is some(stretch) { return Point { x: lines[stretch], y: lines[@level] } }
  (left, right) = @ends(lines)
  if other_end.x < @place.x { left } else { right }
}
