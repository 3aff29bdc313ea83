// Chooses the walls and slabs that each pipe follows, on a plan where each of them has one lane.
import ./building { Building }
import ./geometry { Point }
import ./lanes { Channel, Stretch }

// What the pipes have to join, on the plan as it is before it's widened.
pub data Site {
  junctions: List<Point?>,  // A junction that leads to no radiator has no place.
  valves: List<Point>,
  first_wall_x: Int,
  valve_height: Int,  // This is how far a valve is above the pipes in its slab.
}

pub fn Site.boiler(self) -> Point { @junctions[0] else panic("the boiler has a place") }

// In a sketch, each level or upright stretch is known by its position in `stretches`.
pub data Sketch {
  stretches: List<Stretch> = [],
  junctions: Map<Int, Junction> = Map(),
  branches: List<Course> = [],  // There's one for each radiator.
  feeds: List<Feed> = [],
}

pub type Heading = up | down | left | right

// A junction begins as a level crossed by one upright, with room for a leg at each heading.
pub data Junction { place: Point, level: Int, uprights: List<Int>, taken: List<Heading> }

// The stretches that a leg follows. Without an upright, it meets the near end of that junction.
pub data Course { first: Int?, level: Int, last: Int? = none }

// The way from one junction to the next. Pipes that are only joined end to end share one feed, and
// `joints` has the junctions between them.
pub data Feed { from: Int, to: Int, course: Course, joints: List<Int> = [] }

pub fn Sketch.new(block: Building, site: Site) -> Sketch {
  (places, boiler) = (site.junctions, site.boiler())
  var pipes_from = List.filled(places.size, 0), branches_from = List.filled(places.size, 0)
  for p, pipe in block.pipes { pipes_from[pipe.from] += Int(places[p + 1] is not none) }
  for radiator in block.radiators { branches_from[radiator.junction] += 1 }

  // A lone pipe runs along the cellar, through the pump. Anything else would turn off before it, so
  // it starts from a manifold under the first wall.
  needs_manifold = pipes_from[0] > 1 or branches_from[0] > 0
  outlet = if needs_manifold { Point { ..boiler, x: site.first_wall_x } } else { boiler }
  var sketch = Sketch {}
  sketch.add_junction(0, outlet, [:left])

  for p, pipe in block.pipes {
    end = places[p + 1] else continue
    if places[pipe.from] == end and pipes_from[pipe.from] == 1 and branches_from[pipe.from] == 0 {
      sketch.lengthen_feed(pipe.from, p + 1)
    } else {
      sketch.add_pipe(pipe.from, p + 1, end)
    }
  }

  for r, valve in site.valves {
    foot = Point { ..valve, y: valve.y + site.valve_height }
    branch = sketch.leave(block.radiators[r].junction, foot)
    sketch.branches.push(branch)
  }

  sketch
}

// A junction lies on the last stretch of its feed, so that another pipe can go straight on.
fn Sketch.add_pipe(edit self, from: Int, to: Int, end: Point) {
  start = @junctions[from].place
  if start.x == end.x {
    upright = @leave_by_wall(from, end.y)
    course = Course { first: upright, level: @junctions[from].level, last: upright }
    @feeds.push(Feed { from, to, course })
    @add_junction(to, end, headings(end, start), upright: upright)
  } else if start.y == end.y {
    course = @leave(from, end)
    @feeds.push(Feed { from, to, course })
    @add_junction(to, end, headings(end, start), level: course.level)
  } else {
    course = @leave(from, Point { x: end.x, y: start.y })
    upright = @add_stretch(:wall(end.x), start.y, end.y)
    @feeds.push(Feed { from, to, course: Course { ..course, last: upright } })
    @add_junction(to, end, headings(end, start), upright: upright)
  }
}

// The pipe from a joint takes the last part of the feed that led there.
fn Sketch.lengthen_feed(edit self, joint: Int, to: Int) {
  junction = @junctions.swap_remove(joint) else panic("a pipe comes after its feed")
  @junctions[to] = junction
  edit feed = @feeds.first_where(each => each.to == joint) else panic("a joint has a feed")
  feed.joints.push(joint)
  feed.to = to
}

fn Sketch.add_junction(
  edit self,
  at: Int,
  place: Point,
  take taken: List<Heading>,
  level: Int? = none,
  upright: Int? = none,
) {
  across = level else @add_stretch(:slab(place.y), place.x, place.x)
  through = upright else @add_stretch(:wall(place.x), place.y, place.y)
  @junctions[at] = Junction { place, level: across, uprights: [through], taken }
}

fn Sketch.add_stretch(edit self, channel: Channel, from: Int, to: Int) -> Int {
  @stretches.push(Stretch.between(channel, from, to))
  @stretches.size - 1
}

// Goes from a junction to the goal's slab, and along that to the goal.
fn Sketch.leave(edit self, at: Int, goal: Point) -> Course {
  Junction { place, level, .. } = @junctions[at]
  if goal.y == place.y and @junctions[at].reserve(goal) {
    @stretches[level].extend_to(goal.x)
    return Course { first: none, level }
  }

  first = @leave_by_wall(at, goal.y)
  @stretches[first].turns_left = goal.x < place.x
  Course { first, level: @add_stretch(:slab(goal.y), place.x, goal.x) }
}

// Returns an upright from a junction to the slab at y, which may be another lane of its own slab.
fn Sketch.leave_by_wall(edit self, at: Int, y: Int) -> Int {
  place = @junctions[at].place
  if @junctions[at].reserve(Point { ..place, y }) {
    own = @junctions[at].uprights[0]
    @stretches[own].extend_to(y)
    return own
  }

  upright = @add_stretch(:wall(place.x), place.y, y)
  @junctions[at].uprights.push(upright)
  upright
}

// Takes the heading that leads to the goal, or returns false if another leg has it.
fn Junction.reserve(edit self, goal: Point) -> Bool {
  wanted = headings(@place, goal)
  if wanted.any(heading => @taken.has(heading)) { return false }
  @taken.extend(wanted)
  true
}

// A leg that only changes lanes may turn out to go up or down, so it needs both.
fn headings(from: Point, to: Point) -> List<Heading> {
  if to.y != from.y {
    return [if to.y < from.y { :up } else { :down }]
  }

  if to.x != from.x {
    return [if to.x < from.x { :left } else { :right }]
  }

  [:up, :down]
}

// The two ends of the junction's manifold, given the line that each stretch ends up on.
pub fn Junction.ends(self, lines: [Int]) -> (Point, Point) {
  (xs, y) = (@uprights.map(upright => lines[upright]).sorted(), lines[@level])
  (Point { x: xs[0], y }, Point { x: xs[xs.size - 1], y })
}

// Where a leg meets the junction, given the leg's upright, if it has one, and its other end.
pub fn Junction.port(self, lines: [Int], upright: Int?, other_end: Point) -> Point {
  if upright is some(stretch) { return Point { x: lines[stretch], y: lines[@level] } }
  (left, right) = @ends(lines)
  if other_end.x < @place.x { left } else { right }
}
