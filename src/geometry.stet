// The shapes that the pipework is made of.

pub data Point { x: Int, y: Int }

pub fn distance(a: Point, b: Point) -> Int { (a.x - b.x).abs() + (a.y - b.y).abs() }

pub type Role =
  | pipe(from: Int, to: Int)              // It joins two of the building's junctions.
  | branch(junction: Int, radiator: Int)  // It leads from a junction to a radiator's valve.
  | arm(junction: Int)                    // It's one side of a junction's manifold.

// A piece of supply pipe. It goes up or down from `start` to `level`, along that, and then up or
// down to `end`.
pub data Leg { role: Role, start: Point, level: Int, end: Point }

// The junctions at a leg's start and its end. A branch or an arm stays within one junction.
pub fn Leg.junctions(self) -> (Int, Int) {
  match @role {
    :pipe(from, to) => (from, to)
    :branch(junction, _) | :arm(junction) => (junction, junction)
  }
}
