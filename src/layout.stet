// Places the rooms and pipes of a building in a cutaway drawing, which is not to scale.
//
// Each floor is a row, with its rooms in the order that they were listed. Pipes run up the walls
// between rooms and along the slabs between floors, which are widened where pipes share them. The
// origin is the top left of the walls.
import ./building { Building }
import ./crossings
import ./geometry { Leg, Point }
import ./routing { Pipework }
import ./sketch { Site }

pub const room_height = 80

// These have room for one supply pipe and its return.
const wall = 20
const slab = 16
const cellar = 70

// Where the supply pipe runs in the first wall, and how far a valve is above the one in its slab.
const first_wall_x = wall / 2 - 3
const valve_height = 21

// The space for one radiator and its valve.
const radiator_slot = 76

// A radiator stretches from its valve to the right if `direction` is 1, and to the left if it's -1.
pub data Mount { valve: Point, direction: Int }

pub data Layout {
  width: Int,
  height: Int,  // This leaves out the roof and the cellar.
  cellar_height: Int,
  room_width: Int,
  floors: List<Int>,  // These run from the top row down.
  floor_tops: List<Int>,
  rooms: List<Point>,  // Each is a top left corner.
  radiators: List<Mount>,
  junctions: List<Point?>,  // A junction that leads to no radiator has no place.
  legs: List<Leg>,
  crossings: List<List<Point>>,  // These are where each leg passes behind another.
}

// A room's cell, or for a junction, the corner at the bottom left of that cell.
data Cell { column: Int, row: Int }

fn row_top(row: Int) -> Int { slab + row * (room_height + slab) }

pub fn Layout.new(block: Building) -> Layout {
  floors = Set.of(block.rooms.map(room => room.floor)).keys().sorted().reversed()
  var filled = List.filled(floors.size, 0), cells = List<Cell>()
  for room in block.rooms {
    row = floors.find(room.floor) else panic("every room's floor has a row")
    cells.push(Cell { column: filled[row], row })
    filled[row] += 1
  }

  var slots = 2
  for _, fitted in block.radiators.group_by(radiator => radiator.room) {
    slots = max(slots, fitted.size)
  }

  room_width = slots * radiator_slot + 4
  pitch = room_width + wall
  height = row_top(floors.size)
  rooms = cells.map(cell => Point { x: wall + cell.column * pitch, y: row_top(cell.row) })

  cellar_y = height + cellar / 2
  var junctions = place_junctions(block, cells, floors.size)
    .map(corner => corner.map(cell => Point {
      x: cell.column * pitch + first_wall_x,
      y: if cell.row == floors.size { cellar_y } else { slab_y(row_top(cell.row)) },
    }))

  junctions[0] = Point { x: -48, y: cellar_y }

  columns = filled.max() else panic("a building has a room")
  radiators = mount_radiators(block, rooms, room_width, junctions)
  valves = radiators.map(mount => mount.valve)
  pipework = Pipework.new(block, Site { junctions, valves, first_wall_x, valve_height })
  widening = pipework.widening
  corner = widening.move(Point { x: wall + columns * pitch, y: height })
  Layout {
    width: corner.x,
    height: corner.y,
    cellar_height: widening.move(Point { x: 0, y: height + cellar }).y - corner.y,
    room_width,
    floors,
    floor_tops: List.filled_by(
      floors.size,
      row => widening.move(Point { x: 0, y: row_top(row) }).y,
    ),
    rooms: rooms.map(room => widening.move(room)),
    radiators: radiators.map(mount => Mount { ..mount, valve: widening.move(mount.valve) }),
    junctions: pipework.inlets,
    legs: pipework.legs,
    crossings: crossings.find(pipework.legs),
  }
}

// The level of the supply pipes under a room.
fn slab_y(room_top: Int) -> Int { room_top + room_height + 5 }

fn place_junctions(block: Building, rooms: [Cell], cellar_row: Int) -> List<Cell?> {
  // A junction with radiators goes amid their rooms, under the lowest.
  fitted = block.radiators.group_by(radiator => radiator.junction)
  var corners = List<Cell?>.filled(block.pipes.size + 1, none)
  for junction, radiators in fitted {
    served = radiators.map(radiator => rooms[radiator.room])
    columns = served.map(cell => cell.column).sorted()
    row = served.map(cell => cell.row).max() else panic("a group isn't empty")
    corners[junction] = Cell { column: columns[columns.size / 2], row }
  }

  // Any other goes at the bottom left of those it feeds, or in the cellar if they reach the bottom.
  for p, pipe in reverse block.pipes {
    if fitted.has(pipe.from) { continue }
    fed = corners[p + 1] else continue
    so_far = corners[pipe.from] else fed
    row = max(so_far.row, fed.row)
    corners[pipe.from] = Cell {
      column: min(so_far.column, fed.column),
      row: if row == cellar_row - 1 { cellar_row } else { row },
    }
  }

  corners
}

// Hangs each radiator on the side of its room that its water comes from.
fn mount_radiators(
  block: Building,
  rooms: [Point],
  room_width: Int,
  junctions: [Point?],
) -> List<Mount> {
  var mounts = List<Mount>(), taken = Map<(Int, Bool), Int>()
  for radiator in block.radiators {
    room = rooms[radiator.room]
    junction = junctions[radiator.junction] else panic("a junction with a radiator has a place")
    is_from_left = junction.x < room.x
    edit count = taken.get_or_insert((radiator.room, is_from_left), 0)
    inset = 14 + count * radiator_slot
    count += 1
    mounts.push(Mount {
      valve: Point {
        x: room.x + if is_from_left { inset } else { room_width - inset },
        y: slab_y(room.y) - valve_height,
      },
      direction: if is_from_left { 1 } else { -1 },
    })
  }

  mounts
}
