import ./samples { Branches, grown, linden_court }

test "risers run straight up from the cellar, between the flats that they feed" {
  block = linden_court()
  plan = Layout.new(block)
  expect plan.floors == [5, 4, 3, 2, 1, 0]
  places = plan.junctions[1..].filter_map(place => place)
  expect places.size == 14 and places.count(place => place.y > plan.height) == 2
  expect Set.of(places.map(place => place.x)).size == 2
  expect plan.radiators[..4].map(mount => mount.direction) == [-1, 1, -1, 1]
}

test "rooms don't overlap, higher floors are higher, and valves are in their rooms" (
  branches: Branches,
) {
  block = grown(branches)
  plan = Layout.new(block)
  for a, here in plan.rooms {
    expect here.x + plan.room_width < plan.width and here.y + room_height < plan.height
    expect plan.floor_tops.find(here.y) == plan.floors.find(block.rooms[a].floor)
    for b, there in plan.rooms[..a] {
      expect (here.x - there.x).abs() > plan.room_width or (here.y - there.y).abs() > room_height
      expect (here.y < there.y) == (block.rooms[a].floor > block.rooms[b].floor)
    }
  }

  for r, mount in plan.radiators {
    room = plan.rooms[block.radiators[r].room]
    expect room.x < mount.valve.x < room.x + plan.room_width
    expect plan.radiators.count(other => other.valve == mount.valve) == 1
  }
}

test "where pipes share nothing, no wall or slab is widened, and there are no manifolds" {
  block = linden_court()
  plan = Layout.new(block)
  expect (plan.width, plan.height, plan.cellar_height) == (724, 592, 70)
  expect plan.legs.size == block.pipes.size + block.radiators.size
  for leg in plan.legs {
    (from, _) = leg.junctions()
    expect plan.junctions[from] == leg.start and leg.level == leg.start.y
  }
}

test "only the wall that three pipes share is widened" {
  (one, three) = (Layout.new(samples.tower()), Layout.new(building.parse(samples.two_risers_json)))
  expect (three.width, three.height, three.cellar_height) == (one.width + 36, one.height, 70)
  expect three.rooms == one.rooms.map(room => Point { ..room, x: room.x + 36 })
}

test "the branch of a radiator at the boiler starts beyond the pump, under the walls" {
  plan = Layout.new(building.parse(each(samples.west_json, samples.east_json)))
  branch = plan.legs.first_where(leg => leg.role is :branch(_, 0)) else panic("no branch")
  expect branch.start.x > 0
}
