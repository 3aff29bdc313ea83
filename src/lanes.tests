test "the shortest pipe in a wall is next to the rooms, and a lane is used again once it's free" {
  wall = [(0, 9), (0, 3), (3, 7), (8, 9)].map(((a, b)) => Stretch.between(:wall(0), a, b))
  expect assign(wall) == [2, 0, 1, 0]
}

test "pipes in different walls and slabs all keep to the first lane" {
  channels: List<Channel> = [:wall(0), :wall(1), :slab(0)]
  expect assign(channels.map(channel => Stretch.between(channel, 0, 9))) == [0, 0, 0]
}

test "pipes that turn left keep to the left of a wall, with the shortest outermost" {
  wall = [(3, true), (6, true), (9, false)]
  expect assign(wall.map(((high, turns_left)) => Stretch {
    channel: :wall(0),
    low: 0,
    high,
    turns_left,
  })) == [2, 1, 0]
}
