// Checks each room's air, thermometer and resident, and each floor's share of the water.
import ../outcome
import ../palette
import ./parts { Side, ends_of, point_of }
import ./shades { check_color }
import ./viewer { Element, number }

const badge_green = "#1d7a4f"

pub fn check_rooms(side: Side) {
  (day, minutes) = (side.block.conditions, side.trial.morning.minutes)
  rooms = side.rooms()
  expect rooms.map(room => room.hover.words) == side.block.rooms.map(room => room.name)

  worst = outcome.slowest(side.trial.outcomes)
  expect side.slowest_line().words
    == "Slowest room: {side.block.rooms[worst].name}, {side.trial.outcomes[worst].label()}"
  for index, room in rooms {
    readings = minutes.map(snapshot => snapshot.rooms_c[index])
    expect room.group.has_backdrop(room.air)
    check_color(side, room.air, "fill", minute => palette.air(side.block, readings[minute]))
    expect room.group.find(shape => shape.still("stroke") == "#c2102f").size == Int(index == worst)

    for minute, degrees in readings {
      is_warm = readings[minute..].all(later => later >= day.comfortable_c)
      has_badge = is_warm or minute == day.minutes
      for point in ends_of(side.block, minute) {
        expect is_smiling(room.group, point) == is_warm
        expect room.group.visible(point).any(shape => shape.still("fill") == badge_green) == is_warm

        [reading] = room.thermometer.visible_words(point) else { panic("a room has one reading") }
        badge: List<Text> = if has_badge { [side.trial.outcomes[index].label()] } else { [] }
        expect room.group.visible_words(point) == [room.label.words, reading] + badge

        thermometer = number(reading.trim_suffix("°"))
        expect thermometer - 0.5 <= degrees < thermometer + 1.0
        expect degrees >= day.comfortable_c or thermometer < day.comfortable_c
      }
    }

    at_the_end = point_of(side.block, day.minutes * 60)
    expect room.group.visible_words(none) == room.group.visible_words(at_the_end)
    expect is_smiling(room.group, none) == (readings[day.minutes] >= day.comfortable_c)
  }
}

fn is_smiling(room: Element, point: F64?) -> Bool {
  room.visible(point).last_where(shape => shape.tag.name == "circle")?.still("fill") == "#ffd23f"
}

pub fn check_floors(side: Side) {
  flows = side.trial.morning.flows.radiators
  for label in side.floor_labels() {
    [floor, share] = label.visible_words(none) else { panic("a floor's label has two lines") }
    taken = List.filled_by(flows.size, r => {
      room = side.block.rooms[side.block.radiators[r].room]
      if floor == "Floor {room.floor}" { flows[r] } else { 0 }
    })

    percent = 100.0 * F64(taken.sum()) / F64(max(flows.sum(), 1))
    expect number(share.trim_suffix("% of water")).is_near(percent, 0.5)
  }
}
