// Checks the chart of the rooms' temperatures.
import ../outcome
import ./parts { DrawnChart, Side }
import ./viewer { number }

// Reads each line off the chart, by the degrees that are written beside it.
pub fn check_chart(side: Side) {
  DrawnChart { group, plot, comfort_line } = side.chart()
  expect group.has_backdrop(plot)
  scale = group.of_class("soft end")
  [high, low] = scale.map(label => number(label.words.trim_suffix("°"))) else {
    panic("a chart's scale has two ends")
  }

  (width, height) = (plot.still("width"), plot.still("height"))
  for tick in group.of_class("soft middle") {
    share = number(tick.words.trim_suffix(" min")) / F64(side.block.conditions.minutes)
    expect number(tick.still("x")).is_near(number(width) * share, 1.0)
  }

  caption = comfort_line.child_with_tag("text").words
  degrees = number(caption.trim_prefix("Comfortable, ").trim_suffix("°"))
  expect degrees == side.block.conditions.comfortable_c
  expect comfort_line.offset().1.is_near(number(height) * (high - degrees) / (high - low), 0.0501)

  lines = group.find(line => line.tag.name == "polyline")
  expect lines.size == side.block.rooms.size
  for index, room in side.block.rooms {
    line = lines.first_where(each => each.child_with_tag("title").words == room.name)
      else panic("no line")
    expect (line.still("class") == "slowest-line")
      == (index == outcome.slowest(side.trial.outcomes))

    points = line.still("points").split(' ').list()
    expect points.size == side.trial.morning.minutes.size
    for minute, snapshot in side.trial.morning.minutes {
      (x, y) = points[minute].cut(',')
      below_top = (high - snapshot.rooms_c[index]) / (high - low)
      expect number(x).is_near(number(width) * F64(minute) / F64(points.size - 1), 0.0501)
      expect 0.0 <= below_top <= 1.0
        and number(y else "").is_near(number(height) * below_top, 0.0501)
    }
  }
}
