// Checks that a color in the picture follows the morning.
import colors { Color }
import ./parts { Side, point_of }
import ./viewer { Element }

pub const night_blue = "#3884eb"

// Checks that a color follows its readings. It may skip a change that's too small to see, and any
// fade that's under way at a reading has to be that small too.
pub fn check_color(
  side: Side,
  element: Element,
  attribute: Str,
  at_minute: fn(Int) -> Color,
  first: Int = 0,
) {
  last = side.block.conditions.minutes
  for minute in first..=last {
    (from, to) = element.between(attribute, point_of(side.block, minute * 60))
    expect look_alike(color_of(from), at_minute(minute))
    expect look_alike(color_of(from), color_of(to))
  }

  expect colors.parse(element.still(attribute)) == at_minute(last)
}

fn color_of(key: viewer.Key) -> Color {
  colors.parse(key.value) else panic("{key.value} isn't a color")
}

fn look_alike(a: Color, b: Color) -> Bool {
  (Int(a.red()) - b.red()).abs() < 6
    and (Int(a.green()) - b.green()).abs() < 6
    and (Int(a.blue()) - b.blue()).abs() < 6
}
