import ./balance { Trial }
import ./outcome
import ./samples { Branches, grown, mews, tower, tower_with }
import ./viewer { Element, number }

fn drawn(block: Building) -> Text { draw(block, balance.advise(block)) }

// The words on each room's badge, in the order that they're drawn.
fn badges(svg: Str) -> List<Text> {
  svg.split_text(`class="badge middle" x="13" y="4">`).list()[1..].map(rest => "{rest.cut('<').0}")
}

test "both mornings show the minute for each room" {
  svg = drawn(tower())
  expect badges(svg) == ["51 min", "57 min", "only 17.4 °C", "76 min", "80 min", "92 min"]
  expect svg.count("<polyline") == 6
  expect svg.contains("After tightening 2 valves")
}

test "with nothing to recommend, both mornings are today's" {
  svg = drawn(tower_with(`"pump"`, `"valve_kv": [1.5], "pump"`))
  expect svg.contains("No change is recommended") and badges(svg)[..3] == badges(svg)[3..]
}

test "a name can't add markup" {
  svg = drawn(tower_with(each("Top", "Tower", "Low"), "<script>&"))
  expect svg.contains("&lt;script&gt;&amp;") and not svg.contains("<script")
}

test "a building of any shape can be drawn" (branches: Branches) {
  block = grown(branches)
  svg = drawn(block)
  expect badges(svg).size == 2 * block.rooms.size and not svg.lower_ascii().contains("nan")
}

test "each floor shows its share of the water" {
  // From the top down, the floors take 25.2, 106.4 and 135.2 litres, and then 62.9, 60.3 and 62.9.
  labels = drawn(tower()).split_text("% of water").map(piece => "{piece.cut_last('>').1 else ""}")
  expect labels[..6] == ["9", "40", "51", "34", "32", "34"]
}

test "any numbers that the file allows can be balanced, drawn and reported" (
  numbers: samples.Numbers,
) {
  block = samples.extreme(numbers)
  advice = balance.advise(block)
  written =
    (draw(block, advice) + report.write(block, advice)).lower_ascii().replace("infinite", "")
  expect not written.contains("nan") and not written.contains("inf")
}

// One side of the finished picture, with the morning that it ought to show.
data Side { block: Building, trial: Trial, panel: Frozen<Element> }

fn sides(block: Building) -> List<Side> {
  advice = balance.advise(block)
  panels = viewer.open(draw(block, advice))
    .find(group => group.children.any(child => child.still("class") == "heading"))
  expect panels.size == 2 and panels[0].offset().0 < panels[1].offset().0
  [
    Side { block, trial: advice.today, panel: panels[0] },
    Side { block, trial: advice.balanced else advice.today, panel: panels[1] },
  ]
}

// The point of the loop at which a second of the morning is shown, rounded as the file rounds it.
fn point_of(block: Building, second: Int) -> F64 {
  number(Timeline { seconds: block.conditions.minutes * 60 }.position(second).to_fixed(4))
}

// The first and the last points of the loop at which a minute is shown.
fn ends_of(block: Building, minute: Int) -> [F64; 2] {
  next = if minute < block.conditions.minutes { point_of(block, minute * 60 + 60) } else { 1.0 }
  [point_of(block, minute * 60), next - 1e-9]
}

test "the clock says each minute for as long as it lasts" {
  block = mews()
  clock = viewer.open(drawn(block)).of_class("title end")[0]
  for minute in 0..=90 {
    for point in ends_of(block, minute) { expect clock.visible_words(point) == ["Minute {minute}"] }
  }

  expect clock.visible_words(none) == ["Minute 90"]
}

// Checks that a color follows its readings. It may skip a change that's too small to see.
fn Side.check_color(self, element: Element, attribute: Str, at_minute: fn(Int) -> Color) {
  last = @block.conditions.minutes
  for minute in 0..=last {
    key = element.between(attribute, point_of(@block, minute * 60)).0
    shown = colors.parse(key.value) else panic("{key.value} isn't a color")
    wanted = at_minute(minute)
    expect (Int(shown.red()) - wanted.red()).abs() < 6
    expect (Int(shown.green()) - wanted.green()).abs() < 6
    expect (Int(shown.blue()) - wanted.blue()).abs() < 6
  }

  expect colors.parse(element.still(attribute)) == at_minute(last)
}

fn is_smiling(room: Element, point: F64?) -> Bool {
  room.visible(point).last_where(shape => shape.tag.name == "circle")?.still("fill") == "#ffd23f"
}

fn Side.check_rooms(self) {
  (day, minutes) = (@block.conditions, @trial.morning.minutes)
  rooms = @panel.of_class("room")
  expect rooms.map(room => room.children[0].words) == @block.rooms.map(room => room.name)

  worst = outcome.slowest(@trial.outcomes)
  expect @panel.children[1].words
    == "Slowest room: {@block.rooms[worst].name}, {@trial.outcomes[worst].label()}"
  for index, room in rooms {
    readings = minutes.map(snapshot => snapshot.rooms_c[index])
    @check_color(room.children[1], "fill", minute => palette.air(@block, readings[minute]))
    expect room.find(shape => shape.still("stroke") == "#c2102f").size == Int(index == worst)

    for minute, degrees in readings {
      is_warm = readings[minute..].all(later => later >= day.comfortable_c)
      has_badge = is_warm or minute == day.minutes
      for point in ends_of(@block, minute) {
        words = room.visible_words(point)
        expect is_smiling(room, point) == is_warm
        expect words[2..] == if has_badge { [@trial.outcomes[index].label()] } else { [] }

        thermometer = number(words[1].trim_suffix("°"))
        expect degrees - 1.0 < thermometer <= degrees + 0.5
        expect degrees >= day.comfortable_c or thermometer < day.comfortable_c
      }
    }

    expect room.visible_words(none) == room.visible_words(point_of(@block, day.minutes * 60))
    expect is_smiling(room, none) == (readings[day.minutes] >= day.comfortable_c)
  }
}

fn check_picture(block: Building) {
  for side in sides(block) { side.check_rooms() }
}

test "the picture of the mews shows what happens on each morning" { check_picture(mews()) }

test "the picture of any building shows what happens on each morning" (branches: Branches) {
  check_picture(grown(branches))
}

test "nobody smiles in a room that starts comfortable and then cools" {
  block = tower_with(`"pump"`, `"morning": {"start_c": 21, "minutes": 40}, "pump"`)
  outcomes = balance.advise(block).today.outcomes
  expect outcomes[0] == :comfortable(0) and outcomes[2] is :cold(_)
  check_picture(block)
}
