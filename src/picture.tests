import ./balance
import ./playback/checks { check_picture }
import ./playback/parts { drawn, ends_of, point_of, sides }
import ./playback/viewer { number, the_only }
import ./samples { Branches, grown, mews, tower, tower_with }

test "both mornings show the minute for each room" {
  svg = drawn(tower())
  expect badges(svg) == ["51 min", "57 min", "only 17.4 °C", "76 min", "80 min", "92 min"]
  expect svg.count("<polyline") == 6
  expect svg.contains("After tightening 2 valves")
}

test "with nothing to recommend, both mornings are today's" {
  svg = drawn(tower_with(`"pump"`, `"valve_kv": [1.5], "pump"`))
  expect svg.contains("No change is recommended") and badges(svg)[..3] == badges(svg)[3..]
}

test "a name can't add markup" {
  svg = drawn(tower_with(each("Top", "Tower", "Low"), "<script>&"))
  expect svg.contains("&lt;script&gt;&amp;") and not svg.contains("<script")
}

test "a building of any shape can be drawn" (branches: Branches) {
  block = grown(branches)
  svg = drawn(block)
  expect badges(svg).size == 2 * block.rooms.size and not svg.lower_ascii().contains("nan")
}

test "each floor shows its share of the water" {
  // From the top down, the floors take 25.2, 106.4 and 135.2 litres, and then 62.9, 60.3 and 62.9.
  labels = drawn(tower()).split_text("% of water").map(piece => "{piece.cut_last('>').1 else ""}")
  expect labels[..6] == ["9", "40", "51", "34", "32", "34"]
}

test "any numbers that the file allows can be balanced, drawn and reported" (
  numbers: samples.Numbers,
) {
  block = samples.extreme(numbers)
  job = Job.new(block, balance.advise(block))
  written = (draw(block, job) + report.write(block, job)).lower_ascii().replace("infinite", "")
  expect not written.contains("nan") and not written.contains("inf")
}

test "the clock says each minute for as long as it lasts" {
  block = mews()
  clock = the_only(viewer.open(drawn(block)).of_class("title end"))
  for minute in 0..=90 {
    for point in ends_of(block, minute) { expect clock.visible_words(point) == ["Minute {minute}"] }
  }

  expect clock.visible_words(none) == ["Minute 90"]
}

test "the charts' lines grow in step with the clock" {
  block = mews()
  clip = the_only(viewer.open(drawn(block)).find(element => element.still("id") == "so-far"))
  window = clip.child_with_tag("rect")
  for minute in 0..=90 {
    shown = number(window.between("width", point_of(block, minute * 60)).0.value)
    expect shown.is_near(number(window.still("width")) * F64(minute) / 90.0, 0.0501)
  }
}

test "the picture of the mews shows what happens on each morning" { check_picture(mews()) }

test "the picture of any building shows what happens on each morning" (branches: Branches) {
  check_picture(grown(branches))
}

test "nobody smiles in a room that starts comfortable and then cools" {
  block = tower_with(`"pump"`, `"morning": {"start_c": 21, "minutes": 40}, "pump"`)
  outcomes = balance.advise(block).today.outcomes
  expect outcomes[0] == :comfortable(0) and outcomes[2] is :cold(_)
  check_picture(block)
}

test "the charts have room for a room that only gets warmest once balanced" {
  block = tower_with(`"floor": 2,`, `"floor": 2, "loss_w_per_k": 0, "height_m": 3,`)
  warmest = sides(block).map(side => side.trial.morning.minutes[180].rooms_c[2].ceil())
  expect warmest == [29.0, 30.0]
  check_picture(block)
}

test "a morning may end before the water arrives, or a pipe may carry none" {
  check_picture(
    each(
      tower_with(`"pump"`, `"morning": {"minutes": 2}, "pump"`),
      tower_with(`"bore_mm": 16`, `"bore_mm": 1`),
    )
  )
}

test "the picture is right for any numbers that the file allows" (numbers: samples.Numbers) {
  check_picture(samples.extreme(numbers))
}

test "a fixed valve is marked on both sides, and only then does the legend explain the mark" {
  is_fixed = each(false, true)
  block = tower_with(`"at": "b"`, `"at": "b", "fixed": ` + "{is_fixed}")
  check_picture(block)
  explanations =
    viewer.open(drawn(block)).visible_words(none).filter(line => line.contains("fixed"))
  expect explanations
    == if is_fixed {
      ["A black, square valve is fixed, so it stays at its notch."]
    } else {
      []
    }
}

test "the heading speaks of turning if any valve is opened" {
  expect drawn(building.parse(samples.two_risers_json)).contains(">After turning 2 valves<")
}

test "the second side shows the morning after a few visits" {
  second = sides(tower(), visits: 1)[1]
  expect second.trial.notches == [8, 5, 8]
  expect second.heading() == "After tightening 1 valve"
  check_picture(tower(), visits: 1)
}

test "with too few visits to help, the second side shows today's morning" {
  block = building.parse(samples.maple_json)
  second = sides(block, visits: 2)[1]
  expect second.trial.notches == block.notches
  expect second.heading() == "Too few visits to help, but all 3 would"
  check_picture(block, visits: 2)
}

// The words on each room's badge, in the order that they're drawn.
fn badges(svg: Str) -> List<Text> {
  svg.split_text(`class="badge middle" x="13" y="4">`).list()[1..].map(rest => "{rest.cut('<').0}")
}
