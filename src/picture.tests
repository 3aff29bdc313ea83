import ./samples { Branches, grown, tower, tower_with }

fn drawn(block: Building) -> Text { draw(block, balance.advise(block)) }

// The words on each room's badge, in the order that they're drawn.
fn badges(svg: Str) -> List<Text> {
  svg.split_text(`class="badge middle" x="13" y="4">`).list()[1..].map(rest => "{rest.cut('<').0}")
}

test "both mornings show the minute for each room" {
  svg = drawn(tower())
  expect badges(svg) == ["51 min", "57 min", "only 17.4 °C", "76 min", "80 min", "92 min"]
  expect svg.count("<polyline") == 6
  expect svg.contains("After tightening 2 valves")
}

test "with nothing to recommend, both mornings are today's" {
  svg = drawn(tower_with(`"pump"`, `"valve_kv": [1.5], "pump"`))
  expect svg.contains("No change is recommended") and badges(svg)[..3] == badges(svg)[3..]
}

test "a name can't add markup" {
  svg = drawn(tower_with(each("Top", "Tower", "Low"), "<script>&"))
  expect svg.contains("&lt;script&gt;&amp;") and not svg.contains("<script")
}

test "a building of any shape can be drawn" (branches: Branches) {
  block = grown(branches)
  svg = drawn(block)
  expect badges(svg).size == 2 * block.rooms.size and not svg.lower_ascii().contains("nan")
}

test "each floor shows its share of the water" {
  // From the top down, the floors take 25.2, 106.4 and 135.2 litres, and then 62.9, 60.3 and 62.9.
  labels = drawn(tower()).split_text("% of water").map(piece => "{piece.cut_last('>').1 else ""}")
  expect labels[..6] == ["9", "40", "51", "34", "32", "34"]
}

test "any numbers that the file allows can be balanced, drawn and reported" (
  numbers: samples.Numbers,
) {
  block = samples.extreme(numbers)
  advice = balance.advise(block)
  written =
    (draw(block, advice) + report.write(block, advice)).lower_ascii().replace("infinite", "")
  expect not written.contains("nan") and not written.contains("inf")
}
