import random
import ./building { Building }
import ./description
import ./playback/parts { DrawnRoom, Side, drawn, sides }
import ./playback/viewer { number }
import ./samples { tower_with }

test "a name in capitals is cut short of the temperature" {
  for side in sides(building.parse(samples.west_json)) {
    expect labels_of(side) == ["MAIN B…M WEST"]
  }
}

test "long names that start alike keep their ends" {
  for side in sides(building.parse(samples.east_json)) {
    expect labels_of(side) == ["Living ro…, Flat 0A", "Living ro…, Flat 1A", "Living ro…, Flat 2A"]
  }
}

test "any label stops short of every temperature, and keeps what it can of both ends" (seed: u64) {
  name = drawn_name(seed)
  for side in sides(bedsit(name, start_c: each(16.0, 2.0, 9.4, -9.6, -40.0))) {
    DrawnRoom { hover, label, thermometer, .. } = side.rooms()[0]
    edges = thermometer
      .find(part => part.tag.name == "text")
      .map(reading => number(reading.still("x")) - reading.text_width(15))
    space = (edges.min() else panic("no temperature")) - number(label.still("x"))
    expect label.text_width(13) <= space - 3.0 and hover.words == name

    (start, some(end)) = label.words.cut_text("…") else {
      expect label.words == name
      continue
    }

    // The name didn't fit, and there's no room for much more than a letter of what was lost.
    expect viewer.natural_width(name, 13) > space - 9.0 and label.text_width(13) > space - 24.0
    shown = name.words().list().join(" ")
    expect shown.starts_with(start) and shown.ends_with(end)
    expect (unicode.grapheme_count(start) - unicode.grapheme_count(end)).abs() <= 1
    expect unicode.graphemes(start[1..] + end).all(letter => letters.has(letter))
  }
}

test "however wide its name, the slowest room's line stays on its own side" {
  both = sides(bedsit(each("W", "M", "e").repeat(each(10, 45, 80))))
  expect both[0].slowest_line().text_width(14) < both[1].panel.offset().0 - both[0].panel.offset().0
}

test "a long name loses its end in the title" {
  (name, shown) = each(
    ("a".repeat(36), "a".repeat(36)),
    ("a".repeat(37), "a".repeat(35) + "…"),
    ("寝".repeat(19), "寝".repeat(17) + "…"),
  )
  expect drawn(tower_with("Tower", name)).count(">Heat climbs {shown}<") == 2
}

test "a long name loses its start in the slowest room's line, and more if its letters are wide" {
  (letter, kept) = each(("e", 45), ("W", 30), ("寝", 22))
  expect drawn(bedsit(letter.repeat(70)))
    .contains(">Slowest room: …{letter.repeat(kept)}, only 16.3 °C<")
}

fn labels_of(side: Side) -> List<Text> { side.rooms().map(room => room.label.words) }

// The last few aren't in Arial, or are made of several characters.
const letters: List<Text> = [
  "W",
  "i",
  " ",
  "M",
  "l",
  "0",
  "é",
  "Æ",
  "Ю",
  "г",
  "寝",
  "﷽",
  "e\u{301}",
  "👩‍👧",
]

fn drawn_name(seed: u64) -> Text {
  var rng = random.new(seed)
  kinds = 1 + rng.below(letters.size)
  "S" + List.filled_by(rng.below(30), _ => letters[rng.below(kinds)]).join("")
}

// One room on a short morning.
fn bedsit(name: Str, start_c: F64 = 16.0) -> Building {
  var described = description.parse(samples.west_json)
  described.morning = description.Conditions { start_c, minutes: 5 }
  described.rooms[0].name = name
  Building.new(described)
}
