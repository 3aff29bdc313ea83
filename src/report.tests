import ./balance
import ./job { Request }
import ./samples { Branches, grown, mews }

const mews_report = """
  Mews: -5 °C outside. Rooms start at 16 °C and are comfortable at 20 °C.

  Room     Floor  Comfortable after      °C at 90 min
  Study        1  35 min → 42 min        25.1 → 24.0
  Loft         3  only 17.9 °C → 51 min  17.9 → 22.9
  Kitchen      0  35 min → 48 min        25.6 → 23.5
  Bath         1  28 min → 36 min        27.9 → 26.4

  Radiator             Notch  Litres an hour  Water arrives (min:s)
  Study                8 → 5  135.9 → 85.8    0:36 → 0:49
  Loft                 8      29.9 → 83.2     2:49 → 1:37
  Kitchen, radiator 1  7 → 3  66.4 → 36.6     1:15 → 2:14
  Kitchen, radiator 2  6 → 4  110.5 → 62.1    0:00
  Bath, radiator 1     2 → 1  8.2 → 12.6      0:36 → 0:49
  Bath, radiator 2     8 → 2  186.3 → 24.1    0:19 → 0:33

  Slowest room today: Loft, only 17.9 °C.
  Slowest room once balanced: Loft, 51 min.
  Recommended: tighten 5 valves, as shown under Notch.
  """

test "rooms, radiators and junctions aren't taken for each other" {
  expect write(mews(), Job.new(mews(), balance.advise(mews()))) == mews_report
}

// The cells of a table's rows, under its heading.
fn cells(table_text: Str) -> List<List<Text>> {
  table_text.lines()[1..].map(line => {
    line.split_text("  ").map(cell => "{cell.trim()}").filter(cell => not cell.is_empty())
  })
}

// What a cell says of today, or of the balanced morning.
fn side(cell: Str, is_balanced: Bool) -> Text {
  (today, balanced) = cell.cut_text(" → ")
  if is_balanced { balanced else today } else { today }
}

fn notch_in(cell: Str, is_balanced: Bool) -> Int {
  side(cell.trim_suffix(" (fixed)"), is_balanced).to_int() else panic("not a notch")
}

test "setting the valves as the report says gives the morning that it reports" (
  branches: Branches,
) {
  block = grown(branches)
  [_, room_text, radiator_text, ending] = write(block, Job.new(block, balance.advise(block)))
      .split_text("\n\n")
      .map(part => "{part}") else {
    panic("a report has four parts")
  }

  (rooms, radiators) = (cells(room_text), cells(radiator_text))
  expect rooms.map(row => row[..2].join(" ")) == block.rooms.map(room => "{room.name} {room.floor}")
  expect radiators.map(row => row[0]) == block.radiators.map(radiator => radiator.name)
  expect radiators.map(row => row[1].ends_with(" (fixed)"))
    == block.radiators.map(radiator => radiator.is_fixed)

  turned = radiators.count(row => row[1].contains("→"))
  opened = radiators.count(row => notch_in(row[1], true) > notch_in(row[1], false))
  expect ending.contains("Leave the valves") == (turned == 0)
  for (verb, count) in [("tighten", turned - opened), ("open", opened)] {
    expect if count == 0 {
      not ending.contains(verb)
    } else {
      ending.contains("{verb} {count} valve")
    }
  }

  for is_balanced in [false, true] {
    notches = radiators.map(row => notch_in(row[1], is_balanced))
    expect is_balanced or notches == block.notches

    trial = Trial.new(block, notches)
    for r, row in radiators {
      litres = side(row[2], is_balanced).to_float() else panic("not a number")
      expect litres.is_near(F64(trial.morning.flows.radiators[r]) * 0.0036, 0.0501)
      expect side(row[3], is_balanced) == clock(trial.morning.arrivals[block.radiators[r].junction])
    }

    for room, row in rooms {
      expect side(row[2], is_balanced) == trial.outcomes[room].label()
      degrees = side(row[3], is_balanced).to_float() else panic("not a number")
      expect degrees <= trial.morning.minutes[30].rooms_c[room] < degrees + 0.1
    }

    named = rooms[slowest(trial.outcomes)]
    heading = if is_balanced and turned > 0 { "once balanced" } else { "today" }
    expect ending.contains("Slowest room {heading}: {named[0]}, {side(named[2], is_balanced)}.")
  }
}

test "making the visits as the table says gives the mornings that it reports" (branches: Branches) {
  block = grown(branches)
  advice = balance.advise(block)
  advised = advice.balanced else return
  job = Job.new(block, advice, Request { wants_round: true })
  parts = write(block, job).split_text("\n\n").map(part => "{part}")
  var notches = copy block.notches
  for index, row in cells(parts[4]) {
    valves = List
      .filled_by(notches.size, r => r)
      .filter(r => block.rooms[block.radiators[r].room].name == row[1])
    labels = row[2].split_text(", ").list()
    expect row[0] == "{index + 1}" and labels.size == valves.size
    for nth, r in valves {
      expect notch_in(labels[nth], false) == notches[r]
      notches[r] = notch_in(labels[nth], true)
    }

    then = Trial.new(block, notches)
    expect row[3] == "{block.rooms[slowest(then.outcomes)].name}, {then.worst().label()}"
    is_safe = not advice.today.worst().beats(then.worst())
      and every room, was in advice.today.outcomes {
        was is :cold(_) or then.outcomes[room] is :comfortable(_)
      }

    expect (row[4] == "yes") == is_safe
  }

  expect notches == advised.notches
}
