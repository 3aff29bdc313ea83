// These tests run the real main on a simulated machine.
import json
import server/scenarios { CommandResult, read_file, run_command, write_file }
import ./samples { maple_json, tower, tower_json }

fn with_tool(scene: fn()) {
  scenarios.run(main, autostart: false, files: [("tower.json", tower_json)], scene)
}

test "a missing or wrong description is refused with a reason" with scenarios {
  with_tool(() => {
    expect run_command("x out.svg")
      == CommandResult { exit_code: 2, stderr: "heat-climbs: \"x\": no such file or folder\n" }
    write_file("bad.json", tower_json.replace("Mid", "Low"))
    expect run_command("bad.json out.svg")
      == CommandResult { exit_code: 1, stderr: "heat-climbs: two rooms are named \"Low\"\n" }
  })
}

const tower_report = """
  Tower: -5 °C outside. Rooms start at 16 °C and are comfortable at 20 °C.

  Room  Floor  Comfortable after      °C at 180 min
  Low       0  51 min → 76 min        25.9 → 23.6
  Mid       1  57 min → 80 min        25.2 → 23.3
  Top       2  only 17.4 °C → 92 min  17.4 → 22.6

  Radiator  Notch  Litres an hour  Water arrives (min:s)
  Low       8 → 5  135.2 → 62.9    0:22 → 0:32
  Mid       8 → 5  106.4 → 60.3    0:39 → 0:50
  Top       8      25.2 → 62.9     2:54 → 1:44

  Slowest room today: Top, only 17.4 °C.
  Slowest room once balanced: Top, 92 min.
  Recommended: tighten 2 valves, as shown under Notch.

  """

test "the report compares both mornings" with scenarios {
  with_tool(() => {
    expect run_command("tower.json out.svg") == CommandResult { stdout: tower_report }
  })
}

test "once the advice has been followed, the valves are left alone" with scenarios {
  with_tool(() => {
    write_file(
      "done.json",
      tower_json
        .replace(`"at": "a"`, `"at": "a", "notch": 5`)
        .replace(`"at": "b"`, `"at": "b", "notch": 5`),
    )
    printed = run_command("done.json out.svg").stdout
    expect printed.contains("Slowest room today: Top, 92 min.\nLeave the valves as they are.")
    expect not printed.contains("→")
  })
}

test "the picture is saved, but never over the description" with scenarios {
  with_tool(() => {
    expect run_command("tower.json out.svg").exit_code == 0
    expect read_file("out.svg")?.starts_with("<svg ") == true
    expect read_file("out.svg") == picture.draw(tower(), Job.new(tower(), balance.advise(tower())))
    expect run_command("tower.json ./tower.json") == CommandResult {
      exit_code: 2,
      stderr: "heat-climbs: \"./tower.json\": the picture would overwrite the description\n",
    }

    expect run_command("out.svg tower.json").exit_code == 1
    expect read_file("tower.json") == tower_json
    expect run_command("tower.json nowhere/out.svg").exit_code == 2
  })
}

const west_report = """
  West House: -5 °C outside. Rooms start at 16 °C and are comfortable at 20 °C.

  Room               Floor  Comfortable after  °C at 180 min
  MAIN BEDROOM WEST      0  36 min             28.2

  Radiator           Notch  Litres an hour  Water arrives (min:s)
  MAIN BEDROOM WEST  8      304.6           0:00

  Slowest room today: MAIN BEDROOM WEST, 36 min.
  Leave the valves as they are. No better setting was found.

  """

const east_report = """
  East House: -5 °C outside. Rooms start at 16 °C and are comfortable at 20 °C.

  Room                  Floor  Comfortable after      °C at 180 min
  Living room, Flat 0A      0  36 min → 61 min        28.1 → 25.1
  Living room, Flat 1A      1  77 min → 66 min        23.6 → 24.6
  Living room, Flat 2A      2  only 18.2 °C → 62 min  18.2 → 24.9

  Radiator              Notch  Litres an hour  Water arrives (min:s)
  Living room, Flat 0A  3 → 1  275.1 → 71.6    0:00
  Living room, Flat 1A  3 → 2  62.5 → 71.9     1:14 → 0:40
  Living room, Flat 2A  3      26.6 → 91.7     3:17 → 1:16

  Slowest room today: Living room, Flat 2A, only 18.2 °C.
  Slowest room once balanced: Living room, Flat 1A, 66 min.
  Recommended: tighten 2 valves, as shown under Notch.

  """

test "the picture replaces an earlier one, but not another building's description" with scenarios {
  with_tool(() => {
    write_file("east.json", samples.east_json)
    write_file("west.json", samples.west_json)
    write_file("morning.svg", "")
    expect run_command("east.json west.json") == CommandResult {
      exit_code: 2,
      stderr: "heat-climbs: \"west.json\": the picture would overwrite a file that isn't an SVG\n",
    }

    expect run_command("west.json morning.svg") == CommandResult { stdout: west_report }
    expect read_file("morning.svg")?.contains("West House") == true
    expect run_command("east.json morning.svg") == CommandResult { stdout: east_report }
    expect read_file("morning.svg")?.contains("East House") == true
  })
}

test "whatever its name, a file is replaced only if it's empty or begins with <svg" (rest: List<u8>)
    with scenarios {
  name = each("out.svg", "notes")
  with_tool(() => {
    write_file(
      "brief.json",
      samples.west_json.replace(`"pump"`, `"morning": {"minutes": 1}, "pump"`),
    )
    for start in ["", "<sv", "<svg", "<SVG", " <svg", "<?xml?><svg"] {
      held = concat([start, rest])
      write_file(name, held)
      ran = run_command("brief.json {name}")
      if held.is_empty() or held.starts_with("<svg") {
        expect ran.exit_code == 0 and read_file(name)?.contains("West House") == true
      } else {
        expect ran.exit_code == 2 and ran.stdout == "" and ran.stderr.contains(name)
        expect scenarios.read_file_bytes(name) == held
      }
    }
  })
}

fn expect_report(source: Str, stdout: Str) {
  with_tool(() => {
    write_file("building.json", source)
    expect run_command("building.json morning.svg") == CommandResult { stdout }
  })
}

test "the top floor doesn't freeze to warm a room that's cold today" with scenarios {
  expect_report(samples.ash_json, """
    Ash House: -5 °C outside. Rooms start at 16 °C and are comfortable at 20 °C.

    Room  Floor  Comfortable after            °C at 180 min
    Low       0  81 min → 174 min             23.2 → 20.1
    Mid       1  only 16.5 °C → only 19.2 °C  16.5 → 19.2
    Top       2  only 9.3 °C → only 19.4 °C   9.3 → 19.4

    Radiator  Notch  Litres an hour  Water arrives (min:s)
    Low       8 → 4  66.4 → 25.8     1:00 → 1:01
    Mid       8 → 6  22.8 → 37.6     2:52 → 1:50
    Top       8      6.5 → 29.3      8:40 → 3:08

    Slowest room today: Top, only 9.3 °C.
    Slowest room once balanced: Mid, only 19.2 °C.
    Recommended: tighten 2 valves, as shown under Notch.

    """)
}

test "a room that's cold today may get colder, if the slowest gains" with scenarios {
  source = """
    \{"name": "Birch House", "pump": \{"head_m": 1, "max_litres_per_hour": 400},
    "boiler": \{"power_kw": 5},
    "pipes": [
      \{"from": "boiler", "to": "a", "length_m": 20, "bore_mm": 10},
      \{"from": "a", "to": "b", "length_m": 3, "bore_mm": 12},
      \{"from": "b", "to": "c", "length_m": 20, "bore_mm": 12}],
    "rooms": [
      \{"name": "Low", "floor": 0, "area_m2": 16, "radiators": [\{"at": "a", "watts": 1280}]},
      \{"name": "Mid", "floor": 1, "area_m2": 16, "radiators": [\{"at": "b", "watts": 1600}]},
      \{"name": "Top", "floor": 2, "area_m2": 20, "radiators": [\{"at": "c", "watts": 2400}]}]}
    """
  expect_report(source, """
    Birch House: -5 °C outside. Rooms start at 16 °C and are comfortable at 20 °C.

    Room  Floor  Comfortable after            °C at 180 min
    Low       0  125 min → 177 min            21.1 → 20.0
    Mid       1  only 19.2 °C → only 17.5 °C  19.2 → 17.5
    Top       2  only 8.1 °C → only 15.8 °C   8.1 → 15.8

    Radiator  Notch  Litres an hour  Water arrives (min:s)
    Low       8 → 6  51.8 → 39.0     1:06 → 1:08
    Mid       8 → 5  26.6 → 20.0     1:42 → 1:35
    Top       8      7.6 → 25.2      19:38 → 6:59

    Slowest room today: Top, only 8.1 °C.
    Slowest room once balanced: Top, only 15.8 °C.
    Recommended: tighten 2 valves, as shown under Notch.

    """)
}

const cedar_json = """
  \{"name": "Cedar House", "pump": \{"head_m": 2, "max_litres_per_hour": 200},
  "boiler": \{"power_kw": 3}, "valve_kv": [0.9, 1.5],
  "pipes": [
    \{"from": "boiler", "to": "a", "length_m": 3, "bore_mm": 12},
    \{"from": "a", "to": "b", "length_m": 3, "bore_mm": 10},
    \{"from": "b", "to": "c", "length_m": 8, "bore_mm": 12}],
  "rooms": [
    \{"name": "Low", "floor": 0, "area_m2": 25, "radiators": [\{"at": "a", "watts": 2500}]},
    \{"name": "Mid", "floor": 1, "area_m2": 10, "radiators": [\{"at": "b", "watts": 1000}]},
    \{"name": "Top", "floor": 2, "area_m2": 20, "radiators": [\{"at": "c", "watts": 1600}]}]}
  """

test "a notch off one valve is recommended, though another is about as greedy" with scenarios {
  expect_report(cedar_json, """
    Cedar House: -5 °C outside. Rooms start at 16 °C and are comfortable at 20 °C.

    Room  Floor  Comfortable after            °C at 180 min
    Low       0  148 min → 180 min            21.1 → 20.0
    Mid       1  171 min → 160 min            20.2 → 20.6
    Top       2  only 11.7 °C → only 12.9 °C  11.7 → 12.9

    Radiator  Notch  Litres an hour  Water arrives (min:s)
    Low       2 → 1  125.2 → 101.8   0:07
    Mid       2      40.5 → 54.8     0:22 → 0:18
    Top       2      17.2 → 23.3     3:32 → 2:38

    Slowest room today: Top, only 11.7 °C.
    Slowest room once balanced: Top, only 12.9 °C.
    Recommended: tighten 1 valve, as shown under Notch.

    """)
}

test "once that one valve has been turned, the valves are left alone" with scenarios {
  source = cedar_json.replace(`"watts": 2500`, `"watts": 2500, "notch": 1`)
  expect_report(source, """
    Cedar House: -5 °C outside. Rooms start at 16 °C and are comfortable at 20 °C.

    Room  Floor  Comfortable after  °C at 180 min
    Low       0  180 min            20.0
    Mid       1  160 min            20.6
    Top       2  only 12.9 °C       12.9

    Radiator  Notch  Litres an hour  Water arrives (min:s)
    Low       1      101.8           0:07
    Mid       2      54.8            0:18
    Top       2      23.3            2:38

    Slowest room today: Top, only 12.9 °C.
    Leave the valves as they are. No better setting was found.

    """)
}

const elm_json = """
  \{"name": "Elm House", "pump": \{"head_m": 2, "max_litres_per_hour": 150},
  "pipes": [
    \{"from": "boiler", "to": "a", "length_m": 8, "bore_mm": 16},
    \{"from": "a", "to": "b", "length_m": 3, "bore_mm": 10},
    \{"from": "b", "to": "c", "length_m": 20, "bore_mm": 16}],
  "rooms": [
    \{"name": "Low", "floor": 0, "area_m2": 25, "radiators": [\{"at": "a", "watts": 2000}]},
    \{"name": "Mid", "floor": 1, "area_m2": 20, "radiators": [\{"at": "b", "watts": 2000}]},
    \{"name": "Top", "floor": 2, "area_m2": 20, "radiators": [\{"at": "c", "watts": 2400}]}]}
  """

test "the top floor isn't left cold when every room could be comfortable" with scenarios {
  expect_report(elm_json, """
    Elm House: -5 °C outside. Rooms start at 16 °C and are comfortable at 20 °C.

    Room  Floor  Comfortable after       °C at 180 min
    Low       0  88 min → 127 min        22.7 → 21.1
    Mid       1  only 19.4 °C → 162 min  19.4 → 20.3
    Top       2  only 12.3 °C → 170 min  12.3 → 20.2

    Radiator  Notch  Litres an hour  Water arrives (min:s)
    Low       8 → 6  98.7 → 66.0     0:41 → 0:42
    Mid       8 → 6  30.1 → 34.4     1:00 → 0:54
    Top       8 → 7  15.7 → 40.2     16:24 → 6:55

    Slowest room today: Top, only 12.3 °C.
    Slowest room once balanced: Top, 170 min.
    Recommended: tighten 3 valves, as shown under Notch.

    """)
}

test "floors that have their own pipes are balanced" with scenarios {
  expect_report(samples.two_risers_json, """
    Two Risers: -5 °C outside. Rooms start at 16 °C and are comfortable at 20 °C.

    Room    Floor  Comfortable after  °C at 180 min
    Shop        0  125 min → 50 min   21.5 → 26.8
    Flat 1      1  46 min → 54 min    26.7 → 25.8
    Flat 2      2  51 min → 55 min    26.1 → 25.6

    Radiator  Notch  Litres an hour  Water arrives (min:s)
    Shop      4 → 7  42.2 → 123.0    13:37 → 4:47
    Flat 1    8 → 7  139.2 → 100.2   0:30 → 0:36
    Flat 2    8      118.2 → 100.9   0:43 → 0:48

    Slowest room today: Shop, 125 min.
    Slowest room once balanced: Flat 2, 55 min.
    Recommended: tighten 1 valve and open 1 valve, as shown under Notch.

    """)
}

test "a fixed valve stays as it is, however greedy" with scenarios {
  source = elm_json
    .replace(`"at": "a"`, `"at": "a", "fixed": true`)
    .replace(`"at": "b"`, `"at": "b", "fixed": false`)
  expect_report(source, """
    Elm House: -5 °C outside. Rooms start at 16 °C and are comfortable at 20 °C.

    Room  Floor  Comfortable after            °C at 180 min
    Low       0  88 min → 87 min              22.7
    Mid       1  only 19.4 °C → only 15.8 °C  19.4 → 15.8
    Top       2  only 12.3 °C → only 16.2 °C  12.3 → 16.2

    Radiator  Notch      Litres an hour  Water arrives (min:s)
    Low       8 (fixed)  98.7 → 101.2    0:41
    Mid       8 → 6      30.1 → 17.8     1:00 → 1:01
    Top       8          15.7 → 25.3     16:24 → 10:33

    Slowest room today: Top, only 12.3 °C.
    Slowest room once balanced: Mid, only 15.8 °C.
    Recommended: tighten 1 valve, as shown under Notch.

    """)
}

test "every valve goes to one notch, where that warms the building" with scenarios {
  source = """
    \{"name": "Oak House", "pump": \{"head_m": 2, "max_litres_per_hour": 150},
    "valve_kv": [0.2, 0.5, 1.5],
    "pipes": [
      \{"from": "boiler", "to": "a", "length_m": 8, "bore_mm": 12},
      \{"from": "a", "to": "b", "length_m": 8, "bore_mm": 12},
      \{"from": "b", "to": "c", "length_m": 8, "bore_mm": 12}],
    "rooms": [
      \{"name": "Low", "floor": 0, "area_m2": 16, "radiators": [\{"at": "a", "watts": 1000}]},
      \{"name": "Mid", "floor": 1, "area_m2": 16, "radiators": [\{"at": "b", "watts": 2000}]},
      \{"name": "Top", "floor": 2, "area_m2": 16, "radiators": [\{"at": "c", "watts": 2000}]}]}
    """
  expect_report(source, """
    Oak House: -5 °C outside. Rooms start at 16 °C and are comfortable at 20 °C.

    Room  Floor  Comfortable after       °C at 180 min
    Low       0  125 min → 171 min       21.0 → 20.1
    Mid       1  131 min → 88 min        21.3 → 23.5
    Top       2  only 13.4 °C → 142 min  13.4 → 20.9

    Radiator  Notch  Litres an hour  Water arrives (min:s)
    Low       3 → 2  92.6 → 61.5     0:25 → 0:26
    Mid       3 → 2  29.0 → 37.7     1:44 → 1:14
    Top       3 → 2  12.3 → 30.8     6:09 → 3:00

    Slowest room today: Top, only 13.4 °C.
    Slowest room once balanced: Low, 171 min.
    Recommended: tighten 3 valves, as shown under Notch.

    """)
}

test "the cold rooms' valves go to one notch, and the comfortable room's stays" with scenarios {
  source = """
    \{"name": "Pine House", "pump": \{"head_m": 2, "max_litres_per_hour": 400},
    "boiler": \{"power_kw": 2.5}, "valve_kv": [0.2, 0.5, 1.5],
    "pipes": [
      \{"from": "boiler", "to": "a", "length_m": 8, "bore_mm": 12},
      \{"from": "a", "to": "b", "length_m": 8, "bore_mm": 12},
      \{"from": "b", "to": "c", "length_m": 8, "bore_mm": 12}],
    "rooms": [
      \{"name": "Low", "floor": 0, "area_m2": 16, "radiators": [\{"at": "a", "watts": 2000}]},
      \{"name": "Mid", "floor": 1, "area_m2": 16, "radiators": [\{"at": "b", "watts": 2000}]},
      \{"name": "Top", "floor": 2, "area_m2": 16, "radiators": [
        \{"at": "c", "watts": 2000, "notch": 2}]}]}
    """
  expect_report(source, """
    Pine House: -5 °C outside. Rooms start at 16 °C and are comfortable at 20 °C.

    Room  Floor  Comfortable after            °C at 180 min
    Low       0  174 min → 137 min            20.1 → 21.4
    Mid       1  only 17.3 °C → only 14.0 °C  17.3 → 14.0
    Top       2  only 11.2 °C → only 13.0 °C  11.2 → 13.0

    Radiator  Notch  Litres an hour  Water arrives (min:s)
    Low       3      165.5 → 191.8   0:14
    Mid       3 → 1  57.4 → 22.4     0:59 → 1:29
    Top       2 → 1  15.6 → 21.5     4:28 → 4:01

    Slowest room today: Top, only 11.2 °C.
    Slowest room once balanced: Top, only 13.0 °C.
    Recommended: tighten 2 valves, as shown under Notch.

    """)
}

test "the search goes on from a plain setting, which leaves a fixed valve alone" with scenarios {
  source = """
    \{"name": "Rowan House", "pump": \{"head_m": 2, "max_litres_per_hour": 150},
    "valve_kv": [0.2, 0.5, 1.5],
    "pipes": [
      \{"from": "boiler", "to": "a", "length_m": 8, "bore_mm": 12},
      \{"from": "a", "to": "b", "length_m": 8, "bore_mm": 12},
      \{"from": "b", "to": "c", "length_m": 8, "bore_mm": 12},
      \{"from": "c", "to": "d", "length_m": 3, "bore_mm": 12}],
    "rooms": [
      \{"name": "Low", "floor": 0, "area_m2": 16, "radiators": [\{"at": "a", "watts": 1000}]},
      \{"name": "Mid", "floor": 1, "area_m2": 16, "radiators": [\{"at": "b", "watts": 2000}]},
      \{"name": "Top", "floor": 2, "area_m2": 16, "radiators": [\{"at": "c", "watts": 1500}]},
      \{"name": "Attic", "floor": 3, "area_m2": 10, "radiators": [
        \{"at": "d", "watts": 1000, "fixed": true}]}]}
    """
  expect_report(source, """
    Rowan House: -5 °C outside. Rooms start at 16 °C and are comfortable at 20 °C.

    Room   Floor  Comfortable after            °C at 180 min
    Low        0  125 min → 178 min            21.0 → 20.0
    Mid        1  134 min → 115 min            21.2 → 22.0
    Top        2  only 10.9 °C → only 18.4 °C  10.9 → 18.4
    Attic      3  only 10.0 °C → only 17.9 °C  10.0 → 17.9

    Radiator  Notch      Litres an hour  Water arrives (min:s)
    Low       3 → 2      92.5 → 59.0     0:25
    Mid       3 → 2      28.5 → 30.3     1:44 → 1:11
    Top       3          8.0 → 25.5      5:58 → 2:31
    Attic     3 (fixed)  4.9 → 15.5      10:09 → 3:50

    Slowest room today: Attic, only 10.0 °C.
    Slowest room once balanced: Attic, only 17.9 °C.
    Recommended: tighten 2 valves, as shown under Notch.

    """)
}

const mill_json = """
  \{"name": "Mill House", "pump": \{"head_m": 1, "max_litres_per_hour": 400},
  "valve_kv": [0.05, 0.2, 1.5],
  "pipes": [
    \{"from": "boiler", "to": "hall", "length_m": 8, "bore_mm": 16},
    \{"from": "hall", "to": "landing", "length_m": 3, "bore_mm": 16}],
  "rooms": [
    \{"name": "Kitchen", "floor": 0, "area_m2": 16, "radiators": [\{"at": "hall", "watts": 1500}]},
    \{"name": "Attic", "floor": 1, "area_m2": 16, "radiators": [
      \{"at": "landing", "watts": 1500, "notch": 1}]}]}
  """

test "a valve that's said to be fixed by any other word is a mistake" with scenarios {
  with_tool(() => {
    write_file("bad.json", mill_json.replace(`"at": "hall"`, `"at": "hall", "fixed": "yes"`))
    expect run_command("bad.json out.svg") == CommandResult {
      exit_code: 1,
      stderr: "heat-climbs: line 7: \"rooms[0].radiators[0].fixed\": must be true or false\n",
    }
  })
}

test "a valve that's too tight today is opened" with scenarios {
  expect_report(mill_json, """
    Mill House: -5 °C outside. Rooms start at 16 °C and are comfortable at 20 °C.

    Room     Floor  Comfortable after      °C at 180 min
    Kitchen      0  39 min → 44 min        27.8 → 27.0
    Attic        1  only 11.8 °C → 48 min  11.8 → 26.5

    Radiator  Notch  Litres an hour  Water arrives (min:s)
    Kitchen   3      246.9 → 153.7   0:23 → 0:21
    Attic     1 → 3  8.2 → 129.8     4:47 → 0:38

    Slowest room today: Attic, only 11.8 °C.
    Slowest room once balanced: Attic, 48 min.
    Recommended: open 1 valve, as shown under Notch.

    """)
}

const seized_mill_json: Text = mill_json.replace(`"watts"`, `"fixed": true, "watts"`)

const seized_mill_report = """
  Mill House: -5 °C outside. Rooms start at 16 °C and are comfortable at 20 °C.

  Room     Floor  Comfortable after  °C at 180 min
  Kitchen      0  39 min             27.8
  Attic        1  only 11.8 °C       11.8

  Radiator  Notch      Litres an hour  Water arrives (min:s)
  Kitchen   3 (fixed)  246.9           0:23
  Attic     1 (fixed)  8.2             4:47

  Slowest room today: Attic, only 11.8 °C.
  Leave the valves as they are. No better setting was found.

  """

test "a fixed valve isn't opened, however cold its room" with scenarios {
  expect_report(seized_mill_json, seized_mill_report)
}

// Expects this report with --round and the other options. Without --round, the report has to lack
// just the table, and the picture has to be the same. Returns that picture.
fn expect_round(source: Str, stdout: Str, options: Str = "") -> Text {
  var svg = ""
  with_tool(() => {
    write_file("building.json", source)
    expect run_command("building.json listed.svg {options} --round") == CommandResult { stdout }
    expect run_command("building.json plain.svg {options}")
      == CommandResult { stdout: stdout.cut_text("\nVisit  ").0 }
    svg = read_file("listed.svg") else panic("no picture")
    expect read_file("plain.svg") == svg
  })

  svg
}

const fir_json = """
  \{"name": "Fir House", "pump": \{"head_m": 2, "max_litres_per_hour": 150},
  "valve_kv": [0.2, 0.5, 1.5],
  "pipes": [
    \{"from": "boiler", "to": "a", "length_m": 20, "bore_mm": 12},
    \{"from": "a", "to": "b", "length_m": 8, "bore_mm": 12},
    \{"from": "b", "to": "c", "length_m": 20, "bore_mm": 12}],
  "rooms": [
    \{"name": "Low", "floor": 0, "area_m2": 10, "radiators": [\{"at": "a", "watts": 1200}]},
    \{"name": "Mid", "floor": 1, "area_m2": 10, "radiators": [\{"at": "b", "watts": 1000}]},
    \{"name": "Top", "floor": 2, "area_m2": 16, "radiators": [
      \{"at": "c", "watts": 1280, "notch": 1}]}]}
  """

const fir_round = """
  Fir House: -5 °C outside. Rooms start at 16 °C and are comfortable at 20 °C.

  Room  Floor  Comfortable after           °C at 180 min
  Low       0  39 min → 67 min             29.1 → 25.2
  Mid       1  100 min → 117 min           22.3 → 21.6
  Top       2  only 6.2 °C → only 19.4 °C  6.2 → 19.4

  Radiator  Notch  Litres an hour  Water arrives (min:s)
  Low       3 → 1  82.7 → 33.1     1:09 → 1:14
  Mid       3 → 1  32.0 → 24.8     2:40 → 1:56
  Top       1 → 3  3.9 → 52.9      37:35 → 4:30

  Slowest room today: Top, only 6.2 °C.
  Slowest room once balanced: Top, only 19.4 °C.
  Recommended: tighten 2 valves and open 1 valve, as shown under Notch.

  Visit  Room  Notch  Slowest room then  May stop
      1  Low   3 → 1  Top, only 9.4 °C   yes
      2  Mid   3 → 1  Top, only 16.6 °C  yes
      3  Top   1 → 3  Top, only 19.4 °C  yes

  """

test "the round takes the best visit first" with scenarios { _ = expect_round(fir_json, fir_round) }

const hazel_json = """
  \{"name": "Hazel House", "pump": \{"head_m": 4, "max_litres_per_hour": 150},
  "valve_kv": [0.2, 1.5],
  "pipes": [
    \{"from": "boiler", "to": "a", "length_m": 8, "bore_mm": 16},
    \{"from": "a", "to": "b", "length_m": 3, "bore_mm": 10},
    \{"from": "b", "to": "c", "length_m": 8, "bore_mm": 12}],
  "rooms": [
    \{"name": "Low", "floor": 0, "area_m2": 16, "radiators": [
      \{"at": "a", "watts": 960}, \{"at": "a", "watts": 960}]},
    \{"name": "Mid", "floor": 1, "area_m2": 10, "radiators": [
      \{"at": "b", "watts": 400, "notch": 1, "fixed": true}, \{"at": "b", "watts": 400}]},
    \{"name": "Top", "floor": 2, "area_m2": 20, "radiators": [
      \{"at": "c", "watts": 2000, "notch": 1}]}]}
  """

test "a visit lists all of its room's notches" with scenarios {
  _ = expect_round(hazel_json, """
    Hazel House: -5 °C outside. Rooms start at 16 °C and are comfortable at 20 °C.

    Room  Floor  Comfortable after       °C at 180 min
    Low       0  37 min → 58 min         29.5 → 26.4
    Mid       1  only 17.9 °C → 105 min  17.9 → 21.9
    Top       2  only 6.5 °C → 105 min   6.5 → 22.2

    Radiator         Notch      Litres an hour  Water arrives (min:s)
    Low, radiator 1  2 → 1      60.2 → 28.9     0:40 → 0:41
    Low, radiator 2  2 → 1      60.2 → 28.9     0:40 → 0:41
    Mid, radiator 1  1 (fixed)  2.9 → 16.6      1:12 → 0:51
    Mid, radiator 2  2 → 1      21.7 → 16.6     1:12 → 0:51
    Top              1 → 2      2.8 → 53.0      20:44 → 1:53

    Slowest room today: Top, only 6.5 °C.
    Slowest room once balanced: Mid, 105 min.
    Recommended: tighten 3 valves and open 1 valve, as shown under Notch.

    Visit  Room  Notch             Slowest room then  May stop
        1  Low   2 → 1, 2 → 1      Top, only 10.5 °C  yes
        2  Top   1 → 2             Top, only 17.2 °C  yes
        3  Mid   1 (fixed), 2 → 1  Mid, 105 min       yes

    """)
}

const larch_json = """
  \{"name": "Larch House", "pump": \{"head_m": 1, "max_litres_per_hour": 150},
  "valve_kv": [0.2, 0.5, 1.5],
  "pipes": [
    \{"from": "boiler", "to": "a", "length_m": 3, "bore_mm": 10},
    \{"from": "a", "to": "b", "length_m": 3, "bore_mm": 10},
    \{"from": "b", "to": "c", "length_m": 20, "bore_mm": 10}],
  "rooms": [
    \{"name": "Low", "floor": 0, "area_m2": 20, "radiators": [\{"at": "a", "watts": 2000}]},
    \{"name": "Mid", "floor": 1, "area_m2": 10, "radiators": [
      \{"at": "b", "watts": 800, "notch": 3}]},
    \{"name": "Top", "floor": 2, "area_m2": 16, "radiators": [\{"at": "c", "watts": 1600}]}]}
  """

test "he may not stop while a room is left cold" with scenarios {
  _ = expect_round(larch_json, """
    Larch House: -5 °C outside. Rooms start at 16 °C and are comfortable at 20 °C.

    Room  Floor  Comfortable after      °C at 180 min
    Low       0  59 min → 147 min       25.5 → 20.7
    Mid       1  108 min → 115 min      21.7 → 21.5
    Top       2  only 7.7 °C → 151 min  7.7 → 20.5

    Radiator  Notch  Litres an hour  Water arrives (min:s)
    Low       3 → 1  85.1 → 34.8     0:07 → 0:09
    Mid       3 → 1  32.3 → 29.1     0:30 → 0:22
    Top       3      6.0 → 40.4      16:16 → 2:42

    Slowest room today: Top, only 7.7 °C.
    Slowest room once balanced: Top, 151 min.
    Recommended: tighten 2 valves, as shown under Notch.

    Visit  Room  Notch  Slowest room then  May stop
        1  Mid   3 → 1  Top, only 12.9 °C  no, Mid is left cold
        2  Low   3 → 1  Top, 151 min       yes

    """)
}

test "he may not stop while the morning is worse than today's" with scenarios {
  _ = expect_round(maple_json, """
    Maple House: -5 °C outside. Rooms start at 16 °C and are comfortable at 20 °C.

    Room    Floor  Comfortable after  °C at 180 min
    Shop        0  56 min → 74 min    25.9 → 24.1
    Office      0  56 min → 74 min    25.9 → 24.1
    Top         1  107 min → 80 min   21.8 → 23.1

    Radiator  Notch  Litres an hour  Water arrives (min:s)
    Shop      2 → 1  77.8 → 52.1     0:31 → 0:38
    Office    2 → 1  77.8 → 52.1     0:31 → 0:38
    Top       2 → 1  34.0 → 50.2     0:56 → 0:55

    Slowest room today: Top, 107 min.
    Slowest room once balanced: Top, 80 min.
    Recommended: tighten 3 valves, as shown under Notch.

    Visit  Room    Notch  Slowest room then     May stop
        1  Office  2 → 1  Office, only 16.8 °C  no, Office is left cold
        2  Shop    2 → 1  Shop, 115 min         no, worse than today
        3  Top     2 → 1  Top, 80 min           yes

    """)
}

test "with nothing to turn, there's no round" with scenarios {
  _ = expect_round(seized_mill_json, seized_mill_report)
}

test "one visit is shown, and compared with the whole round" with scenarios {
  stdout = """
    Fir House: -5 °C outside. Rooms start at 16 °C and are comfortable at 20 °C.

    Room  Floor  Comfortable after          °C at 180 min
    Low       0  39 min → 80 min            29.1 → 24.0
    Mid       1  100 min → 53 min           22.3 → 26.0
    Top       2  only 6.2 °C → only 9.4 °C  6.2 → 9.4

    Radiator  Notch  Litres an hour  Water arrives (min:s)
    Low       3 → 1  82.7 → 26.8     1:09 → 1:12
    Mid       3      32.0 → 77.6     2:40 → 1:50
    Top       1      3.9 → 9.4       37:35 → 16:13

    Slowest room today: Top, only 6.2 °C.
    Slowest room once balanced: Top, only 9.4 °C.
    Recommended: tighten 1 valve, as shown under Notch.
    That's 1 of 3 visits. Slowest room after all 3: Top, only 19.4 °C.

    Visit  Room  Notch  Slowest room then  May stop
        1  Low   3 → 1  Top, only 9.4 °C   yes

    """
  svg = expect_round(fir_json, stdout, "--visits 1")
  expect svg.contains(">After tightening 1 valve<")
}

test "only the shorter advice's visits are listed" with scenarios {
  stdout = """
    Hazel House: -5 °C outside. Rooms start at 16 °C and are comfortable at 20 °C.

    Room  Floor  Comfortable after           °C at 180 min
    Low       0  37 min → 62 min             29.5 → 25.9
    Mid       1  only 17.9 °C → 103 min      17.9 → 21.9
    Top       2  only 6.5 °C → only 17.2 °C  6.5 → 17.2

    Radiator         Notch      Litres an hour  Water arrives (min:s)
    Low, radiator 1  2 → 1      60.2 → 26.4     0:40 → 0:41
    Low, radiator 2  2 → 1      60.2 → 26.4     0:40 → 0:41
    Mid, radiator 1  1 (fixed)  2.9 → 7.9       1:12 → 0:51
    Mid, radiator 2  2          21.7 → 59.0     1:12 → 0:51
    Top              1 → 2      2.8 → 25.1      20:44 → 3:01

    Slowest room today: Top, only 6.5 °C.
    Slowest room once balanced: Top, only 17.2 °C.
    Recommended: tighten 2 valves and open 1 valve, as shown under Notch.
    That's 2 of 3 visits. Slowest room after all 3: Mid, 105 min.

    Visit  Room  Notch         Slowest room then  May stop
        1  Low   2 → 1, 2 → 1  Top, only 10.5 °C  yes
        2  Top   1 → 2         Top, only 17.2 °C  yes

    """
  svg = expect_round(hazel_json, stdout, "--visits 2")
  expect svg.contains(">After turning 3 valves<")
}

test "a fourth visit that gains nothing isn't recommended" with scenarios {
  set_time_limit(120s)
  source = """
    \{"name": "Beech House", "morning": \{"outside_c": -2, "start_c": 15, "minutes": 180},
    "pump": \{"head_m": 4, "max_litres_per_hour": 360}, "boiler": \{"flow_c": 70, "power_kw": 15.0},
    "pipes": [
      \{"from": "c0", "to": "c1", "length_m": 5, "bore_mm": 20},
      \{"from": "r1f0", "to": "r1f1", "length_m": 3, "bore_mm": 12},
      \{"from": "r1f1", "to": "r1f2", "length_m": 3, "bore_mm": 20},
      \{"from": "c0", "to": "r0f0", "length_m": 3, "bore_mm": 12},
      \{"from": "c1", "to": "r1f0", "length_m": 3, "bore_mm": 25},
      \{"from": "boiler", "to": "c0", "length_m": 3, "bore_mm": 25},
      \{"from": "r0f1", "to": "r0f2", "length_m": 3, "bore_mm": 12},
      \{"from": "r0f0", "to": "r0f1", "length_m": 3, "bore_mm": 12}],
    "rooms": [
      \{"name": "Flat 0A", "floor": 0, "area_m2": 30, "radiators": [
        \{"at": "r0f0", "watts": 3861}]},
      \{"name": "Flat 1A", "floor": 1, "area_m2": 20, "radiators": [
        \{"at": "r0f1", "watts": 1676}]},
      \{"name": "Flat 2A", "floor": 2, "area_m2": 13, "radiators": [
        \{"at": "r0f2", "watts": 1592, "notch": 6}]},
      \{"name": "Flat 0B", "floor": 0, "area_m2": 10, "radiators": [
        \{"at": "r1f0", "watts": 918}]},
      \{"name": "Flat 1B", "floor": 1, "area_m2": 27, "radiators": [
        \{"at": "r1f1", "watts": 2826}]},
      \{"name": "Flat 2B", "floor": 2, "area_m2": 18, "radiators": [
        \{"at": "r1f2", "watts": 1501}]}]}
    """
  stdout = """
    Beech House: -2 °C outside. Rooms start at 15 °C and are comfortable at 20 °C.

    Room     Floor  Comfortable after      °C at 180 min
    Flat 0A      0  77 min → 101 min       25.6 → 23.5
    Flat 1A      1  157 min → 102 min      20.5 → 22.8
    Flat 2A      2  only 17.0 °C → 87 min  17.0 → 24.6
    Flat 0B      0  49 min → 86 min        28.0 → 24.1
    Flat 1B      1  124 min → 81 min       21.8 → 24.9
    Flat 2B      2  121 min → 87 min       21.8 → 23.9

    Radiator  Notch  Litres an hour  Water arrives (min:s)
    Flat 0A   8 → 6  74.4 → 57.2     0:26 → 0:25
    Flat 1A   8 → 7  37.2 → 59.5     0:51 → 0:39
    Flat 2A   6      12.3 → 32.8     2:31 → 1:17
    Flat 0B   8 → 4  133.4 → 33.5    1:05 → 1:12
    Flat 1B   8      49.1 → 84.0     1:18 → 1:20
    Flat 2B   8      46.1 → 79.0     2:32 → 2:03

    Slowest room today: Flat 2A, only 17.0 °C.
    Slowest room once balanced: Flat 1A, 102 min.
    Recommended: tighten 3 valves, as shown under Notch.
    That's 3 of 5 visits. Slowest room after all 5: Flat 1A, 95 min.

    Visit  Room     Notch  Slowest room then  May stop
        1  Flat 0A  8 → 6  Flat 2A, 172 min   yes
        2  Flat 0B  8 → 4  Flat 2A, 116 min   yes
        3  Flat 1A  8 → 7  Flat 1A, 102 min   yes

    """
  svg = expect_round(source, stdout, "--visits 4")
  expect svg.contains(">After tightening 3 valves<")
}

test "visits count rooms, and not valves" with scenarios {
  source = """
    \{"name": "Yew House", "morning": \{"outside_c": 3, "start_c": 16, "minutes": 120},
    "pump": \{"head_m": 4, "max_litres_per_hour": 480},
    "pipes": [
      \{"from": "c0", "to": "r0f0", "length_m": 3, "bore_mm": 12},
      \{"from": "r0f2", "to": "r0f3", "length_m": 3, "bore_mm": 12},
      \{"from": "r0f1", "to": "r0f2", "length_m": 3, "bore_mm": 12},
      \{"from": "r0f0", "to": "r0f1", "length_m": 3, "bore_mm": 16},
      \{"from": "boiler", "to": "c0", "length_m": 3, "bore_mm": 25}],
    "rooms": [
      \{"name": "Flat 0A", "floor": 0, "area_m2": 30, "radiators": [
        \{"at": "r0f0", "watts": 1417}, \{"at": "r0f0", "watts": 1838}]},
      \{"name": "Flat 1A", "floor": 1, "area_m2": 18, "radiators": [
        \{"at": "r0f1", "watts": 1157}, \{"at": "r0f1", "watts": 690}]},
      \{"name": "Flat 2A", "floor": 2, "area_m2": 10, "radiators": [
        \{"at": "r0f2", "watts": 716}]},
      \{"name": "Flat 3A", "floor": 3, "area_m2": 12, "radiators": [
        \{"at": "r0f3", "watts": 1413}]}]}
    """
  stdout = """
    Yew House: 3 °C outside. Rooms start at 16 °C and are comfortable at 20 °C.

    Room     Floor  Comfortable after      °C at 120 min
    Flat 0A      0  32 min → 43 min        28.6 → 26.4
    Flat 1A      1  36 min → 47 min        27.3 → 25.5
    Flat 2A      2  84 min → 45 min        21.5 → 24.7
    Flat 3A      3  only 19.9 °C → 35 min  19.9 → 28.3

    Radiator             Notch  Litres an hour  Water arrives (min:s)
    Flat 0A, radiator 1  8 → 4  117.5 → 46.7    0:18 → 0:19
    Flat 0A, radiator 2  8 → 5  117.5 → 72.2    0:18 → 0:19
    Flat 1A, radiator 1  8 → 4  59.4 → 40.2     0:32 → 0:28
    Flat 1A, radiator 2  8 → 3  59.4 → 25.6     0:32 → 0:28
    Flat 2A              8      25.6 → 118.0    1:02 → 0:35
    Flat 3A              8      15.6 → 71.9     2:21 → 0:52

    Slowest room today: Flat 3A, only 19.9 °C.
    Slowest room once balanced: Flat 1A, 47 min.
    Recommended: tighten 4 valves, as shown under Notch.
    That's 2 of 4 visits. Slowest room after all 4: Flat 1A, 45 min.

    Visit  Room     Notch         Slowest room then  May stop
        1  Flat 0A  8 → 4, 8 → 5  Flat 3A, 61 min    yes
        2  Flat 1A  8 → 4, 8 → 3  Flat 1A, 47 min    yes

    """
  svg = expect_round(source, stdout, "--visits 3")
  expect svg.contains(">After tightening 4 valves<")
}

test "a visit that helps the slowest room isn't recommended if it leaves another cold"
    with scenarios {
  stdout = """
    Larch House: -5 °C outside. Rooms start at 16 °C and are comfortable at 20 °C.

    Room  Floor  Comfortable after  °C at 180 min
    Low       0  59 min             25.5
    Mid       1  108 min            21.7
    Top       2  only 7.7 °C        7.7

    Radiator  Notch  Litres an hour  Water arrives (min:s)
    Low       3      85.1            0:07
    Mid       3      32.3            0:30
    Top       3      6.0             16:16

    Slowest room today: Top, only 7.7 °C.
    Leave the valves as they are. No better setting was found in so few visits.
    That's 0 of 2 visits. Slowest room after all 2: Top, 151 min.

    """
  svg = expect_round(larch_json, stdout, "--visits 1")
  expect svg.contains(">Too few visits to help, but all 2 would<")
}

test "visits that make the morning worse aren't recommended, or listed" with scenarios {
  with_tool(() => {
    write_file("maple.json", maple_json)
    expect run_command("maple.json out.svg --visits 2 --round").stdout.ends_with("""
      Slowest room today: Top, 107 min.
      Leave the valves as they are. No better setting was found in so few visits.
      That's 0 of 3 visits. Slowest room after all 3: Top, 80 min.

      """)
  })
}

test "the picture says that the whole round would help, where a few visits can't" with scenarios {
  stdout = """
    Maple House: -5 °C outside. Rooms start at 16 °C and are comfortable at 20 °C.

    Room    Floor  Comfortable after  °C at 180 min
    Shop        0  56 min             25.9
    Office      0  56 min             25.9
    Top         1  107 min            21.8

    Radiator  Notch  Litres an hour  Water arrives (min:s)
    Shop      2      77.8            0:31
    Office    2      77.8            0:31
    Top       2      34.0            0:56

    Slowest room today: Top, 107 min.
    Leave the valves as they are. No better setting was found in so few visits.
    That's 0 of 3 visits. Slowest room after all 3: Top, 80 min.

    """
  svg = expect_round(maple_json, stdout, "--visits 2")
  expect svg.contains(">Too few visits to help, but all 3 would<")
}

test "however few the visits, the picture says that no change is recommended only if none is" (
  seed: u64,
) with scenarios {
  with_tool(() => {
    write_file("building.json", json.encode(samples.badly_set(seed)))
    (_, rows) = run_command("building.json out.svg --round").stdout.cut_text("May stop\n")
    total = rows?.count("\n") else 0
    for most in 1..=2 {
      helps = run_command("building.json out.svg --visits {most}").stdout.contains("Recommended:")
      svg = read_file("out.svg") else panic("no picture")
      expect svg.contains(">No change is recommended<") == (total == 0)
      expect svg.contains(">After ") == helps
      expect svg.contains(">Too few visits to help, but all {total} would<")
        == (total > 0 and not helps)
    }
  })
}

test "a limit that the whole round keeps changes nothing, however large" with scenarios {
  set_time_limit(120s)
  most = each("3", "4", "100000000000000000000")
  limited = expect_round(fir_json, fir_round, "--visits {most}")
  expect limited == expect_round(fir_json, fir_round)
}

test "with nothing to turn, a limit changes nothing" with scenarios {
  limited = expect_round(seized_mill_json, seized_mill_report, "--visits 2")
  expect limited == expect_round(seized_mill_json, seized_mill_report)
}

test "a limit that isn't a whole number from 1 up is a wrong command" with scenarios {
  most = each("0", "two", "-1", "1.5", "1e2", "", "--round")
  with_tool(() => {
    refused = run_command("tower.json out.svg --visits {most}")
    expect refused.exit_code == 2 and refused.stdout == "" and refused.stderr.contains("--visits")
    expect read_file("out.svg") is none
  })
}

test "a description's optional fields reach the morning" with scenarios {
  source = """
    \{"name": "Willow House", "pump": \{"head_m": 2, "max_litres_per_hour": 250},
    "morning": \{"outside_c": -8, "start_c": 14, "comfortable_c": 19, "minutes": 150},
    "boiler": \{"flow_c": 65}, "valve_kv": [0.2, 0.5, 1.5],
    "pipes": [
      \{"from": "b", "to": "c", "length_m": 12, "bore_mm": 10, "loss_w_per_m_k": 0.8},
      \{"from": "boiler", "to": "a", "length_m": 6, "bore_mm": 16, "loss_w_per_m_k": 0},
      \{"from": "a", "to": "shed", "length_m": 9, "bore_mm": 12},
      \{"from": "a", "to": "b", "length_m": 4, "bore_mm": 12}],
    "rooms": [
      \{"name": "Laundry", "floor": -1, "area_m2": 12, "height_m": 2.1, "radiators": [
        \{"at": "a", "watts": 1200, "litres": 20}]},
      \{"name": "Café", "floor": 0, "area_m2": 18, "height_m": 3.2, "loss_w_per_k": 24,
        "radiators": [\{"at": "b", "watts": 2000}]},
      \{"name": "Studio", "floor": 2, "area_m2": 14, "radiators": [
        \{"at": "c", "watts": 1600, "litres": 4}]}]}
    """
  expect_report(source, """
    Willow House: -8 °C outside. Rooms start at 14 °C and are comfortable at 19 °C.

    Room     Floor  Comfortable after      °C at 150 min
    Laundry     -1  46 min → 74 min        26.4 → 23.5
    Café         0  80 min → 99 min        22.6 → 21.3
    Studio       2  only 10.9 °C → 85 min  10.9 → 21.3

    Radiator  Notch  Litres an hour  Water arrives (min:s)
    Laundry   3 → 1  145.7 → 56.6    0:19 → 0:24
    Café      3 → 1  69.0 → 50.7     0:39 → 0:37
    Studio    3 → 2  16.3 → 74.8     4:07 → 1:23

    Slowest room today: Studio, only 10.9 °C.
    Slowest room once balanced: Café, 99 min.
    Recommended: tighten 3 valves, as shown under Notch.

    """)
}

// Its rooms start comfortable, and the attic's water takes longer than the morning lasts.
const alder_json = """
  \{"name": "Alder House", "pump": \{"head_m": 1, "max_litres_per_hour": 400},
  "morning": \{"start_c": 21, "minutes": 40}, "valve_kv": [1.5],
  "pipes": [
    \{"from": "boiler", "to": "a", "length_m": 8, "bore_mm": 16},
    \{"from": "a", "to": "b", "length_m": 150, "bore_mm": 40}],
  "rooms": [
    \{"name": "Hall", "floor": 0, "area_m2": 16, "radiators": [\{"at": "a", "watts": 1500}]},
    \{"name": "Attic", "floor": 1, "area_m2": 16, "radiators": [\{"at": "b", "watts": 1500}]}]}
  """

test "a room that starts comfortable is cold if its water comes too late" with scenarios {
  expect_report(alder_json, """
    Alder House: -5 °C outside. Rooms start at 21 °C and are comfortable at 20 °C.

    Room   Floor  Comfortable after  °C at 40 min
    Hall       0  0 min              23.1
    Attic      1  only 17.0 °C       17.0

    Radiator  Notch  Litres an hour  Water arrives (min:s)
    Hall      1      148.9           0:21
    Attic     1      135.6           83:46

    Slowest room today: Attic, only 17.0 °C.
    Leave the valves as they are. No better setting was found.

    """)
}

test "a run that's refused prints no report, and changes no file" with scenarios {
  ring = alder_json.replace(
    `"bore_mm": 40}`,
    `"bore_mm": 40}, {"from": "b", "to": "boiler", "length_m": 20, "bore_mm": 16}`,
  )
  notes = "Bleed the attic radiator\n"
  logo = "<?xml version=\"1.0\"?>\n<svg xmlns=\"http://www.w3.org/2000/svg\"/>\n"
  files: List<(Text, Text)> = [
    ("ring.json", ring),
    ("alder.json", alder_json),
    ("notes.txt", notes),
    ("logo.svg", logo),
  ]
  (command, exit_code, reason) = each(
    ("ring.json notes.txt", 1, "makes a ring"),
    ("alder.json ./alder.json", 2, "the description"),
    ("alder.json logo.svg", 2, "logo.svg"),
  )
  with_tool(() => {
    for (name, contents) in files { write_file(name, contents) }
    refused = run_command(command)
    expect refused.exit_code == exit_code and refused.stdout == ""
    expect refused.stderr.contains(reason)
    for (name, contents) in files { expect read_file(name) == contents }
  })
}
