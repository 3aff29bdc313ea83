// The whole command's report, for each kind of advice.
import server/scenarios { CommandResult, run_command, write_file }
import ./houses { alder_json, mill_json, seized_mill_json, seized_mill_report }
import ./main { expect_report, with_tool }
import ./samples { tower_json }

const tower_report = """
  Tower: -5 °C outside. Rooms start at 16 °C and are comfortable at 20 °C.

  Room  Floor  Comfortable after      °C at 180 min
  Low       0  51 min → 76 min        25.9 → 23.6
  Mid       1  57 min → 80 min        25.2 → 23.3
  Top       2  only 17.4 °C → 92 min  17.4 → 22.6

  Radiator  Notch  Litres an hour  Water arrives (min:s)
  Low       8 → 5  135.2 → 62.9    0:22 → 0:32
  Mid       8 → 5  106.4 → 60.3    0:39 → 0:50
  Top       8      25.2 → 62.9     2:54 → 1:44

  Slowest room today: Top, only 17.4 °C.
  Slowest room once balanced: Top, 92 min.
  Recommended: tighten 2 valves, as shown under Notch.

  """

test "the report compares both mornings" with scenarios {
  with_tool(() => {
    expect run_command("tower.json out.svg") == CommandResult { stdout: tower_report }
  })
}

test "once the advice has been followed, the valves are left alone" with scenarios {
  with_tool(() => {
    write_file(
      "done.json",
      tower_json
        .replace(`"at": "a"`, `"at": "a", "notch": 5`)
        .replace(`"at": "b"`, `"at": "b", "notch": 5`),
    )
    printed = run_command("done.json out.svg").stdout
    expect printed.contains("Slowest room today: Top, 92 min.\nLeave the valves as they are.")
    expect not printed.contains("→")
  })
}

test "a description's optional fields reach the morning" with scenarios {
  source = """
    \{"name": "Willow House", "pump": \{"head_m": 2, "max_litres_per_hour": 250},
    "morning": \{"outside_c": -8, "start_c": 14, "comfortable_c": 19, "minutes": 150},
    "boiler": \{"flow_c": 65}, "valve_kv": [0.2, 0.5, 1.5],
    "pipes": [
      \{"from": "b", "to": "c", "length_m": 12, "bore_mm": 10, "loss_w_per_m_k": 0.8},
      \{"from": "boiler", "to": "a", "length_m": 6, "bore_mm": 16, "loss_w_per_m_k": 0},
      \{"from": "a", "to": "shed", "length_m": 9, "bore_mm": 12},
      \{"from": "a", "to": "b", "length_m": 4, "bore_mm": 12}],
    "rooms": [
      \{"name": "Laundry", "floor": -1, "area_m2": 12, "height_m": 2.1, "radiators": [
        \{"at": "a", "watts": 1200, "litres": 20}]},
      \{"name": "Café", "floor": 0, "area_m2": 18, "height_m": 3.2, "loss_w_per_k": 24,
        "radiators": [\{"at": "b", "watts": 2000}]},
      \{"name": "Studio", "floor": 2, "area_m2": 14, "radiators": [
        \{"at": "c", "watts": 1600, "litres": 4}]}]}
    """
  expect_report(source, """
    Willow House: -8 °C outside. Rooms start at 14 °C and are comfortable at 19 °C.

    Room     Floor  Comfortable after      °C at 150 min
    Laundry     -1  46 min → 74 min        26.4 → 23.5
    Café         0  80 min → 99 min        22.6 → 21.3
    Studio       2  only 10.9 °C → 85 min  10.9 → 21.3

    Radiator  Notch  Litres an hour  Water arrives (min:s)
    Laundry   3 → 1  145.7 → 56.6    0:19 → 0:24
    Café      3 → 1  69.0 → 50.7     0:39 → 0:37
    Studio    3 → 2  16.3 → 74.8     4:07 → 1:23

    Slowest room today: Studio, only 10.9 °C.
    Slowest room once balanced: Café, 99 min.
    Recommended: tighten 3 valves, as shown under Notch.

    """)
}

test "a room that starts comfortable is cold if its water comes too late" with scenarios {
  expect_report(alder_json, """
    Alder House: -5 °C outside. Rooms start at 21 °C and are comfortable at 20 °C.

    Room   Floor  Comfortable after  °C at 40 min
    Hall       0  0 min              23.1
    Attic      1  only 17.0 °C       17.0

    Radiator  Notch  Litres an hour  Water arrives (min:s)
    Hall      1      148.9           0:21
    Attic     1      135.6           83:46

    Slowest room today: Attic, only 17.0 °C.
    Leave the valves as they are. No better setting was found.

    """)
}

test "floors that have their own pipes are balanced" with scenarios {
  expect_report(samples.two_risers_json, """
    Two Risers: -5 °C outside. Rooms start at 16 °C and are comfortable at 20 °C.

    Room    Floor  Comfortable after  °C at 180 min
    Shop        0  125 min → 50 min   21.5 → 26.8
    Flat 1      1  46 min → 54 min    26.7 → 25.8
    Flat 2      2  51 min → 55 min    26.1 → 25.6

    Radiator  Notch  Litres an hour  Water arrives (min:s)
    Shop      4 → 7  42.2 → 123.0    13:37 → 4:47
    Flat 1    8 → 7  139.2 → 100.2   0:30 → 0:36
    Flat 2    8      118.2 → 100.9   0:43 → 0:48

    Slowest room today: Shop, 125 min.
    Slowest room once balanced: Flat 2, 55 min.
    Recommended: tighten 1 valve and open 1 valve, as shown under Notch.

    """)
}

test "a valve that's too tight today is opened" with scenarios {
  expect_report(mill_json, """
    Mill House: -5 °C outside. Rooms start at 16 °C and are comfortable at 20 °C.

    Room     Floor  Comfortable after      °C at 180 min
    Kitchen      0  39 min → 44 min        27.8 → 27.0
    Attic        1  only 11.8 °C → 48 min  11.8 → 26.5

    Radiator  Notch  Litres an hour  Water arrives (min:s)
    Kitchen   3      246.9 → 153.7   0:23 → 0:21
    Attic     1 → 3  8.2 → 129.8     4:47 → 0:38

    Slowest room today: Attic, only 11.8 °C.
    Slowest room once balanced: Attic, 48 min.
    Recommended: open 1 valve, as shown under Notch.

    """)
}

const elm_json = """
  \{"name": "Elm House", "pump": \{"head_m": 2, "max_litres_per_hour": 150},
  "pipes": [
    \{"from": "boiler", "to": "a", "length_m": 8, "bore_mm": 16},
    \{"from": "a", "to": "b", "length_m": 3, "bore_mm": 10},
    \{"from": "b", "to": "c", "length_m": 20, "bore_mm": 16}],
  "rooms": [
    \{"name": "Low", "floor": 0, "area_m2": 25, "radiators": [\{"at": "a", "watts": 2000}]},
    \{"name": "Mid", "floor": 1, "area_m2": 20, "radiators": [\{"at": "b", "watts": 2000}]},
    \{"name": "Top", "floor": 2, "area_m2": 20, "radiators": [\{"at": "c", "watts": 2400}]}]}
  """

test "the top floor isn't left cold when every room could be comfortable" with scenarios {
  expect_report(elm_json, """
    Elm House: -5 °C outside. Rooms start at 16 °C and are comfortable at 20 °C.

    Room  Floor  Comfortable after       °C at 180 min
    Low       0  88 min → 127 min        22.7 → 21.1
    Mid       1  only 19.4 °C → 162 min  19.4 → 20.3
    Top       2  only 12.3 °C → 170 min  12.3 → 20.2

    Radiator  Notch  Litres an hour  Water arrives (min:s)
    Low       8 → 6  98.7 → 66.0     0:41 → 0:42
    Mid       8 → 6  30.1 → 34.4     1:00 → 0:54
    Top       8 → 7  15.7 → 40.2     16:24 → 6:55

    Slowest room today: Top, only 12.3 °C.
    Slowest room once balanced: Top, 170 min.
    Recommended: tighten 3 valves, as shown under Notch.

    """)
}

test "a fixed valve stays as it is, however greedy" with scenarios {
  source = elm_json
    .replace(`"at": "a"`, `"at": "a", "fixed": true`)
    .replace(`"at": "b"`, `"at": "b", "fixed": false`)
  expect_report(source, """
    Elm House: -5 °C outside. Rooms start at 16 °C and are comfortable at 20 °C.

    Room  Floor  Comfortable after            °C at 180 min
    Low       0  88 min → 87 min              22.7
    Mid       1  only 19.4 °C → only 15.8 °C  19.4 → 15.8
    Top       2  only 12.3 °C → only 16.2 °C  12.3 → 16.2

    Radiator  Notch      Litres an hour  Water arrives (min:s)
    Low       8 (fixed)  98.7 → 101.2    0:41
    Mid       8 → 6      30.1 → 17.8     1:00 → 1:01
    Top       8          15.7 → 25.3     16:24 → 10:33

    Slowest room today: Top, only 12.3 °C.
    Slowest room once balanced: Mid, only 15.8 °C.
    Recommended: tighten 1 valve, as shown under Notch.

    """)
}

test "a fixed valve isn't opened, however cold its room" with scenarios {
  expect_report(seized_mill_json, seized_mill_report)
}

test "the top floor doesn't freeze to warm a room that's cold today" with scenarios {
  expect_report(samples.ash_json, """
    Ash House: -5 °C outside. Rooms start at 16 °C and are comfortable at 20 °C.

    Room  Floor  Comfortable after            °C at 180 min
    Low       0  81 min → 174 min             23.2 → 20.1
    Mid       1  only 16.5 °C → only 19.2 °C  16.5 → 19.2
    Top       2  only 9.3 °C → only 19.4 °C   9.3 → 19.4

    Radiator  Notch  Litres an hour  Water arrives (min:s)
    Low       8 → 4  66.4 → 25.8     1:00 → 1:01
    Mid       8 → 6  22.8 → 37.6     2:52 → 1:50
    Top       8      6.5 → 29.3      8:40 → 3:08

    Slowest room today: Top, only 9.3 °C.
    Slowest room once balanced: Mid, only 19.2 °C.
    Recommended: tighten 2 valves, as shown under Notch.

    """)
}

test "a room that's cold today may get colder, if the slowest gains" with scenarios {
  source = """
    \{"name": "Birch House", "pump": \{"head_m": 1, "max_litres_per_hour": 400},
    "boiler": \{"power_kw": 5},
    "pipes": [
      \{"from": "boiler", "to": "a", "length_m": 20, "bore_mm": 10},
      \{"from": "a", "to": "b", "length_m": 3, "bore_mm": 12},
      \{"from": "b", "to": "c", "length_m": 20, "bore_mm": 12}],
    "rooms": [
      \{"name": "Low", "floor": 0, "area_m2": 16, "radiators": [\{"at": "a", "watts": 1280}]},
      \{"name": "Mid", "floor": 1, "area_m2": 16, "radiators": [\{"at": "b", "watts": 1600}]},
      \{"name": "Top", "floor": 2, "area_m2": 20, "radiators": [\{"at": "c", "watts": 2400}]}]}
    """
  expect_report(source, """
    Birch House: -5 °C outside. Rooms start at 16 °C and are comfortable at 20 °C.

    Room  Floor  Comfortable after            °C at 180 min
    Low       0  125 min → 177 min            21.1 → 20.0
    Mid       1  only 19.2 °C → only 17.5 °C  19.2 → 17.5
    Top       2  only 8.1 °C → only 15.8 °C   8.1 → 15.8

    Radiator  Notch  Litres an hour  Water arrives (min:s)
    Low       8 → 6  51.8 → 39.0     1:06 → 1:08
    Mid       8 → 5  26.6 → 20.0     1:42 → 1:35
    Top       8      7.6 → 25.2      19:38 → 6:59

    Slowest room today: Top, only 8.1 °C.
    Slowest room once balanced: Top, only 15.8 °C.
    Recommended: tighten 2 valves, as shown under Notch.

    """)
}

const cedar_json = """
  \{"name": "Cedar House", "pump": \{"head_m": 2, "max_litres_per_hour": 200},
  "boiler": \{"power_kw": 3}, "valve_kv": [0.9, 1.5],
  "pipes": [
    \{"from": "boiler", "to": "a", "length_m": 3, "bore_mm": 12},
    \{"from": "a", "to": "b", "length_m": 3, "bore_mm": 10},
    \{"from": "b", "to": "c", "length_m": 8, "bore_mm": 12}],
  "rooms": [
    \{"name": "Low", "floor": 0, "area_m2": 25, "radiators": [\{"at": "a", "watts": 2500}]},
    \{"name": "Mid", "floor": 1, "area_m2": 10, "radiators": [\{"at": "b", "watts": 1000}]},
    \{"name": "Top", "floor": 2, "area_m2": 20, "radiators": [\{"at": "c", "watts": 1600}]}]}
  """

test "a notch off one valve is recommended, though another is about as greedy" with scenarios {
  expect_report(cedar_json, """
    Cedar House: -5 °C outside. Rooms start at 16 °C and are comfortable at 20 °C.

    Room  Floor  Comfortable after            °C at 180 min
    Low       0  148 min → 180 min            21.1 → 20.0
    Mid       1  171 min → 160 min            20.2 → 20.6
    Top       2  only 11.7 °C → only 12.9 °C  11.7 → 12.9

    Radiator  Notch  Litres an hour  Water arrives (min:s)
    Low       2 → 1  125.2 → 101.8   0:07
    Mid       2      40.5 → 54.8     0:22 → 0:18
    Top       2      17.2 → 23.3     3:32 → 2:38

    Slowest room today: Top, only 11.7 °C.
    Slowest room once balanced: Top, only 12.9 °C.
    Recommended: tighten 1 valve, as shown under Notch.

    """)
}

test "once that one valve has been turned, the valves are left alone" with scenarios {
  source = cedar_json.replace(`"watts": 2500`, `"watts": 2500, "notch": 1`)
  expect_report(source, """
    Cedar House: -5 °C outside. Rooms start at 16 °C and are comfortable at 20 °C.

    Room  Floor  Comfortable after  °C at 180 min
    Low       0  180 min            20.0
    Mid       1  160 min            20.6
    Top       2  only 12.9 °C       12.9

    Radiator  Notch  Litres an hour  Water arrives (min:s)
    Low       1      101.8           0:07
    Mid       2      54.8            0:18
    Top       2      23.3            2:38

    Slowest room today: Top, only 12.9 °C.
    Leave the valves as they are. No better setting was found.

    """)
}

test "every valve goes to one notch, where that warms the building" with scenarios {
  source = """
    \{"name": "Oak House", "pump": \{"head_m": 2, "max_litres_per_hour": 150},
    "valve_kv": [0.2, 0.5, 1.5],
    "pipes": [
      \{"from": "boiler", "to": "a", "length_m": 8, "bore_mm": 12},
      \{"from": "a", "to": "b", "length_m": 8, "bore_mm": 12},
      \{"from": "b", "to": "c", "length_m": 8, "bore_mm": 12}],
    "rooms": [
      \{"name": "Low", "floor": 0, "area_m2": 16, "radiators": [\{"at": "a", "watts": 1000}]},
      \{"name": "Mid", "floor": 1, "area_m2": 16, "radiators": [\{"at": "b", "watts": 2000}]},
      \{"name": "Top", "floor": 2, "area_m2": 16, "radiators": [\{"at": "c", "watts": 2000}]}]}
    """
  expect_report(source, """
    Oak House: -5 °C outside. Rooms start at 16 °C and are comfortable at 20 °C.

    Room  Floor  Comfortable after       °C at 180 min
    Low       0  125 min → 171 min       21.0 → 20.1
    Mid       1  131 min → 88 min        21.3 → 23.5
    Top       2  only 13.4 °C → 142 min  13.4 → 20.9

    Radiator  Notch  Litres an hour  Water arrives (min:s)
    Low       3 → 2  92.6 → 61.5     0:25 → 0:26
    Mid       3 → 2  29.0 → 37.7     1:44 → 1:14
    Top       3 → 2  12.3 → 30.8     6:09 → 3:00

    Slowest room today: Top, only 13.4 °C.
    Slowest room once balanced: Low, 171 min.
    Recommended: tighten 3 valves, as shown under Notch.

    """)
}

test "the cold rooms' valves go to one notch, and the comfortable room's stays" with scenarios {
  source = """
    \{"name": "Pine House", "pump": \{"head_m": 2, "max_litres_per_hour": 400},
    "boiler": \{"power_kw": 2.5}, "valve_kv": [0.2, 0.5, 1.5],
    "pipes": [
      \{"from": "boiler", "to": "a", "length_m": 8, "bore_mm": 12},
      \{"from": "a", "to": "b", "length_m": 8, "bore_mm": 12},
      \{"from": "b", "to": "c", "length_m": 8, "bore_mm": 12}],
    "rooms": [
      \{"name": "Low", "floor": 0, "area_m2": 16, "radiators": [\{"at": "a", "watts": 2000}]},
      \{"name": "Mid", "floor": 1, "area_m2": 16, "radiators": [\{"at": "b", "watts": 2000}]},
      \{"name": "Top", "floor": 2, "area_m2": 16, "radiators": [
        \{"at": "c", "watts": 2000, "notch": 2}]}]}
    """
  expect_report(source, """
    Pine House: -5 °C outside. Rooms start at 16 °C and are comfortable at 20 °C.

    Room  Floor  Comfortable after            °C at 180 min
    Low       0  174 min → 137 min            20.1 → 21.4
    Mid       1  only 17.3 °C → only 14.0 °C  17.3 → 14.0
    Top       2  only 11.2 °C → only 13.0 °C  11.2 → 13.0

    Radiator  Notch  Litres an hour  Water arrives (min:s)
    Low       3      165.5 → 191.8   0:14
    Mid       3 → 1  57.4 → 22.4     0:59 → 1:29
    Top       2 → 1  15.6 → 21.5     4:28 → 4:01

    Slowest room today: Top, only 11.2 °C.
    Slowest room once balanced: Top, only 13.0 °C.
    Recommended: tighten 2 valves, as shown under Notch.

    """)
}

test "the search goes on from a plain setting, which leaves a fixed valve alone" with scenarios {
  source = """
    \{"name": "Rowan House", "pump": \{"head_m": 2, "max_litres_per_hour": 150},
    "valve_kv": [0.2, 0.5, 1.5],
    "pipes": [
      \{"from": "boiler", "to": "a", "length_m": 8, "bore_mm": 12},
      \{"from": "a", "to": "b", "length_m": 8, "bore_mm": 12},
      \{"from": "b", "to": "c", "length_m": 8, "bore_mm": 12},
      \{"from": "c", "to": "d", "length_m": 3, "bore_mm": 12}],
    "rooms": [
      \{"name": "Low", "floor": 0, "area_m2": 16, "radiators": [\{"at": "a", "watts": 1000}]},
      \{"name": "Mid", "floor": 1, "area_m2": 16, "radiators": [\{"at": "b", "watts": 2000}]},
      \{"name": "Top", "floor": 2, "area_m2": 16, "radiators": [\{"at": "c", "watts": 1500}]},
      \{"name": "Attic", "floor": 3, "area_m2": 10, "radiators": [
        \{"at": "d", "watts": 1000, "fixed": true}]}]}
    """
  expect_report(source, """
    Rowan House: -5 °C outside. Rooms start at 16 °C and are comfortable at 20 °C.

    Room   Floor  Comfortable after            °C at 180 min
    Low        0  125 min → 178 min            21.0 → 20.0
    Mid        1  134 min → 115 min            21.2 → 22.0
    Top        2  only 10.9 °C → only 18.4 °C  10.9 → 18.4
    Attic      3  only 10.0 °C → only 17.9 °C  10.0 → 17.9

    Radiator  Notch      Litres an hour  Water arrives (min:s)
    Low       3 → 2      92.5 → 59.0     0:25
    Mid       3 → 2      28.5 → 30.3     1:44 → 1:11
    Top       3          8.0 → 25.5      5:58 → 2:31
    Attic     3 (fixed)  4.9 → 15.5      10:09 → 3:50

    Slowest room today: Attic, only 10.0 °C.
    Slowest room once balanced: Attic, only 17.9 °C.
    Recommended: tighten 2 valves, as shown under Notch.

    """)
}
