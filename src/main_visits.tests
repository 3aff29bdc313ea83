// The whole command, with --visits.
import json
import server/scenarios { read_file, run_command, write_file }
import ./houses {
  fir_json, fir_round, hazel_json, larch_json, seized_mill_json, seized_mill_report,
}
import ./main { expect_round, with_tool }
import ./samples { maple_json }

test "one visit is shown, and compared with the whole round" with scenarios {
  stdout = """
    Fir House: -5 °C outside. Rooms start at 16 °C and are comfortable at 20 °C.

    Room  Floor  Comfortable after          °C at 180 min
    Low       0  39 min → 80 min            29.1 → 24.0
    Mid       1  100 min → 53 min           22.3 → 26.0
    Top       2  only 6.2 °C → only 9.4 °C  6.2 → 9.4

    Radiator  Notch  Litres an hour  Water arrives (min:s)
    Low       3 → 1  82.7 → 26.8     1:09 → 1:12
    Mid       3      32.0 → 77.6     2:40 → 1:50
    Top       1      3.9 → 9.4       37:35 → 16:13

    Slowest room today: Top, only 6.2 °C.
    Slowest room once balanced: Top, only 9.4 °C.
    Recommended: tighten 1 valve, as shown under Notch.
    That's 1 of 3 visits. Slowest room after all 3: Top, only 19.4 °C.

    Visit  Room  Notch  Slowest room then  May stop
        1  Low   3 → 1  Top, only 9.4 °C   yes

    """
  svg = expect_round(fir_json, stdout, "--visits 1")
  expect svg.contains(">After tightening 1 valve<")
}

test "only the shorter advice's visits are listed" with scenarios {
  stdout = """
    Hazel House: -5 °C outside. Rooms start at 16 °C and are comfortable at 20 °C.

    Room  Floor  Comfortable after           °C at 180 min
    Low       0  37 min → 62 min             29.5 → 25.9
    Mid       1  only 17.9 °C → 103 min      17.9 → 21.9
    Top       2  only 6.5 °C → only 17.2 °C  6.5 → 17.2

    Radiator         Notch      Litres an hour  Water arrives (min:s)
    Low, radiator 1  2 → 1      60.2 → 26.4     0:40 → 0:41
    Low, radiator 2  2 → 1      60.2 → 26.4     0:40 → 0:41
    Mid, radiator 1  1 (fixed)  2.9 → 7.9       1:12 → 0:51
    Mid, radiator 2  2          21.7 → 59.0     1:12 → 0:51
    Top              1 → 2      2.8 → 25.1      20:44 → 3:01

    Slowest room today: Top, only 6.5 °C.
    Slowest room once balanced: Top, only 17.2 °C.
    Recommended: tighten 2 valves and open 1 valve, as shown under Notch.
    That's 2 of 3 visits. Slowest room after all 3: Mid, 105 min.

    Visit  Room  Notch         Slowest room then  May stop
        1  Low   2 → 1, 2 → 1  Top, only 10.5 °C  yes
        2  Top   1 → 2         Top, only 17.2 °C  yes

    """
  svg = expect_round(hazel_json, stdout, "--visits 2")
  expect svg.contains(">After turning 3 valves<")
}

test "a fourth visit that gains nothing isn't recommended" with scenarios {
  set_time_limit(120s)
  source = """
    \{"name": "Beech House", "morning": \{"outside_c": -2, "start_c": 15, "minutes": 180},
    "pump": \{"head_m": 4, "max_litres_per_hour": 360}, "boiler": \{"flow_c": 70, "power_kw": 15.0},
    "pipes": [
      \{"from": "c0", "to": "c1", "length_m": 5, "bore_mm": 20},
      \{"from": "r1f0", "to": "r1f1", "length_m": 3, "bore_mm": 12},
      \{"from": "r1f1", "to": "r1f2", "length_m": 3, "bore_mm": 20},
      \{"from": "c0", "to": "r0f0", "length_m": 3, "bore_mm": 12},
      \{"from": "c1", "to": "r1f0", "length_m": 3, "bore_mm": 25},
      \{"from": "boiler", "to": "c0", "length_m": 3, "bore_mm": 25},
      \{"from": "r0f1", "to": "r0f2", "length_m": 3, "bore_mm": 12},
      \{"from": "r0f0", "to": "r0f1", "length_m": 3, "bore_mm": 12}],
    "rooms": [
      \{"name": "Flat 0A", "floor": 0, "area_m2": 30, "radiators": [
        \{"at": "r0f0", "watts": 3861}]},
      \{"name": "Flat 1A", "floor": 1, "area_m2": 20, "radiators": [
        \{"at": "r0f1", "watts": 1676}]},
      \{"name": "Flat 2A", "floor": 2, "area_m2": 13, "radiators": [
        \{"at": "r0f2", "watts": 1592, "notch": 6}]},
      \{"name": "Flat 0B", "floor": 0, "area_m2": 10, "radiators": [
        \{"at": "r1f0", "watts": 918}]},
      \{"name": "Flat 1B", "floor": 1, "area_m2": 27, "radiators": [
        \{"at": "r1f1", "watts": 2826}]},
      \{"name": "Flat 2B", "floor": 2, "area_m2": 18, "radiators": [
        \{"at": "r1f2", "watts": 1501}]}]}
    """
  stdout = """
    Beech House: -2 °C outside. Rooms start at 15 °C and are comfortable at 20 °C.

    Room     Floor  Comfortable after      °C at 180 min
    Flat 0A      0  77 min → 101 min       25.6 → 23.5
    Flat 1A      1  157 min → 102 min      20.5 → 22.8
    Flat 2A      2  only 17.0 °C → 87 min  17.0 → 24.6
    Flat 0B      0  49 min → 86 min        28.0 → 24.1
    Flat 1B      1  124 min → 81 min       21.8 → 24.9
    Flat 2B      2  121 min → 87 min       21.8 → 23.9

    Radiator  Notch  Litres an hour  Water arrives (min:s)
    Flat 0A   8 → 6  74.4 → 57.2     0:26 → 0:25
    Flat 1A   8 → 7  37.2 → 59.5     0:51 → 0:39
    Flat 2A   6      12.3 → 32.8     2:31 → 1:17
    Flat 0B   8 → 4  133.4 → 33.5    1:05 → 1:12
    Flat 1B   8      49.1 → 84.0     1:18 → 1:20
    Flat 2B   8      46.1 → 79.0     2:32 → 2:03

    Slowest room today: Flat 2A, only 17.0 °C.
    Slowest room once balanced: Flat 1A, 102 min.
    Recommended: tighten 3 valves, as shown under Notch.
    That's 3 of 5 visits. Slowest room after all 5: Flat 1A, 95 min.

    Visit  Room     Notch  Slowest room then  May stop
        1  Flat 0A  8 → 6  Flat 2A, 172 min   yes
        2  Flat 0B  8 → 4  Flat 2A, 116 min   yes
        3  Flat 1A  8 → 7  Flat 1A, 102 min   yes

    """
  svg = expect_round(source, stdout, "--visits 4")
  expect svg.contains(">After tightening 3 valves<")
}

test "visits count rooms, and not valves" with scenarios {
  source = """
    \{"name": "Yew House", "morning": \{"outside_c": 3, "start_c": 16, "minutes": 120},
    "pump": \{"head_m": 4, "max_litres_per_hour": 480},
    "pipes": [
      \{"from": "c0", "to": "r0f0", "length_m": 3, "bore_mm": 12},
      \{"from": "r0f2", "to": "r0f3", "length_m": 3, "bore_mm": 12},
      \{"from": "r0f1", "to": "r0f2", "length_m": 3, "bore_mm": 12},
      \{"from": "r0f0", "to": "r0f1", "length_m": 3, "bore_mm": 16},
      \{"from": "boiler", "to": "c0", "length_m": 3, "bore_mm": 25}],
    "rooms": [
      \{"name": "Flat 0A", "floor": 0, "area_m2": 30, "radiators": [
        \{"at": "r0f0", "watts": 1417}, \{"at": "r0f0", "watts": 1838}]},
      \{"name": "Flat 1A", "floor": 1, "area_m2": 18, "radiators": [
        \{"at": "r0f1", "watts": 1157}, \{"at": "r0f1", "watts": 690}]},
      \{"name": "Flat 2A", "floor": 2, "area_m2": 10, "radiators": [
        \{"at": "r0f2", "watts": 716}]},
      \{"name": "Flat 3A", "floor": 3, "area_m2": 12, "radiators": [
        \{"at": "r0f3", "watts": 1413}]}]}
    """
  stdout = """
    Yew House: 3 °C outside. Rooms start at 16 °C and are comfortable at 20 °C.

    Room     Floor  Comfortable after      °C at 120 min
    Flat 0A      0  32 min → 43 min        28.6 → 26.4
    Flat 1A      1  36 min → 47 min        27.3 → 25.5
    Flat 2A      2  84 min → 45 min        21.5 → 24.7
    Flat 3A      3  only 19.9 °C → 35 min  19.9 → 28.3

    Radiator             Notch  Litres an hour  Water arrives (min:s)
    Flat 0A, radiator 1  8 → 4  117.5 → 46.7    0:18 → 0:19
    Flat 0A, radiator 2  8 → 5  117.5 → 72.2    0:18 → 0:19
    Flat 1A, radiator 1  8 → 4  59.4 → 40.2     0:32 → 0:28
    Flat 1A, radiator 2  8 → 3  59.4 → 25.6     0:32 → 0:28
    Flat 2A              8      25.6 → 118.0    1:02 → 0:35
    Flat 3A              8      15.6 → 71.9     2:21 → 0:52

    Slowest room today: Flat 3A, only 19.9 °C.
    Slowest room once balanced: Flat 1A, 47 min.
    Recommended: tighten 4 valves, as shown under Notch.
    That's 2 of 4 visits. Slowest room after all 4: Flat 1A, 45 min.

    Visit  Room     Notch         Slowest room then  May stop
        1  Flat 0A  8 → 4, 8 → 5  Flat 3A, 61 min    yes
        2  Flat 1A  8 → 4, 8 → 3  Flat 1A, 47 min    yes

    """
  svg = expect_round(source, stdout, "--visits 3")
  expect svg.contains(">After tightening 4 valves<")
}

test "a visit that helps the slowest room isn't recommended if it leaves another cold"
    with scenarios {
  stdout = """
    Larch House: -5 °C outside. Rooms start at 16 °C and are comfortable at 20 °C.

    Room  Floor  Comfortable after  °C at 180 min
    Low       0  59 min             25.5
    Mid       1  108 min            21.7
    Top       2  only 7.7 °C        7.7

    Radiator  Notch  Litres an hour  Water arrives (min:s)
    Low       3      85.1            0:07
    Mid       3      32.3            0:30
    Top       3      6.0             16:16

    Slowest room today: Top, only 7.7 °C.
    Leave the valves as they are. No better setting was found in so few visits.
    That's 0 of 2 visits. Slowest room after all 2: Top, 151 min.

    """
  svg = expect_round(larch_json, stdout, "--visits 1")
  expect svg.contains(">Too few visits to help, but all 2 would<")
}

test "visits that make the morning worse aren't recommended, or listed" with scenarios {
  with_tool(() => {
    write_file("maple.json", maple_json)
    expect run_command("maple.json out.svg --visits 2 --round").stdout.ends_with("""
      Slowest room today: Top, 107 min.
      Leave the valves as they are. No better setting was found in so few visits.
      That's 0 of 3 visits. Slowest room after all 3: Top, 80 min.

      """)
  })
}

test "the picture says that the whole round would help, where a few visits can't" with scenarios {
  stdout = """
    Maple House: -5 °C outside. Rooms start at 16 °C and are comfortable at 20 °C.

    Room    Floor  Comfortable after  °C at 180 min
    Shop        0  56 min             25.9
    Office      0  56 min             25.9
    Top         1  107 min            21.8

    Radiator  Notch  Litres an hour  Water arrives (min:s)
    Shop      2      77.8            0:31
    Office    2      77.8            0:31
    Top       2      34.0            0:56

    Slowest room today: Top, 107 min.
    Leave the valves as they are. No better setting was found in so few visits.
    That's 0 of 3 visits. Slowest room after all 3: Top, 80 min.

    """
  svg = expect_round(maple_json, stdout, "--visits 2")
  expect svg.contains(">Too few visits to help, but all 3 would<")
}

test "however few the visits, the picture says that no change is recommended only if none is" (
  seed: u64,
) with scenarios {
  with_tool(() => {
    write_file("building.json", json.encode(samples.badly_set(seed)))
    (_, rows) = run_command("building.json out.svg --round").stdout.cut_text("May stop\n")
    total = rows?.count("\n") else 0
    for most in 1..=2 {
      helps = run_command("building.json out.svg --visits {most}").stdout.contains("Recommended:")
      svg = read_file("out.svg") else panic("no picture")
      expect svg.contains(">No change is recommended<") == (total == 0)
      expect svg.contains(">After ") == helps
      expect svg.contains(">Too few visits to help, but all {total} would<")
        == (total > 0 and not helps)
    }
  })
}

test "a limit that the whole round keeps changes nothing, however large" with scenarios {
  set_time_limit(120s)
  most = each("3", "4", "100000000000000000000")
  limited = expect_round(fir_json, fir_round, "--visits {most}")
  expect limited == expect_round(fir_json, fir_round)
}

test "with nothing to turn, a limit changes nothing" with scenarios {
  limited = expect_round(seized_mill_json, seized_mill_report, "--visits 2")
  expect limited == expect_round(seized_mill_json, seized_mill_report)
}

test "a limit that isn't a whole number from 1 up is a wrong command" with scenarios {
  most = each("0", "two", "-1", "1.5", "1e2", "", "--round")
  with_tool(() => {
    refused = run_command("tower.json out.svg --visits {most}")
    expect refused.exit_code == 2 and refused.stdout == "" and refused.stderr.contains("--visits")
    expect read_file("out.svg") is none
  })
}
