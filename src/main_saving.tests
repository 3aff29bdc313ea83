// The whole command, and which files its picture replaces.
import server/scenarios { CommandResult, read_file, run_command, write_file }
import ./balance
import ./job { Job }
import ./main { with_tool }
import ./picture
import ./samples { tower, tower_json }

test "the picture is saved, but never over the description" with scenarios {
  with_tool(() => {
    expect run_command("tower.json out.svg").exit_code == 0
    expect read_file("out.svg")?.starts_with("<svg ") == true
    expect read_file("out.svg") == picture.draw(tower(), Job.new(tower(), balance.advise(tower())))
    expect run_command("tower.json ./tower.json") == CommandResult {
      exit_code: 2,
      stderr: "heat-climbs: \"./tower.json\": the picture would overwrite the description\n",
    }

    expect run_command("out.svg tower.json").exit_code == 1
    expect read_file("tower.json") == tower_json
    expect run_command("tower.json nowhere/out.svg").exit_code == 2
  })
}

const west_report = """
  West House: -5 °C outside. Rooms start at 16 °C and are comfortable at 20 °C.

  Room               Floor  Comfortable after  °C at 180 min
  MAIN BEDROOM WEST      0  36 min             28.2

  Radiator           Notch  Litres an hour  Water arrives (min:s)
  MAIN BEDROOM WEST  8      304.6           0:00

  Slowest room today: MAIN BEDROOM WEST, 36 min.
  Leave the valves as they are. No better setting was found.

  """

const east_report = """
  East House: -5 °C outside. Rooms start at 16 °C and are comfortable at 20 °C.

  Room                  Floor  Comfortable after      °C at 180 min
  Living room, Flat 0A      0  36 min → 61 min        28.1 → 25.1
  Living room, Flat 1A      1  77 min → 66 min        23.6 → 24.6
  Living room, Flat 2A      2  only 18.2 °C → 62 min  18.2 → 24.9

  Radiator              Notch  Litres an hour  Water arrives (min:s)
  Living room, Flat 0A  3 → 1  275.1 → 71.6    0:00
  Living room, Flat 1A  3 → 2  62.5 → 71.9     1:14 → 0:40
  Living room, Flat 2A  3      26.6 → 91.7     3:17 → 1:16

  Slowest room today: Living room, Flat 2A, only 18.2 °C.
  Slowest room once balanced: Living room, Flat 1A, 66 min.
  Recommended: tighten 2 valves, as shown under Notch.

  """

test "the picture replaces an earlier one, but not another building's description" with scenarios {
  with_tool(() => {
    write_file("east.json", samples.east_json)
    write_file("west.json", samples.west_json)
    write_file("morning.svg", "")
    expect run_command("east.json west.json") == CommandResult {
      exit_code: 2,
      stderr: "heat-climbs: \"west.json\": the picture would overwrite a file that isn't an SVG\n",
    }

    expect run_command("west.json morning.svg") == CommandResult { stdout: west_report }
    expect read_file("morning.svg")?.contains("West House") == true
    expect run_command("east.json morning.svg") == CommandResult { stdout: east_report }
    expect read_file("morning.svg")?.contains("East House") == true
  })
}

test "whatever its name, a file is replaced only if it's empty or begins with <svg" (rest: List<u8>)
    with scenarios {
  name = each("out.svg", "notes")
  with_tool(() => {
    write_file(
      "brief.json",
      samples.west_json.replace(`"pump"`, `"morning": {"minutes": 1}, "pump"`),
    )
    for start in ["", "<sv", "<svg", "<SVG", " <svg", "<?xml?><svg"] {
      held = concat([start, rest])
      write_file(name, held)
      ran = run_command("brief.json {name}")
      if held.is_empty() or held.starts_with("<svg") {
        expect ran.exit_code == 0 and read_file(name)?.contains("West House") == true
      } else {
        expect ran.exit_code == 2 and ran.stdout == "" and ran.stderr.contains(name)
        expect scenarios.read_file_bytes(name) == held
      }
    }
  })
}
