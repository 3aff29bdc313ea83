// These tests run the real main on a simulated machine.
import server/scenarios { CommandResult, read_file, run_command, write_file }
import ./samples { tower, tower_json }

fn with_tool(scene: fn()) {
  scenarios.run(main, autostart: false, files: [("tower.json", tower_json)], scene)
}

test "a missing or wrong description is refused with a reason" with scenarios {
  with_tool(() => {
    expect run_command("x out.svg")
      == CommandResult { exit_code: 2, stderr: "heat-climbs: \"x\": no such file or folder\n" }
    write_file("bad.json", tower_json.replace("Mid", "Low"))
    expect run_command("bad.json out.svg")
      == CommandResult { exit_code: 1, stderr: "heat-climbs: two rooms are named \"Low\"\n" }
  })
}

const tower_report = """
  Tower: -5 °C outside. Rooms start at 16 °C and are comfortable at 20 °C.

  Room  Floor  Comfortable after      °C at 180 min
  Low       0  51 min → 76 min        25.9 → 23.6
  Mid       1  57 min → 80 min        25.2 → 23.3
  Top       2  only 17.4 °C → 92 min  17.4 → 22.6

  Radiator  Notch  Litres an hour  Water arrives (min:s)
  Low       8 → 5  135.2 → 62.9    0:22 → 0:32
  Mid       8 → 5  106.4 → 60.3    0:39 → 0:50
  Top       8      25.2 → 62.9     2:54 → 1:44

  Slowest room today: Top, only 17.4 °C.
  Slowest room once balanced: Top, 92 min.
  Recommended: tighten 2 valves, as shown under Notch.

  """

test "the report compares both mornings" with scenarios {
  with_tool(() => {
    expect run_command("tower.json out.svg") == CommandResult { stdout: tower_report }
  })
}

test "once the advice has been followed, the valves are left alone" with scenarios {
  with_tool(() => {
    write_file(
      "done.json",
      tower_json
        .replace(`"at": "a"`, `"at": "a", "notch": 5`)
        .replace(`"at": "b"`, `"at": "b", "notch": 5`),
    )
    printed = run_command("done.json out.svg").stdout
    expect printed.contains("Slowest room today: Top, 92 min.\nLeave the valves as they are.")
    expect not printed.contains("→")
  })
}

test "the picture is saved, but never over the description" with scenarios {
  with_tool(() => {
    expect run_command("tower.json out.svg").exit_code == 0
    expect read_file("out.svg")?.starts_with("<svg ") == true
    expect read_file("out.svg") == picture.draw(tower(), balance.advise(tower()))
    expect run_command("tower.json ./tower.json") == CommandResult {
      exit_code: 2,
      stderr: "heat-climbs: the picture would overwrite the description\n",
    }

    expect run_command("out.svg tower.json").exit_code == 1
    expect read_file("tower.json") == tower_json
    expect run_command("tower.json nowhere/out.svg").exit_code == 2
  })
}
