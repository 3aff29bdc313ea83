// Runs the real main on a simulated machine. This file tests its refusals, and has the helpers that
// main_advice, main_round, main_visits and main_saving use to test the rest.
import server/scenarios { CommandResult, read_file, run_command, write_file }
import ./houses { alder_json, mill_json }
import ./samples { tower_json }

test "a missing or wrong description is refused with a reason" with scenarios {
  with_tool(() => {
    expect run_command("x out.svg")
      == CommandResult { exit_code: 2, stderr: "heat-climbs: \"x\": no such file or folder\n" }
    write_file("bad.json", tower_json.replace("Mid", "Low"))
    expect run_command("bad.json out.svg")
      == CommandResult { exit_code: 1, stderr: "heat-climbs: two rooms are named \"Low\"\n" }
  })
}

test "a valve that's said to be fixed by any other word is a mistake" with scenarios {
  with_tool(() => {
    write_file("bad.json", mill_json.replace(`"at": "hall"`, `"at": "hall", "fixed": "yes"`))
    expect run_command("bad.json out.svg") == CommandResult {
      exit_code: 1,
      stderr: "heat-climbs: line 7: \"rooms[0].radiators[0].fixed\": must be true or false\n",
    }
  })
}

test "a run that's refused prints no report, and changes no file" with scenarios {
  ring = alder_json.replace(
    `"bore_mm": 40}`,
    `"bore_mm": 40}, {"from": "b", "to": "boiler", "length_m": 20, "bore_mm": 16}`,
  )
  notes = "Bleed the attic radiator\n"
  logo = "<?xml version=\"1.0\"?>\n<svg xmlns=\"http://www.w3.org/2000/svg\"/>\n"
  files: List<(Text, Text)> = [
    ("ring.json", ring),
    ("alder.json", alder_json),
    ("notes.txt", notes),
    ("logo.svg", logo),
  ]
  (command, exit_code, reason) = each(
    ("ring.json notes.txt", 1, "makes a ring"),
    ("alder.json ./alder.json", 2, "the description"),
    ("alder.json logo.svg", 2, "logo.svg"),
  )
  with_tool(() => {
    for (name, contents) in files { write_file(name, contents) }
    refused = run_command(command)
    expect refused.exit_code == exit_code and refused.stdout == ""
    expect refused.stderr.contains(reason)
    for (name, contents) in files { expect read_file(name) == contents }
  })
}

pub fn with_tool(scene: fn()) {
  scenarios.run(main, autostart: false, files: [("tower.json", tower_json)], scene)
}

pub fn expect_report(source: Str, stdout: Str) {
  with_tool(() => {
    write_file("building.json", source)
    expect run_command("building.json morning.svg") == CommandResult { stdout }
  })
}

// Expects this report with --round and the other options. Without --round, the report has to lack
// just the table, and the picture has to be the same. Returns that picture.
pub fn expect_round(source: Str, stdout: Str, options: Str = "") -> Text {
  var svg = ""
  with_tool(() => {
    write_file("building.json", source)
    expect run_command("building.json listed.svg {options} --round") == CommandResult { stdout }
    expect run_command("building.json plain.svg {options}")
      == CommandResult { stdout: stdout.cut_text("\nVisit  ").0 }
    svg = read_file("listed.svg") else panic("no picture")
    expect read_file("plain.svg") == svg
  })

  svg
}
