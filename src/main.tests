// These tests run the real main on a simulated machine.
import server/scenarios { CommandResult, run_command, write_file }
import ./samples { tower_json }

fn with_tool(scene: fn()) {
  scenarios.run(main, autostart: false, files: [("tower.json", tower_json)], scene)
}

test "a description is read, or refused with a reason" with scenarios {
  with_tool(() => {
    expect run_command("tower.json") == CommandResult { stdout: "Tower: 3 rooms\n" }
    expect run_command("x")
      == CommandResult { exit_code: 2, stderr: "heat-climbs: \"x\": no such file or folder\n" }
    write_file("bad.json", tower_json.replace("Mid", "Low"))
    expect run_command("bad.json")
      == CommandResult { exit_code: 1, stderr: "heat-climbs: two rooms are named \"Low\"\n" }
  })
}
