import ./samples { Branches, tower, tower_json, tower_with }

fn refusal(piece: Str, replacement: Str) -> Text {
  _ = tower_with(piece, replacement) catch e { return e.message }
  "accepted"
}

test "pipes are put in order, and defaults are filled in" {
  block = tower()
  expect block.pipes.map(pipe => (pipe.from, pipe.length_m)) == [(0, 8.0), (1, 3.0), (2, 12.0)]
  expect block.radiators.map(radiator => radiator.junction) == [1, 2, 3]
  expect block.notches == [8, 8, 8]
  expect block.rooms[2] == Room { name: "Top", floor: 2, volume_m3: 40.0, loss_w_per_k: 28.0 }
}

test "a room's radiators are numbered if it has several" {
  block = tower_with(`{"at": "c",`, `{"at": "boiler", "watts": 500, "notch": 2}, {"at": "c",`)
  expect block.radiators[2..].map(radiator => radiator.name)
    == ["Top, radiator 1", "Top, radiator 2"]
  expect block.notches == [8, 8, 2, 8]
}

test "stated sizes are used in place of the usual ones" {
  block = tower_with(
    `"radiators": [{"at": "c",`,
    `"height_m": 3, "loss_w_per_k": 11, "radiators": [{"litres": 2, "at": "c",`,
  )
  expect block.rooms[2] == Room { name: "Top", floor: 2, volume_m3: 48.0, loss_w_per_k: 11.0 }
  expect block.radiators.map(radiator => radiator.litres.to_fixed(1)) == ["8.4", "8.4", "2.0"]
}

test "each radiator is in the room, and at the end of the pipes, that it was described with" (
  branches: Branches,
) {
  described = samples.describe(branches, 0.7)
  block = Building.new(described)
  var r = 0
  for room in described.rooms {
    for fitted in room.radiators {
      radiator = block.radiators[r]
      expect block.rooms[radiator.room].name == room.name
      expect radiator.watts == fitted.watts and block.notches[r] == fitted.notch
      expect radiator.is_fixed == fitted.fixed

      // Walk back to the boiler, by name and by number together.
      var name = fitted.at, junction = radiator.junction
      while described.pipes.first_where(pipe => pipe.to == name) is some(listed) {
        pipe = block.pipes[junction - 1]
        expect (pipe.length_m, pipe.bore_mm) == (listed.length_m, listed.bore_mm)
        expect pipe.loss_w_per_m_k == 0.7
        name = listed.from
        junction = pipe.from
      }

      expect junction == 0
      r += 1
    }
  }

  expect r == block.radiators.size
}

test refusal {
  `"to": "c"`, `"to": "a"`             => `the pipe from "b" to "a" makes a ring. List only the supply pipes`
  `"to": "c"`, `"to": "b"`             => `the pipe from "b" to "b" makes a ring. List only the supply pipes`
  `"from": "b"`, `"from": "c"`         => `no water from "boiler" reaches the pipe from "c" to "c"`
  `"at": "c"`, `"at": "d"`             => `Top: no pipe leads to "d"`
  `"at": "c"`, `"at": "c", "notch": 0` => "Top: the notch must be 1 to 8"
  `"at": "c"`, `"at": "c", "notch": 9` => "Top: the notch must be 1 to 8"
  `"Mid"`, `"Low"`                     => `two rooms are named "Low"`
  `"Mid"`, `"a\nb"`                    => `line 8: "rooms[1].name": must be one line of text`
  `"bore_mm": 10`, `"bore_mm": 0.008`  => `line 3: "pipes[0].bore_mm": must be 1 to 1000`
}

test "other mistakes are named" {
  expect refusal(`"at": "c"`, `"at": "c", "notch": 2.5`).contains("notch")
  expect refusal(`"floor": 1`, `"floor": 1, "hieght_m": 3`).contains("hieght_m")
  expect refusal(`{"at": "c", "watts": 1400}`, "").contains("at least one radiator")
  expect refusal(`"pump"`, `"valve_kv": [2, 1], "pump"`).contains("tightest to the widest")
  expect refusal(`"pump"`, `"boiler": {"flow_c": 16}, "pump"`).contains("must be above")
}

test "only true or false says whether a valve is fixed" {
  expect refusal(`"at": "c"`, `"at": "c", "fixed": ` + each(`"yes"`, `"true"`, "1"))
    == `line 9: "rooms[2].radiators[0].fixed": must be true or false`
  expect refusal(`"at": "c"`, `"at": "c", "fixed": null`)
    == `line 9: "rooms[2].radiators[0].fixed": is null`
}

test "a damaged file is read or refused, with no crash" (position: u16, new_byte: u8?) {
  var source = copy tower_json.bytes
  at = Int(position) % source.size
  if new_byte is some(byte) { source[at] = byte } else { source.truncate(at) }
  _ = parse(source.utf8_lossy()) catch e { expect not e.message.is_blank() }
}
