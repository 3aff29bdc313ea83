import ./samples { tower, tower_json, tower_with }

fn refusal(piece: Str, replacement: Str) -> Text {
  _ = tower_with(piece, replacement) catch e { return e.message }
  "accepted"
}

test "pipes are put in order, and defaults are filled in" {
  block = tower()
  expect block.pipes.map(pipe => (pipe.from, pipe.length_m)) == [(0, 8.0), (1, 3.0), (2, 12.0)]
  expect block.radiators.map(radiator => radiator.junction) == [1, 2, 3]
  expect block.notches == [8, 8, 8]
  expect block.rooms[2] == Room { name: "Top", floor: 2, volume_m3: 40.0, loss_w_per_k: 28.0 }
}

test "a room's radiators are numbered if it has several" {
  block = tower_with(`{"at": "c",`, `{"at": "boiler", "watts": 500, "notch": 2}, {"at": "c",`)
  expect block.radiators[2..].map(radiator => radiator.name)
    == ["Top, radiator 1", "Top, radiator 2"]
  expect block.notches == [8, 8, 2, 8]
}

test refusal {
  `"to": "c"`, `"to": "a"`             => `the pipe from "b" to "a" makes a ring. List only the supply pipes`
  `"to": "c"`, `"to": "b"`             => `the pipe from "b" to "b" makes a ring. List only the supply pipes`
  `"from": "b"`, `"from": "c"`         => `no water from "boiler" reaches the pipe from "c" to "c"`
  `"at": "c"`, `"at": "d"`             => `Top: no pipe leads to "d"`
  `"at": "c"`, `"at": "c", "notch": 0` => "Top: the notch must be 1 to 8"
  `"at": "c"`, `"at": "c", "notch": 9` => "Top: the notch must be 1 to 8"
  `"Mid"`, `"Low"`                     => `two rooms are named "Low"`
  `"Mid"`, `"a\nb"`                    => `line 8: "rooms[1].name": must be one line of text`
  `"bore_mm": 10`, `"bore_mm": 0.008`  => `line 3: "pipes[0].bore_mm": must be 1 to 1000`
}

test "other mistakes are named" {
  expect refusal(`"at": "c"`, `"at": "c", "notch": 2.5`).contains("notch")
  expect refusal(`"floor": 1`, `"floor": 1, "hieght_m": 3`).contains("hieght_m")
  expect refusal(`{"at": "c", "watts": 1400}`, "").contains("at least one radiator")
  expect refusal(`"pump"`, `"valve_kv": [2, 1], "pump"`).contains("tightest to the widest")
  expect refusal(`"pump"`, `"boiler": {"flow_c": 16}, "pump"`).contains("must be above")
}

test "a damaged file is read or refused, with no crash" (position: u16, new_byte: u8?) {
  var source = copy tower_json.bytes
  at = Int(position) % source.size
  if new_byte is some(byte) { source[at] = byte } else { source.truncate(at) }
  _ = parse(source.utf8_lossy()) catch e { expect not e.message.is_blank() }
}
