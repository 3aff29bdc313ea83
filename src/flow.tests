import ./samples { Branches, grown, tower }

test "one loop gives the flow that's worked out by hand" {
  // The drops at 1 m³/h are 19,620 Pa in the pump, 19,545 in the pipes and 100,000 in the valve.
  // The head is 19,620 Pa, so the flow is sqrt(19,620 / 139,165) m³/h.
  block = building.parse("""
    \{"name": "Hut", "pump": \{"head_m": 2, "max_litres_per_hour": 1000}, "valve_kv": [1],
    "pipes": [\{"from": "boiler", "to": "a", "length_m": 10, "bore_mm": 20}],
    "rooms": [\{"name": "A", "floor": 0, "area_m2": 9, "radiators": [\{"at": "a", "watts": 900}]}]}
    """)
  expect litres_per_hour(solve(block, [1]).radiators[0]).to_fixed(1) == "375.5"
}

test "tightening the lowest valve sends its water upstairs" {
  open = solve(tower(), [8, 8, 8]).radiators
  tight = solve(tower(), [3, 8, 8]).radiators
  expect open[0] > open[1] > open[2]
  expect tight[0] < open[0] and tight[1] > open[1] and tight[2] > open[2]
}

// This uses the textbook's formulas for each drop, and none of the solver's conductances.
test "around each radiator's loop, the pressure that's lost is what the pump gives" (
  branches: Branches,
) {
  block = grown(branches)
  flows = solve(block, block.notches)
  for r, radiator in block.radiators {
    var lost =
      1e5 * (F64(flows.radiators[r]) * 3.6e-6 / block.valve_kv[block.notches[r] - 1]).powi(2)
    var junction = radiator.junction
    while junction > 0 {
      pipe = block.pipes[junction - 1]
      bore = pipe.bore_mm / 1000.0
      speed = F64(flows.junctions[junction]) * 1e-9 / (pi * bore * bore / 4.0)
      lost += 2.0 * 0.05 * pipe.length_m / bore * 500.0 * speed * speed
      junction = pipe.from
    }

    load = F64(flows.junctions[0]) * 3.6e-3 / block.pump.max_litres_per_hour
    expect lost.is_near(9810.0 * block.pump.head_m * (1.0 - load * load), 5.0)
  }

  expect flows.junctions[0] == flows.radiators.sum()
}
