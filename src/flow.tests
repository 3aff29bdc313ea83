import ./samples { Branches, grown, tower }

test "one loop gives the flow that's worked out by hand" {
  // The drops at 1 m³/h are 19,620 Pa in the pump, 19,545 in the pipes and 100,000 in the valve.
  // The head is 19,620 Pa, so the flow is sqrt(19,620 / 139,165) m³/h.
  block = building.parse("""
    \{"name": "Hut", "pump": \{"head_m": 2, "max_litres_per_hour": 1000}, "valve_kv": [1],
    "pipes": [\{"from": "boiler", "to": "a", "length_m": 10, "bore_mm": 20}],
    "rooms": [\{"name": "A", "floor": 0, "area_m2": 9, "radiators": [\{"at": "a", "watts": 900}]}]}
    """)
  expect litres_per_hour(solve(block, [1]).radiators[0]).to_fixed(1) == "375.5"
}

test "tightening the lowest valve sends its water upstairs" {
  open = solve(tower(), [8, 8, 8]).radiators
  tight = solve(tower(), [3, 8, 8]).radiators
  expect open[0] > open[1] > open[2]
  expect tight[0] < open[0] and tight[1] > open[1] and tight[2] > open[2]
}

// The share of the pump's head that radiator r's loop would need, if the radiators took these
// flows. This uses the textbook's formulas for each drop, and none of the solver's conductances.
fn head_needed(block: Building, microlitres: [F64], r: Int) -> F64 {
  var needed = 1e5 * (microlitres[r] * 3.6e-6 / block.valve_kv[block.notches[r] - 1]).powi(2)
  for p in pipes_to(block, r) {
    pipe = block.pipes[p]
    beyond = List.filled_by(microlitres.size, other => {
      if pipes_to(block, other).has(p) { microlitres[other] } else { 0.0 }
    })

    bore = pipe.bore_mm / 1000.0
    speed = beyond.sum() * 1e-9 / (pi * bore * bore / 4.0)
    needed += 2.0 * 0.05 * pipe.length_m / bore * 500.0 * speed * speed
  }

  load = microlitres.sum() * 3.6e-3 / block.pump.max_litres_per_hour
  needed / (9810.0 * block.pump.head_m) + load * load
}

fn pipes_to(block: Building, r: Int) -> List<Int> {
  var found = List<Int>(), junction = block.radiators[r].junction
  while junction > 0 {
    found.push(junction - 1)
    junction = block.pipes[junction - 1].from
  }

  found
}

// Flows are rounded to the microlitre. So a hair less water has to leave some head over, and a hair
// more has to need more than there is. A radiator only goes without if it's due less than that
// hair.
fn check_pressures(block: Building) {
  flows = solve(block, block.notches)
  less = flows.radiators.map(flow => max(F64(flow) - 0.501, 0.0))
  more = flows.radiators.map(flow => F64(flow) + 0.501)
  for r in 0..block.radiators.size {
    expect head_needed(block, less, r) <= 1.0 <= head_needed(block, more, r)
  }

  expect flows.junctions[0] == flows.radiators.sum()
}

test "around each radiator's loop, the pressure that's lost is what the pump gives" (
  branches: Branches,
) {
  check_pressures(grown(branches))
}

test "the pressures add up where rounding a trickle is worth over 5 pascals" {
  trickles = [(0, 0, 4), (0, 166, 0), (217, 0, 4), (0, 41, 0), (0, 166, 0)].map(
    ((from, at, length)) => samples.Branch {
      from: u8(from),
      at: u8(at),
      length,
      bore: 0,
      power: 0,
      closed: 6,
      room: 0,
    }
  )
  check_pressures(grown(trickles))
}

test "the pressures add up with any numbers that the file allows" (numbers: samples.Numbers) {
  check_pressures(samples.extreme(numbers))
}
