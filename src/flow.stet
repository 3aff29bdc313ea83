// Solves how the pump's flow divides among the radiators.
//
// Every part passes `conductance * sqrt(pressure drop)`, in SI units. So the parts of a tree
// combine in series and in parallel, and the answer needs no iteration.
import math { pi }
import ./building { Building }
import ./description { Amount, Pump }

const water_kg_per_m3 = 1000.0
const pascals_per_metre_of_head = 9810.0
const pascals_per_bar = 1e5

// Darcy's factor for small steel pipe, with an allowance for bends and tees.
const friction_factor = 0.05

// Flows are whole microlitres a second, so that they add up exactly.
pub data Flows {
  junctions: List<Int>,  // This is what enters each junction. The first is the pump's whole flow.
  radiators: List<Int>,
}

pub fn litres_per_hour(flow: Int) -> F64 { F64(flow) * 3600.0 / 1e6 }

pub fn cross_section_m2(pipe: building.Pipe) -> F64 {
  radius_m = pipe.bore_mm / 2000.0
  pi * (radius_m * radius_m)
}

// What a junction gives to the first `count` radiators.
pub spec fn to_radiators(block: Building, flows: [Int], junction: Int, count: Int) -> Int {
  range_list(0, count).sum(r => {
    if block.radiators.get(r)?.junction == junction { flows.get(r) else 0 } else { 0 }
  })
}

// What a junction gives to the pipes from `first` on.
pub spec fn to_pipes(block: Building, entering: [Int], junction: Int, first: Int) -> Int {
  range_list(first, block.pipes.size).sum(p => {
    if block.pipes.get(p)?.from == junction { entering.get(p + 1) else 0 } else { 0 }
  })
}

// The water that enters each junction equals the water that leaves it.
pub spec fn is_conserved(block: Building, flows: Flows) -> Bool {
  flows.junctions.size == block.pipes.size + 1
    and flows.radiators.size == block.radiators.size
    and every junction, entering in flows.junctions {
      entering
        == to_radiators(block, flows.radiators, junction, block.radiators.size)
          + to_pipes(block, flows.junctions, junction, 0)
    }
}

// No water runs backward.
pub spec fn runs_outward(flows: Flows) -> Bool {
  (every flow in flows.radiators { flow >= 0 }) and every flow in flows.junctions { flow >= 0 }
}

pub fn solve(block: Building, notches: [Int]) -> Flows {
  require notches.size == block.radiators.size
  claim is_conserved(block, result), runs_outward(result)

  // Each radiator gets what its own valve passes, so the water can't be conserved by stopping it.
  claim every r, radiator in block.radiators {
    result.radiators[r] == valve_flow(
      block.valve_kv[notches[r] - 1],
      find_pressures(block, notches)[radiator.junction],
    )
  }

  pressures = find_pressures(block, notches)
  radiators = List<Int>.filled_by(notches.size, r => {
    valve_flow(block.valve_kv[notches[r] - 1], pressures[block.radiators[r].junction])
  })

  Flows { junctions: gather(block, radiators), radiators }
}

fn valve_flow(kv: Amount, pascals: F64) -> Int {
  claim result >= 0
  claim if pascals >= 1.0 { result > 0 }

  m3_per_second = valve_conductance(kv) * pascals.sqrt()
  (m3_per_second * 1e9).round().to_int() else panic("no flow is more than the pump's largest")
}

// Returns the difference in pressure between supply and return at each junction, in pascals.
fn find_pressures(block: Building, notches: [Int]) -> List<F64> {
  valves = notches.map(notch => valve_conductance(block.valve_kv[notch - 1]))
  pipes = block.pipes.map(pipe_conductance)

  // Work inward, to find the conductance of all that lies beyond each junction.
  var beyond = List.filled(pipes.size + 1, 0.0)
  for r, radiator in block.radiators { beyond[radiator.junction] += valves[r] }
  for p, pipe in reverse block.pipes { beyond[pipe.from] += in_series(pipes[p], beyond[p + 1]) }

  head = block.pump.head_m * pascals_per_metre_of_head
  var found: List<F64> = [head * share_left(pump_conductance(block.pump), beyond[0])]
  for p, pipe in block.pipes {
    found.push(found[pipe.from] * share_left(pipes[p], beyond[p + 1]))
  }

  found
}

fn in_series(first: F64, second: F64) -> F64 { first * second / first.hypot(second) }

// The share of the pressure across two parts in series that is left for the second.
fn share_left(first: F64, second: F64) -> F64 { (first / first.hypot(second)).powi(2) }

fn valve_conductance(kv: Amount) -> F64 { kv / 3600.0 / pascals_per_bar.sqrt() }

fn pipe_conductance(pipe: building.Pipe) -> F64 {
  bores_out_and_back = 2.0 * pipe.length_m / (pipe.bore_mm / 1000.0)
  cross_section_m2(pipe) / (friction_factor * bores_out_and_back * water_kg_per_m3 / 2.0).sqrt()
}

// A pump's head falls with the square of its flow, like a steady head behind a resistance.
fn pump_conductance(pump: Pump) -> F64 {
  pump.max_litres_per_hour / 3.6e6 / (pump.head_m * pascals_per_metre_of_head).sqrt()
}

// Adds the radiators' flows up toward the boiler, so that rounding can't lose any water.
fn gather(block: Building, radiators: [Int]) -> List<Int> {
  require radiators.size == block.radiators.size
  claim result.size == block.pipes.size + 1
  claim every j, flow in result {
    flow == to_radiators(block, radiators, j, radiators.size) + to_pipes(block, result, j, 0)
  }

  claim if every flow in radiators { flow >= 0 } {
    every flow in result { flow >= 0 }
  }

  var entering = List.filled(block.pipes.size + 1, 0)
  for r, radiator in block.radiators {
    invariant every j, flow in entering { flow == to_radiators(block, radiators, j, r) }

    entering[radiator.junction] += radiators[r]
  }

  for p, pipe in reverse block.pipes {
    invariant every j, flow in entering {
      flow == to_radiators(block, radiators, j, radiators.size) + to_pipes(block, entering, j, p)
    }

    spec before = entering
    entering[pipe.from] += entering[p + 1]
    prove every j in 0..entering.size {
      to_pipes(block, entering, j, p)
        == to_pipes(block, before, j, p + 1) + if j == pipe.from { before[p + 1] } else { 0 }
    } by {
      only_later_flows_count(block, entering, before, j, p + 1)
    }
  }

  entering
}

proof fn only_later_flows_count(block: Building, a: [Int], b: [Int], junction: Int, first: Int) {
  require first >= 0, a.size == b.size, every j in first + 1..a.size { a[j] == b[j] }
  claim to_pipes(block, a, junction, first) == to_pipes(block, b, junction, first)
}
