// Tries each valve alone, which finds the gains that a step of several valves passes over.
import ./advice { Advice }
import ./building { Building }
import ./steps { Reach, can_open }
import ./trial { Trial }

// The advice gains nothing if valve r is turned a notch either way.
pub spec fn no_notch_helps(block: Building, advice: Advice, r: Int) -> Bool {
  notches = advice.best().notches
  block.radiators[r].is_fixed or every notch in 1..=block.valve_kv.size {
    if (notch - notches[r]).abs() == 1 {
      advice.gains_nothing_from(Trial.new(block, turn_one_valve(notches, r, notch)))
    }
  }
}

// With up to 40 radiators, one notch either way on one valve that isn't fixed can't do better.
pub spec fn keeps_one_notch_promise(block: Building, advice: Advice) -> Bool {
  block.notches.size > 40 or every r in 0..block.notches.size { no_notch_helps(block, advice, r) }
}

// Tries each valve a notch tighter and a notch wider, and keeps every turn that gains.
pub fn turn_each_valve(edit advice: Advice, block: Building, reach: Reach) {
  proved require identical(block, advice.today.block)
  claim identical(advice.today, old advice.today)
  claim advice.is_better_or_unchanged(old advice)
  claim if reach is :widest_notch and identical(advice, old advice) {
    every r in 0..advice.today.notches.size { no_notch_helps(block, advice, r) }
  }

  // Going by the rooms' names keeps their order in the file from changing the advice.
  valves = List
    .filled_by(advice.today.notches.size, r => r)
    .sorted_by(r => block.rooms[block.radiators[r].room].name[..])
  for done, r in valves {
    invariant advice.is_better_or_unchanged(old advice)
    invariant if reach is :widest_notch and identical(advice, old advice) {
      every tried in valves[..done] { no_notch_helps(block, old advice, tried) }
    }

    if block.radiators[r].is_fixed { continue }
    advised = advice.best().notches[r]
    if advised > 1 { try_notch(edit advice, block, r, advised - 1) }
    if can_open(block, reach, r, advised) { try_notch(edit advice, block, r, advised + 1) }
  }
}

fn try_notch(edit advice: Advice, block: Building, r: Int, notch: Int) {
  proved require identical(block, advice.today.block)
  proved require 0 <= r < block.radiators.size and not block.radiators[r].is_fixed
  proved require 1 <= notch <= block.valve_kv.size
  claim identical(advice.today, old advice.today)
  claim advice.is_better_or_unchanged(old advice)
  claim if identical(advice, old advice) {
    advice.gains_nothing_from(Trial.new(block, turn_one_valve(advice.best().notches, r, notch)))
  }

  advice.consider(Trial.new(block, turn_one_valve(advice.best().notches, r, notch)))
}

fn turn_one_valve(notches: [Int], radiator: Int, notch: Int) -> List<Int> {
  claim result.size == notches.size
  claim every r, setting in result {
    setting == if r == radiator { notch } else { notches[r] }
  }

  var turned = copy notches
  turned[radiator] = notch
  turned
}
