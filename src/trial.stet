// Tries the valves at some notches, and keeps the morning that they give.
import ./building { Building }
import ./morning { Morning }
import ./outcome { Outcome, worst_of }

// A morning with the valves at some settings.
pub type Trial {
  pub readonly notches: List<Int>,
  pub readonly morning: Morning,
  pub readonly outcomes: List<Outcome>,
  pub readonly block: ProofOnly<Building>,
} where outcomes.size > 0
  claim every notch in @notches { 1 <= notch <= @block.valve_kv.size }
  claim identical(@morning, morning.simulate(@block, @notches))
  claim morning.starts_cold(@block, @morning)
  claim outcome.are_outcomes_of(@block, @morning, @outcomes)

// Each valve is at a notch that it has, and no fixed one is turned.
pub spec fn can_be_set(block: Building, notches: [Int]) -> Bool {
  notches.size == block.notches.size and every r, notch in notches {
    1 <= notch <= block.valve_kv.size
      and if block.radiators[r].is_fixed { notch == block.notches[r] }
  }
}

pub fn Trial.new(block: Building, take notches: List<Int>) -> Trial {
  proved require every notch in notches { 1 <= notch <= block.valve_kv.size }
  claim identical(result.block, block),
    result.notches == old notches,
    result.outcomes.size == block.rooms.size

  run = morning.simulate(block, notches)
  Trial { notches, outcomes: outcome.of_rooms(block, run), morning: run, block: proof_only(block) }
}

pub fn Trial.worst(self) -> Outcome { worst_of(@outcomes) }
