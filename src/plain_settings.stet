// Tries the plain settings, which put many valves at one notch. Steps may never get to those.
import ./advice { Advice }
import ./building { Building }
import ./trial { Trial, can_be_set }

// Whose valves a plain setting puts at its notch.
pub type Scope = cold_rooms | all_rooms

// The advice gains nothing from any plain setting that's made from `base`.
pub spec fn no_plain_setting_helps(
  block: Building,
  advice: Advice,
  base: Trial,
  scope: Scope,
) -> Bool {
  every notch in 1..=block.valve_kv.size {
    advice.gains_nothing_from(Trial.new(block, plain_setting(block, base, scope, notch)))
  }
}

pub proof fn plain_settings_stay_behind(
  block: Building,
  earlier: Advice,
  later: Advice,
  scope: Scope,
) {
  require identical(block, earlier.today.block), identical(later.today, earlier.today)
  require no_plain_setting_helps(block, earlier, earlier.today, scope)
  require later.is_no_worse_than(earlier)
  claim no_plain_setting_helps(block, later, later.today, scope)
}

pub fn try_plain_settings(edit advice: Advice, block: Building, base: Trial, scope: Scope) {
  proved require identical(block, advice.today.block), can_be_set(block, base.notches)
  claim identical(advice.today, old advice.today)
  claim advice.is_better_or_unchanged(old advice)
  claim no_plain_setting_helps(block, advice, base, scope)

  for notch in 1..block.valve_kv.size + 1 {
    invariant advice.is_better_or_unchanged(old advice)
    invariant every tried in 1..notch {
      advice.gains_nothing_from(Trial.new(block, plain_setting(block, base, scope, tried)))
    }

    advice.consider(Trial.new(block, plain_setting(block, base, scope, notch)))
  }
}

// Puts the valves at one notch. Those that are fixed or out of scope stay as they are in `base`.
fn plain_setting(block: Building, base: Trial, scope: Scope, notch: Int) -> List<Int> {
  List.filled_by(block.radiators.size, r => {
    is_in_scope = scope is :all_rooms or base.outcomes[block.radiators[r].room] is :cold(_)
    if is_in_scope and not block.radiators[r].is_fixed { notch } else { base.notches[r] }
  })
}
