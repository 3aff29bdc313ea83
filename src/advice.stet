// What the caretaker is advised to do with the valves, and which settings may be recommended.
import ./building { Building }
import ./comparison { improves_the_slowest, keeps_comfort, leaves_nobody_cold }
import ./outcome { Outcome }
import ./trial { Trial, can_be_set }

// Today's morning, and a better one if any has been found.
pub type Advice { pub readonly today: Trial, pub readonly balanced: Trial? }
  claim @today.notches == @today.block.notches
  claim if @balanced is some(advised) {
    identical(advised.block, @today.block)
      and can_be_set(@today.block, advised.notches)
      and improves_the_slowest(@today.outcomes, advised.outcomes)
      and leaves_nobody_cold(@today.outcomes, advised.outcomes)
  }

// The advice to leave the valves as they are.
pub fn Advice.new(take today: Trial) -> Advice {
  proved require today.notches == today.block.notches

  Advice { today, balanced: none }
}

pub fn Advice.best(self) -> read Trial { @balanced else @today }

// The slowest room's result if the advice is followed.
pub fn Advice.worst(self) -> Outcome { @best().worst() }

pub spec fn Advice.is_no_worse_than(self, earlier: Advice) -> Bool {
  not earlier.worst().beats(@worst())
}

pub spec fn Advice.is_better_or_unchanged(self, earlier: Advice) -> Bool {
  @worst().beats(earlier.worst()) or identical(self, earlier)
}

// In this trial, either the slowest room does no better than with the advice, or a room that gets
// comfortable today is left cold.
pub spec fn Advice.gains_nothing_from(self, trial: Trial) -> Bool {
  not (improves_the_slowest(@best().outcomes, trial.outcomes)
    and leaves_nobody_cold(@today.outcomes, trial.outcomes))
}

// Recommends these settings if they're the best so far. Nothing else changes the recommendation.
pub fn Advice.consider(edit self, trial: Trial) {
  proved require identical(trial.block, @today.block), can_be_set(trial.block, trial.notches)

  // If these settings help, they're only passed over for ones that help at least as much.
  claim if improves_the_slowest(@today.outcomes, trial.outcomes)
      and leaves_nobody_cold(@today.outcomes, trial.outcomes) {
    @balanced is some(best) and not trial.worst().beats(best.worst())
  }

  claim if old @balanced is some(earlier) {
    @balanced is some(best) and not earlier.worst().beats(best.worst())
  }

  if @balanced is some(best) and not trial.worst().beats(best.worst()) { return }
  if trial.worst().beats(@today.worst()) and keeps_comfort(@today.outcomes, trial.outcomes) {
    @balanced = trial
  }
}

// Recommends these notches in place of the advice's, if they help, and otherwise nothing.
pub fn Advice.replaced_by(self, block: Building, notches: [Int]) -> Advice {
  proved require identical(block, @today.block), can_be_set(block, notches)
  claim identical(result.today, @today)
  spec then = Trial.new(block, notches).outcomes
  spec helps =
    improves_the_slowest(@today.outcomes, then) and leaves_nobody_cold(@today.outcomes, then)
  claim result.best().notches == if helps { notches } else { block.notches }

  var advice = Advice.new(@today)
  advice.consider(Trial.new(block, notches))
  advice
}

pub data Turn { radiator: Int, from: Int, to: Int }

pub fn Turn.opens(self) -> Bool { @to > @from }

// The valves that the caretaker should turn.
pub fn Advice.turns(self) -> List<Turn> {
  claim result.is_empty() == (@balanced is none)
  claim if @balanced is some(advised) {
    result.size
      == range_list(0, advised.notches.size).count(r => advised.notches[r] != @today.notches[r])
  }

  advised = @balanced else return []
  List
    .filled_by(advised.notches.size, r => Turn {
      radiator: r,
      from: @today.notches[r],
      to: advised.notches[r],
    })
    .filter(turn => turn.to != turn.from)
}
