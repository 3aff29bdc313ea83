// The search's steps, which tighten the greediest radiators' valves and open the slowest rooms'.
import ./advice { Advice }
import ./building { Building }
import ./comparison { loses_comfort }
import ./outcome { Outcome }
import ./trial { Trial }

// A step tightens every radiator that's at least this greedy, as a share of the greediest. That
// keeps the steps few in a large building.
const greedy_share = 0.8

// Whose radiators a step leaves alone. It's usually best to spare the slowest rooms, but one of
// them may have a greedy radiator that starves its others.
type Spared = slowest_rooms | nobody

// How far a search may open each valve.
pub type Reach = todays_notch | widest_notch

// These steps don't tighten a room out of the comfort that it has in `protected`.
pub fn tighten_greediest(edit advice: Advice, block: Building, protected: [Outcome]) {
  proved require identical(block, advice.today.block)
  claim identical(advice.today, old advice.today), advice.is_no_worse_than(old advice)

  so_far = advice.worst()
  tighten_in_steps(edit advice, block, protected, :slowest_rooms)
  if advice.worst() == so_far { tighten_in_steps(edit advice, block, protected, :nobody) }
}

fn tighten_in_steps(edit advice: Advice, block: Building, protected: [Outcome], spared: Spared) {
  proved require identical(block, advice.today.block)
  claim identical(advice.today, old advice.today), advice.is_no_worse_than(old advice)

  var current: Trial = advice.best(), is_settled = List.filled(block.radiators.size, false)
  loop {
    decreases (is_settled.count(done => not done), current.notches.sum())

    chosen = greediest(block, current, is_settled, spared)
    if chosen.is_empty() { return }
    next = Trial.new(block, tighten(current.notches, chosen))

    // A step that goes too far for a room is taken back. The valves that it turned in that room are
    // then settled, so this loop doesn't choose them again.
    starved = chosen.filter(r => goes_too_far(protected, current, next, block.radiators[r].room))
    spec before = is_settled
    for done, r in starved {
      invariant done == 0 or is_settled.count(flag => not flag) < before.count(flag => not flag)
      invariant done > 0 or is_settled == before

      is_settled[r] = true
    }

    if not starved.is_empty() { continue }

    // A step may gain nothing until later ones join it, so the search carries on either way.
    advice.consider(next)
    current = next
  }
}

// Of the radiators that can still be tightened, returns those that take the most water for their
// size.
fn greediest(block: Building, trial: Trial, is_settled: [Bool], spared: Spared) -> List<Int> {
  claim every r in result { 0 <= r < trial.notches.size and trial.notches[r] > 1 }
  claim every r in result { r < is_settled.size and not is_settled[r] }

  worst = trial.worst()
  var candidates = List<(Int, F64)>(), most = 0.0
  for r, radiator in block.radiators {
    invariant every found in candidates {
      0 <= found.0 < trial.notches.size and trial.notches[found.0] > 1
    }

    if radiator.is_fixed or is_settled[r] or trial.notches[r] <= 1 { continue }
    if spared is :slowest_rooms and trial.outcomes[radiator.room] == worst { continue }
    greed = F64(trial.morning.flows.radiators[r]) / radiator.watts
    candidates.push((r, greed))
    most = max(most, greed)
  }

  candidates.filter(((_, greed)) => greed >= most * greedy_share).map(((r, _)) => r)
}

fn tighten(notches: [Int], chosen: [Int]) -> List<Int> {
  proved require every r in chosen { 0 <= r < notches.size and notches[r] > 1 }
  claim result.size == notches.size
  claim every r, notch in result { notch == notches[r] - Int(chosen.has(r)) }
  claim chosen.is_empty() or result.sum() < notches.sum()

  var tighter = copy notches
  for r in chosen { tighter[r] = notches[r] - 1 }
  tighter
}

fn goes_too_far(protected: [Outcome], before: Trial, after: Trial, room: Int) -> Bool {
  before.worst().beats(after.outcomes[room]) or loses_comfort(protected[room], after.outcomes[room])
}

// Opens the slowest room's valves by a notch, until the slowest room has none to open. They may be
// too tight today, or an early step may have been one too many, now that other rooms have caught
// up.
pub fn open_in_steps(edit advice: Advice, block: Building, reach: Reach) {
  proved require identical(block, advice.today.block)
  claim identical(advice.today, old advice.today), advice.is_no_worse_than(old advice)

  var current: Trial = advice.best()
  loop {
    decreases block.valve_kv.size * current.notches.size - current.notches.sum()

    worst = current.worst()
    opened = List.filled_by(current.notches.size, r => {
      is_slowest = current.outcomes[block.radiators[r].room] == worst
      notch = current.notches[r]
      if is_slowest and can_open(block, reach, r, notch) { notch + 1 } else { notch }
    })

    if opened == current.notches { return }
    current = Trial.new(block, opened)
    advice.consider(current)
  }
}

pub fn can_open(block: Building, reach: Reach, r: Int, notch: Int) -> Bool {
  widest = match reach {
    :todays_notch => block.notches[r]
    :widest_notch => block.valve_kv.size
  }

  notch < widest and not block.radiators[r].is_fixed
}
