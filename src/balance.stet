// Opens the slowest rooms' valves and tightens the greediest radiators' in steps, tries each valve
// alone and the plain settings, and decides whether to recommend the result.
import parallel
import ./advice { Advice }
import ./building { Building }
import ./comparison { keeps_comfort, loses_comfort }
import ./outcome { Outcome }
import ./trial { Trial, can_be_set }

// A step tightens every radiator that's at least this greedy, as a share of the greediest. That
// keeps the steps few in a large building.
const greedy_share = 0.8

// Trying each valve alone takes two mornings for every radiator, so a larger building goes without.
const most_valves_tried_alone = 40

// Whose radiators a step leaves alone. It's usually best to spare the slowest rooms, but one of
// them may have a greedy radiator that starves its others.
type Spared = slowest_rooms | nobody

// How far a search may open each valve.
type Reach = todays_notch | widest_notch

// Whose valves a plain setting puts at its notch.
type Scope = cold_rooms | all_rooms

// The advice gains nothing if valve r is turned a notch either way.
spec fn no_notch_helps(block: Building, advice: Advice, r: Int) -> Bool {
  notches = advice.best().notches
  block.radiators[r].is_fixed or every notch in 1..=block.valve_kv.size {
    if (notch - notches[r]).abs() == 1 {
      advice.gains_nothing_from(Trial.new(block, turn_one_valve(notches, r, notch)))
    }
  }
}

// With up to 40 radiators, one notch either way on one valve that isn't fixed can't do better.
spec fn keeps_one_notch_promise(block: Building, advice: Advice) -> Bool {
  block.notches.size > 40 or every r in 0..block.notches.size { no_notch_helps(block, advice, r) }
}

// The advice gains nothing from any plain setting that's made from `base`.
spec fn no_plain_setting_helps(block: Building, advice: Advice, base: Trial, scope: Scope) -> Bool {
  every notch in 1..=block.valve_kv.size {
    advice.gains_nothing_from(Trial.new(block, plain_setting(block, base, scope, notch)))
  }
}

pub fn advise(block: Building) -> Advice {
  claim identical(result.today.block, block), result.today.notches == block.notches
  claim if result.balanced is some(advised) { can_be_set(block, advised.notches) }
  claim keeps_one_notch_promise(block, result)

  // In a building of any size, no plain setting can do better.
  claim no_plain_setting_helps(block, result, result.today, :all_rooms)
  claim no_plain_setting_helps(block, result, result.today, :cold_rooms)

  // The plain settings come second, so they can't lead the search away from anything better.
  claim result.is_no_worse_than(search_from_today(block))

  var advice = search_from_today(block)
  searched = advice.worst()

  // Of equally good settings the first is kept, so those that leave the comfortable rooms' valves
  // alone go first.
  try_plain_settings(edit advice, block, advice.today, :cold_rooms)
  try_plain_settings(edit advice, block, advice.today, :all_rooms)
  spec plain = advice
  if advice.worst().beats(searched) { advice = search(block, advice, :widest_notch) }
  retry_cold_rooms(edit advice, block)
  proof plain_settings_stay_behind(block, plain, advice, :cold_rooms)
  proof plain_settings_stay_behind(block, plain, advice, :all_rooms)
  advice
}

proof fn plain_settings_stay_behind(block: Building, earlier: Advice, later: Advice, scope: Scope) {
  require identical(block, earlier.today.block), identical(later.today, earlier.today)
  require no_plain_setting_helps(block, earlier, earlier.today, scope)
  require later.is_no_worse_than(earlier)
  claim no_plain_setting_helps(block, later, later.today, scope)
}

// A caretaker who followed the advice and asked again would get new plain settings for the rooms
// that are still cold. So those are tried too, until they gain nothing.
fn retry_cold_rooms(edit advice: Advice, block: Building) {
  proved require identical(block, advice.today.block), keeps_one_notch_promise(block, advice)
  claim identical(advice.today, old advice.today), advice.is_no_worse_than(old advice)
  claim keeps_one_notch_promise(block, advice)
  claim terminates

  while advice.balanced is not none and advice.worst() is :cold(_) {
    decreases left_to_gain(advice.worst())

    so_far = advice.worst()
    try_plain_settings(edit advice, block, advice.best(), :cold_rooms)
    if advice.worst() == so_far { return }
    advice = search(block, advice, :widest_notch)
  }
}

fn search_from_today(block: Building) -> Advice {
  claim identical(result.today.block, block), keeps_one_notch_promise(block, result)

  start = Advice.new(Trial.new(block, block.notches))
  has_valve_to_open = any r, notch in block.notches { can_open(block, :widest_notch, r, notch) }
  if not has_valve_to_open { return search(block, start, :widest_notch) }

  // Opening a valve can gain a little and lead to a dead end, where tightening the others would
  // have gained more. So a second search goes no wider than today.
  (opened, tightened) = parallel.both_complete(
    () => search(block, start, :widest_notch),
    () => search(block, start, :todays_notch),
  )
  if not tightened.worst().beats(opened.worst()) { return opened }
  search(block, tightened, :widest_notch)
}

fn search(block: Building, take start: Advice, reach: Reach) -> Advice {
  proved require identical(block, start.today.block)
  claim terminates
  claim identical(result.today, (old start).today)
  claim result.is_no_worse_than(old start)
  claim if reach is :widest_notch { keeps_one_notch_promise(block, result) }

  var advice = start
  open_in_steps(edit advice, block, reach)

  // A step that was taken back may help once other valves have moved. So the search starts again
  // from its best settings, until that gains nothing.
  loop {
    decreases left_to_gain(advice.worst())

    so_far = advice.worst()

    // While some room is still cold, one that the search has warmed may have to give that up.
    if so_far is :cold(_) and warms_a_cold_room(advice) {
      tighten_greediest(edit advice, block, advice.today.outcomes)
    }

    // These are the steps that a caretaker would get if he followed the advice and asked again.
    if advice.worst() == so_far {
      tighten_greediest(edit advice, block, advice.best().outcomes)
    }

    if advice.worst() == so_far and block.notches.size <= most_valves_tried_alone {
      turn_each_valve(edit advice, block, reach)
    }

    if advice.worst() == so_far { return advice }
    open_in_steps(edit advice, block, reach)
  }
}

// How many outcomes are better than this one.
spec fn left_to_gain(ending: Outcome) -> Int {
  match ending {
    :comfortable(minute) => minute
    :cold(tenths) => Int.max_value() + 1 + (Int.max_value() - tenths)
  }
}

fn warms_a_cold_room(advice: Advice) -> Bool {
  not keeps_comfort(advice.best().outcomes, advice.today.outcomes)
}

// These steps don't tighten a room out of the comfort that it has in `protected`.
fn tighten_greediest(edit advice: Advice, block: Building, protected: [Outcome]) {
  proved require identical(block, advice.today.block)
  claim identical(advice.today, old advice.today), advice.is_no_worse_than(old advice)

  so_far = advice.worst()
  tighten_in_steps(edit advice, block, protected, :slowest_rooms)
  if advice.worst() == so_far { tighten_in_steps(edit advice, block, protected, :nobody) }
}

fn tighten_in_steps(edit advice: Advice, block: Building, protected: [Outcome], spared: Spared) {
  proved require identical(block, advice.today.block)
  claim identical(advice.today, old advice.today), advice.is_no_worse_than(old advice)

  var current: Trial = advice.best(), is_settled = List.filled(block.radiators.size, false)
  loop {
    decreases (is_settled.count(done => not done), current.notches.sum())

    chosen = greediest(block, current, is_settled, spared)
    if chosen.is_empty() { return }
    next = Trial.new(block, tighten(current.notches, chosen))

    // A step that goes too far for a room is taken back. The valves that it turned in that room are
    // then settled, so this loop doesn't choose them again.
    starved = chosen.filter(r => goes_too_far(protected, current, next, block.radiators[r].room))
    spec before = is_settled
    for done, r in starved {
      invariant done == 0 or is_settled.count(flag => not flag) < before.count(flag => not flag)
      invariant done > 0 or is_settled == before

      is_settled[r] = true
    }

    if not starved.is_empty() { continue }

    // A step may gain nothing until later ones join it, so the search carries on either way.
    advice.consider(next)
    current = next
  }
}

// Opens the slowest room's valves by a notch, until the slowest room has none to open. They may be
// too tight today, or an early step may have been one too many, now that other rooms have caught
// up.
fn open_in_steps(edit advice: Advice, block: Building, reach: Reach) {
  proved require identical(block, advice.today.block)
  claim identical(advice.today, old advice.today), advice.is_no_worse_than(old advice)

  var current: Trial = advice.best()
  loop {
    decreases block.valve_kv.size * current.notches.size - current.notches.sum()

    worst = current.worst()
    opened = List.filled_by(current.notches.size, r => {
      is_slowest = current.outcomes[block.radiators[r].room] == worst
      notch = current.notches[r]
      if is_slowest and can_open(block, reach, r, notch) { notch + 1 } else { notch }
    })

    if opened == current.notches { return }
    current = Trial.new(block, opened)
    advice.consider(current)
  }
}

// Tries each valve a notch tighter and a notch wider, and keeps every turn that gains.
fn turn_each_valve(edit advice: Advice, block: Building, reach: Reach) {
  proved require identical(block, advice.today.block)
  claim identical(advice.today, old advice.today)
  claim advice.is_better_or_unchanged(old advice)
  claim if reach is :widest_notch and identical(advice, old advice) {
    every r in 0..advice.today.notches.size { no_notch_helps(block, advice, r) }
  }

  // Going by the rooms' names keeps their order in the file from changing the advice.
  valves = List
    .filled_by(advice.today.notches.size, r => r)
    .sorted_by(r => block.rooms[block.radiators[r].room].name[..])
  for done, r in valves {
    invariant advice.is_better_or_unchanged(old advice)
    invariant if reach is :widest_notch and identical(advice, old advice) {
      every tried in valves[..done] { no_notch_helps(block, old advice, tried) }
    }

    if block.radiators[r].is_fixed { continue }
    advised = advice.best().notches[r]
    if advised > 1 { try_notch(edit advice, block, r, advised - 1) }
    if can_open(block, reach, r, advised) { try_notch(edit advice, block, r, advised + 1) }
  }
}

fn try_notch(edit advice: Advice, block: Building, r: Int, notch: Int) {
  proved require identical(block, advice.today.block)
  proved require 0 <= r < block.radiators.size and not block.radiators[r].is_fixed
  proved require 1 <= notch <= block.valve_kv.size
  claim identical(advice.today, old advice.today)
  claim advice.is_better_or_unchanged(old advice)
  claim if identical(advice, old advice) {
    advice.gains_nothing_from(Trial.new(block, turn_one_valve(advice.best().notches, r, notch)))
  }

  advice.consider(Trial.new(block, turn_one_valve(advice.best().notches, r, notch)))
}

fn try_plain_settings(edit advice: Advice, block: Building, base: Trial, scope: Scope) {
  proved require identical(block, advice.today.block), can_be_set(block, base.notches)
  claim identical(advice.today, old advice.today)
  claim advice.is_better_or_unchanged(old advice)
  claim no_plain_setting_helps(block, advice, base, scope)

  for notch in 1..block.valve_kv.size + 1 {
    invariant advice.is_better_or_unchanged(old advice)
    invariant every tried in 1..notch {
      advice.gains_nothing_from(Trial.new(block, plain_setting(block, base, scope, tried)))
    }

    advice.consider(Trial.new(block, plain_setting(block, base, scope, notch)))
  }
}

fn can_open(block: Building, reach: Reach, r: Int, notch: Int) -> Bool {
  widest = match reach {
    :todays_notch => block.notches[r]
    :widest_notch => block.valve_kv.size
  }

  notch < widest and not block.radiators[r].is_fixed
}

// Of the radiators that can still be tightened, returns those that take the most water for their
// size.
fn greediest(block: Building, trial: Trial, is_settled: [Bool], spared: Spared) -> List<Int> {
  claim every r in result { 0 <= r < trial.notches.size and trial.notches[r] > 1 }
  claim every r in result { r < is_settled.size and not is_settled[r] }

  worst = trial.worst()
  var candidates = List<(Int, F64)>(), most = 0.0
  for r, radiator in block.radiators {
    invariant every found in candidates {
      0 <= found.0 < trial.notches.size and trial.notches[found.0] > 1
    }

    if radiator.is_fixed or is_settled[r] or trial.notches[r] <= 1 { continue }
    if spared is :slowest_rooms and trial.outcomes[radiator.room] == worst { continue }
    greed = F64(trial.morning.flows.radiators[r]) / radiator.watts
    candidates.push((r, greed))
    most = max(most, greed)
  }

  candidates.filter(((_, greed)) => greed >= most * greedy_share).map(((r, _)) => r)
}

fn tighten(notches: [Int], chosen: [Int]) -> List<Int> {
  proved require every r in chosen { 0 <= r < notches.size and notches[r] > 1 }
  claim result.size == notches.size
  claim every r, notch in result { notch == notches[r] - Int(chosen.has(r)) }
  claim chosen.is_empty() or result.sum() < notches.sum()

  var tighter = copy notches
  for r in chosen { tighter[r] = notches[r] - 1 }
  tighter
}

fn turn_one_valve(notches: [Int], radiator: Int, notch: Int) -> List<Int> {
  claim result.size == notches.size
  claim every r, setting in result {
    setting == if r == radiator { notch } else { notches[r] }
  }

  var turned = copy notches
  turned[radiator] = notch
  turned
}

// Puts the valves at one notch. Those that are fixed or out of scope stay as they are in `base`.
fn plain_setting(block: Building, base: Trial, scope: Scope, notch: Int) -> List<Int> {
  List.filled_by(block.radiators.size, r => {
    is_in_scope = scope is :all_rooms or base.outcomes[block.radiators[r].room] is :cold(_)
    if is_in_scope and not block.radiators[r].is_fixed { notch } else { base.notches[r] }
  })
}

fn goes_too_far(protected: [Outcome], before: Trial, after: Trial, room: Int) -> Bool {
  before.worst().beats(after.outcomes[room]) or loses_comfort(protected[room], after.outcomes[room])
}
