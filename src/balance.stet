// Searches for valve settings that help the slowest room. This module decides what to try next and
// when to stop, and the ways of trying are in steps, single_valves and plain_settings.
import parallel
import ./advice { Advice }
import ./building { Building }
import ./comparison { keeps_comfort }
import ./outcome { Outcome }
import ./plain_settings { no_plain_setting_helps, plain_settings_stay_behind, try_plain_settings }
import ./single_valves { keeps_one_notch_promise, turn_each_valve }
import ./steps { Reach, can_open, open_in_steps, tighten_greediest }
import ./trial { Trial, can_be_set }

// Trying each valve alone takes two mornings for every radiator, so a larger building goes without.
const most_valves_tried_alone = 40

pub fn advise(block: Building) -> Advice {
  claim identical(result.today.block, block), result.today.notches == block.notches
  claim if result.balanced is some(advised) { can_be_set(block, advised.notches) }
  claim keeps_one_notch_promise(block, result)

  // In a building of any size, no plain setting can do better.
  claim no_plain_setting_helps(block, result, result.today, :all_rooms)
  claim no_plain_setting_helps(block, result, result.today, :cold_rooms)

  // The plain settings come second, so they can't lead the search away from anything better.
  claim result.is_no_worse_than(search_from_today(block))

  var advice = search_from_today(block)
  searched = advice.worst()

  // Of equally good settings the first is kept, so those that leave the comfortable rooms' valves
  // alone go first.
  try_plain_settings(edit advice, block, advice.today, :cold_rooms)
  try_plain_settings(edit advice, block, advice.today, :all_rooms)
  spec plain = advice
  if advice.worst().beats(searched) { advice = search(block, advice, :widest_notch) }
  retry_cold_rooms(edit advice, block)
  proof plain_settings_stay_behind(block, plain, advice, :cold_rooms)
  proof plain_settings_stay_behind(block, plain, advice, :all_rooms)
  advice
}

// A caretaker who followed the advice and asked again would get new plain settings for the rooms
// that are still cold. So those are tried too, until they gain nothing.
fn retry_cold_rooms(edit advice: Advice, block: Building) {
  proved require identical(block, advice.today.block), keeps_one_notch_promise(block, advice)
  claim identical(advice.today, old advice.today), advice.is_no_worse_than(old advice)
  claim keeps_one_notch_promise(block, advice)
  claim terminates

  while advice.balanced is not none and advice.worst() is :cold(_) {
    decreases left_to_gain(advice.worst())

    so_far = advice.worst()
    try_plain_settings(edit advice, block, advice.best(), :cold_rooms)
    if advice.worst() == so_far { return }
    advice = search(block, advice, :widest_notch)
  }
}

fn search_from_today(block: Building) -> Advice {
  claim identical(result.today.block, block), keeps_one_notch_promise(block, result)

  start = Advice.new(Trial.new(block, block.notches))
  has_valve_to_open = any r, notch in block.notches { can_open(block, :widest_notch, r, notch) }
  if not has_valve_to_open { return search(block, start, :widest_notch) }

  // Opening a valve can gain a little and lead to a dead end, where tightening the others would
  // have gained more. So a second search goes no wider than today.
  (opened, tightened) = parallel.both_complete(
    () => search(block, start, :widest_notch),
    () => search(block, start, :todays_notch),
  )
  if not tightened.worst().beats(opened.worst()) { return opened }
  search(block, tightened, :widest_notch)
}

fn search(block: Building, take start: Advice, reach: Reach) -> Advice {
  proved require identical(block, start.today.block)
  claim terminates
  claim identical(result.today, (old start).today)
  claim result.is_no_worse_than(old start)
  claim if reach is :widest_notch { keeps_one_notch_promise(block, result) }

  var advice = start
  open_in_steps(edit advice, block, reach)

  // A step that was taken back may help once other valves have moved. So the search starts again
  // from its best settings, until that gains nothing.
  loop {
    decreases left_to_gain(advice.worst())

    so_far = advice.worst()

    // While some room is still cold, one that the search has warmed may have to give that up.
    if so_far is :cold(_) and warms_a_cold_room(advice) {
      tighten_greediest(edit advice, block, advice.today.outcomes)
    }

    // These are the steps that a caretaker would get if he followed the advice and asked again.
    if advice.worst() == so_far {
      tighten_greediest(edit advice, block, advice.best().outcomes)
    }

    if advice.worst() == so_far and block.notches.size <= most_valves_tried_alone {
      turn_each_valve(edit advice, block, reach)
    }

    if advice.worst() == so_far { return advice }
    open_in_steps(edit advice, block, reach)
  }
}

// How many outcomes are better than this one.
spec fn left_to_gain(ending: Outcome) -> Int {
  match ending {
    :comfortable(minute) => minute
    :cold(tenths) => Int.max_value() + 1 + (Int.max_value() - tenths)
  }
}

fn warms_a_cold_room(advice: Advice) -> Bool {
  not keeps_comfort(advice.best().outcomes, advice.today.outcomes)
}
