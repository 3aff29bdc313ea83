// Plans the caretaker's round: which room to visit next, and whether he may stop after it.
import parallel
import ./advice { Advice }
import ./building { Building }
import ./comparison { improves_the_slowest, leaves_nobody_cold, loses_comfort }
import ./outcome { Outcome, worst_of }
import ./trial { Trial, can_be_set }

// Trying every next visit takes about n² / 2 mornings, so a larger building gets a cheaper order.
const most_radiators_for_best_first = 40

pub type Verdict = may_stop | leaves_cold(room: Int) | worse_than_today

// A room whose valves are set to the advice, and how the whole building stands afterward.
pub data Visit { room: Int, notches: List<Int>, outcomes: List<Outcome>, verdict: Verdict }

// Every room that gets comfortable today still does, and today's slowest result is no better.
pub spec fn harms_nobody(today: [Outcome], then: [Outcome]) -> Bool {
  leaves_nobody_cold(today, then) and not improves_the_slowest(then, today)
}

// A visit's results are those of the morning at its notches, and its verdict follows from them.
spec fn is_truthful(block: Building, advice: Advice, visit: Visit) -> Bool {
  can_be_set(block, visit.notches)
    and visit.outcomes == Trial.new(block, visit.notches).outcomes
    and (visit.verdict is :may_stop) == harms_nobody(advice.today.outcomes, visit.outcomes)
}

// The valves of the visited rooms stand as advised, and all the others as they do today.
pub spec fn are_notches_after(
  block: Building,
  advice: Advice,
  visited: [Int],
  notches: [Int],
) -> Bool {
  notches.size == block.radiators.size and every r, radiator in block.radiators {
    wanted = if visited.has(radiator.room) { advice.best().notches } else { block.notches }
    wanted.get(r) == notches[r]
  }
}

spec fn needs_visit(block: Building, advice: Advice, room: Int) -> Bool {
  any r, radiator in block.radiators {
    radiator.room == room and advice.best().notches.get(r) != block.notches.get(r)
  }
}

// These are the rooms with a valve to turn, once each.
spec fn are_rooms_to_visit(block: Building, advice: Advice, rooms: [Int]) -> Bool {
  every room: Int {
    rooms.count_of(room) == Int(needs_visit(block, advice, room))
  }
}

pub fn plan(block: Building, advice: Advice) -> List<Visit> {
  proved require identical(advice.today.block, block)
  claim are_rooms_to_visit(block, advice, result.map(visit => visit.room))
  claim every visit in result { is_truthful(block, advice, visit) }
  claim every v, visit in result {
    are_notches_after(block, advice, result.map(each => each.room)[..v + 1], visit.notches)
  }

  // The visits together make exactly the recommended settings.
  claim (result.last()?.notches else block.notches) == advice.best().notches

  order = order_of_visits(block, advice)
  visits = parallel.filled_by(order.size, v => Visit.new(block, advice, order[..v], order[v]))
  prove visits.map(visit => visit.room) == order

  proof ends_as_advised(block, advice, order, visits.last()?.notches else block.notches)
  visits
}

proof fn ends_as_advised(block: Building, advice: Advice, rooms: [Int], notches: [Int]) {
  require identical(advice.today.block, block)
  require are_rooms_to_visit(block, advice, rooms), are_notches_after(block, advice, rooms, notches)
  claim notches == advice.best().notches
}

fn order_of_visits(block: Building, advice: Advice) -> List<Int> {
  proved require identical(advice.today.block, block)
  claim are_rooms_to_visit(block, advice, result)

  rooms = rooms_to_visit(block, advice)
  if block.radiators.size <= most_radiators_for_best_first {
    best_first(block, advice, rooms)
  } else {
    by_todays_results(block, advice, rooms)
  }
}

// The rooms that have a valve to turn, in the order of their names, which settles any tie.
fn rooms_to_visit(block: Building, advice: Advice) -> List<Int> {
  claim are_rooms_to_visit(block, advice, result)

  var rooms = List<Int>()
  for r, radiator in block.radiators {
    invariant every room: Int { rooms.count_of(room) == Int(rooms.has(room)) }

    if advice.best().notches[r] != block.notches[r] { rooms.push_unique(radiator.room) }
  }

  rooms.sorted_by(room => block.rooms[room].name[..])
}

// Chooses each visit by trying all that remain.
fn best_first(block: Building, advice: Advice, rooms: [Int]) -> List<Int> {
  proved require identical(advice.today.block, block)
  claim is_permutation(result, rooms)

  var order = List<Int>(), left = copy rooms
  while not left.is_empty() {
    invariant every room: Int {
      order.count_of(room) + left.count_of(room) == rooms.count_of(room)
    }

    options = parallel.map(left, room => Visit.new(block, advice, order, room))
    var chosen = 0
    for index, option in options {
      if option.beats(options[chosen]) { chosen = index }
    }

    order.push(left.remove(chosen))
  }

  order
}

// Rooms with a valve to open come first, from the slowest on. The rest follow from the quickest on,
// since those can best spare the water.
fn by_todays_results(block: Building, advice: Advice, take rooms: List<Int>) -> List<Int> {
  today = advice.today.outcomes
  opened = Set.of(
    advice.turns().filter(turn => turn.opens()).map(turn => block.radiators[turn.radiator].room)
  )
  rooms.sort_with((a, b) => match (opened.has(a), opened.has(b)) {
    (true, true) => today[b].beats(today[a])
    (false, false) => today[a].beats(today[b])
    (is_first, _) => is_first
  })

  rooms
}

fn Visit.new(block: Building, advice: Advice, earlier: [Int], room: Int) -> Visit {
  proved require identical(advice.today.block, block)
  claim result.room == room, is_truthful(block, advice, result)
  claim are_notches_after(block, advice, earlier + [room], result.notches)

  notches = List.filled_by(block.notches.size, r => {
    is_set = block.radiators[r].room == room or earlier.has(block.radiators[r].room)
    if is_set { advice.best().notches[r] } else { block.notches[r] }
  })

  outcomes = Trial.new(block, notches).outcomes
  Visit { room, notches, outcomes, verdict: judge(advice.today.outcomes, outcomes) }
}

// A visit after which he may stop beats one after which he may not, whatever their results.
fn Visit.beats(self, other: Visit) -> Bool {
  if (@verdict is :may_stop) != (other.verdict is :may_stop) { return @verdict is :may_stop }
  worst_of(@outcomes).beats(worst_of(other.outcomes))
}

pub fn judge(today: [Outcome], then: [Outcome]) -> Verdict {
  require then.size == today.size
  claim (result is :may_stop) == harms_nobody(today, then)
  claim (result is :leaves_cold(_)) != leaves_nobody_cold(today, then)

  for room, was in today {
    if loses_comfort(was, then[room]) { return :leaves_cold(room) }
  }

  if worst_of(today).beats(worst_of(then)) { :worse_than_today } else { :may_stop }
}
