// Plans the caretaker's round: which room to visit next, and whether he may stop after it.
import parallel
import ./balance { Advice, Trial }
import ./building { Building }
import ./outcome { Outcome, worst_of }

// Trying every next visit takes about n² / 2 mornings, so a larger building gets a cheaper order.
const most_radiators_for_best_first = 40

pub type Verdict = may_stop | leaves_cold(room: Int) | worse_than_today

// A room whose valves are set to the advice, and how the whole building stands afterward.
pub data Visit { room: Int, notches: List<Int>, outcomes: List<Outcome>, verdict: Verdict }

pub fn plan(block: Building, advice: Advice) -> List<Visit> {
  proved require identical(advice.today.block, block)

  rooms = rooms_to_visit(block, advice)
  order = if block.radiators.size <= most_radiators_for_best_first {
    best_first(block, advice, rooms)
  } else {
    by_todays_results(block, advice, rooms)
  }

  parallel.filled_by(order.size, v => Visit.new(block, advice, order[..v], order[v]))
}

// The rooms that have a valve to turn, in the order of their names, which settles any tie.
fn rooms_to_visit(block: Building, advice: Advice) -> List<Int> {
  var rooms = List<Int>()
  for r, radiator in block.radiators {
    if advice.best().notches[r] != block.notches[r] { rooms.push_unique(radiator.room) }
  }

  rooms.sorted_by(room => block.rooms[room].name[..])
}

// Chooses each visit by trying all that remain.
fn best_first(block: Building, advice: Advice, rooms: [Int]) -> List<Int> {
  proved require identical(advice.today.block, block)

  var order = List<Int>(), left = copy rooms
  while not left.is_empty() {
    options = parallel.map(left, room => Visit.new(block, advice, order, room))
    var chosen = 0
    for index, option in options {
      if option.beats(options[chosen]) { chosen = index }
    }

    order.push(left.remove(chosen))
  }

  order
}

// Rooms with a valve to open come first, from the slowest on. The rest follow from the quickest on,
// since those can best spare the water.
fn by_todays_results(block: Building, advice: Advice, take rooms: List<Int>) -> List<Int> {
  today = advice.today.outcomes
  opened = Set.of(
    advice.turns().filter(turn => turn.opens()).map(turn => block.radiators[turn.radiator].room)
  )
  rooms.sort_with((a, b) => match (opened.has(a), opened.has(b)) {
    (true, true) => today[b].beats(today[a])
    (false, false) => today[a].beats(today[b])
    (is_first, _) => is_first
  })

  rooms
}

fn Visit.new(block: Building, advice: Advice, earlier: [Int], room: Int) -> Visit {
  proved require identical(advice.today.block, block)

  notches = List.filled_by(block.notches.size, r => {
    is_set = block.radiators[r].room == room or earlier.has(block.radiators[r].room)
    if is_set { advice.best().notches[r] } else { block.notches[r] }
  })

  outcomes = Trial.new(block, notches).outcomes
  Visit { room, notches, outcomes, verdict: judge(advice.today.outcomes, outcomes) }
}

// A visit after which he may stop beats one after which he may not, whatever their results.
fn Visit.beats(self, other: Visit) -> Bool {
  if (@verdict is :may_stop) != (other.verdict is :may_stop) { return @verdict is :may_stop }
  worst_of(@outcomes).beats(worst_of(other.outcomes))
}

fn judge(today: [Outcome], then: [Outcome]) -> Verdict {
  require then.size == today.size

  for room, was in today {
    if balance.loses_comfort(was, then[room]) { return :leaves_cold(room) }
  }

  if worst_of(today).beats(worst_of(then)) { :worse_than_today } else { :may_stop }
}
