import ./balance
import ./description { Description }
import ./morning
import ./samples { Branches }
import ./scores { score, worst_score }

test judge {
  [:comfortable(50), :comfortable(90)], [:comfortable(90), :comfortable(60)] => :may_stop
  [:comfortable(50), :comfortable(90)], [:comfortable(91), :comfortable(60)] => :worse_than_today
  [:cold(190), :cold(120)], [:cold(120), :cold(130)]                         => :may_stop
  [:comfortable(50), :cold(120)], [:comfortable(40), :cold(119)]             => :worse_than_today
  [:cold(120), :comfortable(50)], [:cold(180), :cold(199)]                   => :leaves_cold(1)
  [:comfortable(50), :comfortable(90)], [:cold(199), :cold(100)]             => :leaves_cold(0)
}

// A plain model of one visit, as README.md describes it.
fn plain_visit(block: Building, advice: Advice, before: [Int], room: Int) -> Visit {
  var notches = copy before
  for turn in advice.turns() {
    if block.radiators[turn.radiator].room == room { notches[turn.radiator] = turn.to }
  }

  today = advice.today.outcomes
  outcomes = outcome.of_rooms(block, morning.simulate(block, notches))
  var verdict: Verdict = if worst_score(outcomes) > worst_score(today) {
    :worse_than_today
  } else {
    :may_stop
  }

  for other in reverse 0..today.size {
    if today[other] is :comfortable(_) and outcomes[other] is :cold(_) {
      verdict = :leaves_cold(other)
    }
  }

  Visit { room, notches, outcomes, verdict }
}

fn plain_round(block: Building, advice: Advice) -> List<Visit> {
  var visits = List<Visit>(), notches = copy block.notches
  while notches != advice.best().notches {
    var options = List
      .filled_by(block.rooms.size, room => plain_visit(block, advice, notches, room))
      .filter(visit => visit.notches != notches)
    if options.any(visit => visit.verdict is :may_stop) {
      options.retain(visit => visit.verdict is :may_stop)
    }

    options.sort_by(
      visit => (worst_score(visit.outcomes), block.rooms[visit.room].name.char_list())
    )
    notches = options[0].notches
    visits.push(options[0])
  }

  visits
}

// Compares the round with the plain model's, and returns the names of the rooms that it visits.
fn checked_round(described: Description) -> List<Text> {
  block = Building.new(described)
  advice = balance.advise(block)
  visits = plan(block, advice)
  expect visits == plain_round(block, advice)
  visits.map(visit => block.rooms[visit.room].name)
}

fn check_in_both_orders(described: Description) {
  reordered = Description { ..described, rooms: described.rooms.reversed() }
  expect checked_round(reordered) == checked_round(described)
}

test "any building's round is the plain model's, however its rooms are listed" (
  branches: Branches,
) {
  check_in_both_orders(samples.describe(branches))
}

test "with too little heat, the round is the plain model's" (seed: u64) {
  check_in_both_orders(samples.badly_set(seed))
}

test "a tie goes to the name that sorts first, by code point" {
  (first, second) = each(("Z", "a"), ("z", "É"), ("Flat 10", "Flat 9"), ("Ｚ", "𝐀"))
  source = samples.tower_json
    .replace(`"at": "b"`, `"at": "a"`)
    .replace("Low", second)
    .replace("Mid", first)
  expect checked_round(description.parse(source)) == [first, second]
}

// A terrace with some valves to open and some to tighten. Its rooms differ in size, and are low
// enough to get comfortable in a short morning.
fn uneven_terrace(radiators: Int) -> Description {
  var described = samples.terrace(samples.tower_json.replace(`"at": "c"`, `"at": "c", "notch": 3`))
  described.morning.minutes = 15
  described.rooms = List.filled_by(radiators, index => {
    description.Room { ..described.rooms[index], height_m: 0.1 + 0.02 * F64(index % 4) }
  })

  described
}

test "with 40 radiators, each visit is still the best" {
  set_time_limit(120s)
  expect checked_round(uneven_terrace(40)).size > 20
}

test "with 41 radiators, the order goes by today's results, and the rows are just as true" {
  var described = uneven_terrace(41), orders = List<List<Text>>()
  for _ in 0..2 {
    block = Building.new(described)
    advice = balance.advise(block)
    var notches = copy block.notches, keys = List<(Bool, Int, Text)>()
    for visit in plan(block, advice) {
      expect visit == plain_visit(block, advice, notches, visit.room) and visit.notches != notches
      only_tightens = visit.notches.sum() < notches.sum()
      today = score(advice.today.outcomes[visit.room])
      keys.push(
        (only_tightens, if only_tightens { today } else { -today }, block.rooms[visit.room].name)
      )
      notches = visit.notches
    }

    expect notches == advice.best().notches
    expect keys.is_sorted() and keys[0].0 != keys[keys.size - 1].0
    orders.push(keys.map(key => key.2))
    described.rooms.reverse()
  }

  expect orders[0] == orders[1]
}

// A plain model of how many of the usual round's visits are recommended.
fn plain_count(today: [Outcome], usual: [Visit], most: Int) -> Int {
  if usual.size <= most { return usual.size }
  var options = List<(Int, Int)>()
  for count in 1..=most {
    then = usual[count - 1].outcomes
    is_safe = every room, was in today { was is :cold(_) or then[room] is :comfortable(_) }
    if is_safe and worst_score(then) < worst_score(today) {
      options.push((worst_score(then), count))
    }
  }

  options.min().map(((_, count)) => count) else 0
}

// Compares the job for each limit with the plain model's, and returns how many visits each has.
fn checked_limits(block: Building, limits: [Size]) -> List<Int> {
  whole = balance.advise(block)
  usual = plan(block, whole)
  limits.map(most => {
    job = limit(block, whole, most)
    kept = plain_count(whole.today.outcomes, usual, most)
    expect job.visits == usual[..kept] and (job.advice.balanced is none) == (kept == 0)
    expect job.cut
      == if usual.size <= most {
        none
      } else {
        Cut { kept, total: usual.size, final_outcomes: whole.best().outcomes }
      }

    for r, radiator in block.radiators {
      is_visited = job.visits.any(visit => visit.room == radiator.room)
      expect job.advice.best().notches[r]
        == if is_visited { whole.best().notches[r] } else { block.notches[r] }
    }

    kept
  })
}

test "any building's shorter advice is the plain model's" (branches: Branches) {
  _ = checked_limits(samples.grown(branches), [1, 2, 3, 4])
}

test "with too little heat, the shorter advice is the plain model's" (seed: u64, is_open: Bool) {
  described = if is_open { samples.short_of_heat(seed) } else { samples.badly_set(seed) }
  _ = checked_limits(Building.new(described), [1, 2, 3, 4])
}

test "with 41 radiators, the shorter advice is the start of the cheaper order" {
  set_time_limit(120s)
  expect checked_limits(Building.new(uneven_terrace(41)), [1, 13, 30, 41]) == [0, 13, 27, 41]
}

test "no stop is recommended that leaves a room cold, or only ties with today" {
  today: List<Outcome> = [:comfortable(50), :cold(120)]
  mornings: List<List<Outcome>> = [
    [:comfortable(40), :cold(120)],
    [:comfortable(60), :cold(130)],
    [:cold(199), :cold(190)],
    [:comfortable(90), :cold(140)],
  ]
  visits = mornings.map(then => Visit {
    room: 0,
    notches: [],
    outcomes: then,
    verdict: judge(today, then),
  })

  expect [1, 2, 3, 4].map(most => best_stop(today, visits[..most])) == [0, 2, 2, 4]
}
