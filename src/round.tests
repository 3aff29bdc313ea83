import ./balance
import ./description { Description }
import ./morning
import ./samples { Branches }
import ./scores { score, worst_score }

test judge {
  [:comfortable(50), :comfortable(90)], [:comfortable(90), :comfortable(60)] => :may_stop
  [:comfortable(50), :comfortable(90)], [:comfortable(91), :comfortable(60)] => :worse_than_today
  [:cold(190), :cold(120)], [:cold(120), :cold(130)]                         => :may_stop
  [:comfortable(50), :cold(120)], [:comfortable(40), :cold(119)]             => :worse_than_today
  [:cold(120), :comfortable(50)], [:cold(180), :cold(199)]                   => :leaves_cold(1)
  [:comfortable(50), :comfortable(90)], [:cold(199), :cold(100)]             => :leaves_cold(0)
}

// A plain model of one visit, as README.md describes it.
fn plain_visit(block: Building, advice: Advice, before: [Int], room: Int) -> Visit {
  var notches = copy before
  for turn in advice.turns() {
    if block.radiators[turn.radiator].room == room { notches[turn.radiator] = turn.to }
  }

  today = advice.today.outcomes
  outcomes = outcome.of_rooms(block, morning.simulate(block, notches))
  var verdict: Verdict = if worst_score(outcomes) > worst_score(today) {
    :worse_than_today
  } else {
    :may_stop
  }

  for other in reverse 0..today.size {
    if today[other] is :comfortable(_) and outcomes[other] is :cold(_) {
      verdict = :leaves_cold(other)
    }
  }

  Visit { room, notches, outcomes, verdict }
}

fn plain_round(block: Building, advice: Advice) -> List<Visit> {
  var visits = List<Visit>(), notches = copy block.notches
  while notches != advice.best().notches {
    var options = List
      .filled_by(block.rooms.size, room => plain_visit(block, advice, notches, room))
      .filter(visit => visit.notches != notches)
    if options.any(visit => visit.verdict is :may_stop) {
      options.retain(visit => visit.verdict is :may_stop)
    }

    options.sort_by(
      visit => (worst_score(visit.outcomes), block.rooms[visit.room].name.char_list())
    )
    notches = options[0].notches
    visits.push(options[0])
  }

  visits
}

// Compares the round with the plain model's, and returns the names of the rooms that it visits.
fn checked_round(described: Description) -> List<Text> {
  block = Building.new(described)
  advice = balance.advise(block)
  visits = plan(block, advice)
  expect visits == plain_round(block, advice)
  visits.map(visit => block.rooms[visit.room].name)
}

fn check_in_both_orders(described: Description) {
  reordered = Description { ..described, rooms: described.rooms.reversed() }
  expect checked_round(reordered) == checked_round(described)
}

test "any building's round is the plain model's, however its rooms are listed" (
  branches: Branches,
) {
  check_in_both_orders(samples.describe(branches))
}

test "with too little heat, the round is the plain model's" (seed: u64) {
  check_in_both_orders(samples.badly_set(seed))
}

test "a tie goes to the name that sorts first, by code point" {
  (first, second) = each(("Z", "a"), ("z", "É"), ("Flat 10", "Flat 9"), ("Ｚ", "𝐀"))
  source = samples.tower_json
    .replace(`"at": "b"`, `"at": "a"`)
    .replace("Low", second)
    .replace("Mid", first)
  expect checked_round(description.parse(source)) == [first, second]
}

test "with 40 radiators, each visit is still the best" {
  set_time_limit(120s)
  expect checked_round(samples.uneven_terrace(40)).size > 20
}

test "with 41 radiators, the order goes by today's results, and the rows are just as true" {
  var described = samples.uneven_terrace(41), orders = List<List<Text>>()
  for _ in 0..2 {
    block = Building.new(described)
    advice = balance.advise(block)
    var notches = copy block.notches, keys = List<(Bool, Int, Text)>()
    for visit in plan(block, advice) {
      expect visit == plain_visit(block, advice, notches, visit.room) and visit.notches != notches
      only_tightens = visit.notches.sum() < notches.sum()
      today = score(advice.today.outcomes[visit.room])
      keys.push(
        (only_tightens, if only_tightens { today } else { -today }, block.rooms[visit.room].name)
      )
      notches = visit.notches
    }

    expect notches == advice.best().notches
    expect keys.is_sorted() and keys[0].0 != keys[keys.size - 1].0
    orders.push(keys.map(key => key.2))
    described.rooms.reverse()
  }

  expect orders[0] == orders[1]
}
