import ./balance
import ./samples { Branches }
import ./scores { worst_score }

// A plain model of how many of the usual round's visits are recommended.
fn plain_count(today: [Outcome], usual: [Visit], most: Int) -> Int {
  if usual.size <= most { return usual.size }
  var options = List<(Int, Int)>()
  for count in 1..=most {
    then = usual[count - 1].outcomes
    is_safe = every room, was in today { was is :cold(_) or then[room] is :comfortable(_) }
    if is_safe and worst_score(then) < worst_score(today) {
      options.push((worst_score(then), count))
    }
  }

  options.min().map(((_, count)) => count) else 0
}

// Compares the job for each limit with the plain model's, and returns how many visits each has.
fn checked_limits(block: Building, limits: [Size]) -> List<Int> {
  whole = balance.advise(block)
  usual = round.plan(block, whole)
  limits.map(most => {
    job = Job.new(block, whole, Request { most_visits: most })
    planned = job.itinerary else panic("a limit needs an itinerary")
    kept = plain_count(whole.today.outcomes, usual, most)
    expect planned.visits == usual[..kept] and (job.advice.balanced is none) == (kept == 0)
    expect planned.cut
      == if usual.size <= most {
        none
      } else {
        Cut { total: usual.size, final_outcomes: whole.best().outcomes }
      }

    for r, radiator in block.radiators {
      is_visited = planned.visits.any(visit => visit.room == radiator.room)
      expect job.advice.best().notches[r]
        == if is_visited { whole.best().notches[r] } else { block.notches[r] }
    }

    kept
  })
}

test "any building's shorter advice is the plain model's" (branches: Branches) {
  _ = checked_limits(samples.grown(branches), [1, 2, 3, 4])
}

test "with too little heat, the shorter advice is the plain model's" (seed: u64, is_open: Bool) {
  described = if is_open { samples.short_of_heat(seed) } else { samples.badly_set(seed) }
  _ = checked_limits(Building.new(described), [1, 2, 3, 4])
}

test "with 41 radiators, the shorter advice is the start of the cheaper order" {
  set_time_limit(120s)
  expect checked_limits(Building.new(samples.uneven_terrace(41)), [1, 13, 30, 41])
    == [0, 13, 27, 41]
}

test "no stop is recommended that leaves a room cold, or only ties with today" {
  today: List<Outcome> = [:comfortable(50), :cold(120)]
  mornings: List<List<Outcome>> = [
    [:comfortable(40), :cold(120)],
    [:comfortable(60), :cold(130)],
    [:cold(199), :cold(190)],
    [:comfortable(90), :cold(140)],
  ]
  visits = mornings.map(then => Visit {
    room: 0,
    notches: [],
    outcomes: then,
    verdict: round.judge(today, then),
  })

  expect [1, 2, 3, 4].map(most => best_stop(today, visits[..most])) == [0, 2, 2, 4]
}
