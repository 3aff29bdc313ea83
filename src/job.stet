// What the caretaker is asked to do, which is all that the report and the picture show. It's the
// whole advice, unless he only has time for the start of its round.
import ./advice { Advice }
import ./building { Building }
import ./comparison { improves_the_slowest, leaves_nobody_cold }
import ./outcome { Outcome, worst_of }
import ./round { Visit, are_notches_after, harms_nobody }
import ./trial { Trial }

// What the command line asks for, beyond the whole advice.
pub data Request { wants_round: Bool = false, most_visits: Size? = none }

fn Request.needs_itinerary(self) -> Bool { @wants_round or @most_visits is not none }

pub type Job {
  pub readonly advice: Advice,
  pub readonly itinerary: Itinerary?,  // Planning one is slow, so it's none if nobody asked.
}

// The visits that carry out the job's advice. It has a cut if they're only the start of the round,
// and `is_listed` says whether the report has a table of them.
pub data Itinerary { visits: List<Visit>, cut: Cut?, is_listed: Bool }

// How many visits the whole round has, and how the rooms would do after all of them.
pub data Cut { total: Int, final_outcomes: List<Outcome> }

pub type Conclusion =
  | turn_valves(balanced: read Trial)
  | too_few_visits(total: Int)  // All of the visits would help, but not as few as he can make.
  | nothing_to_gain

// Stopping after this visit helps the slowest room, and leaves nobody cold.
spec fn helps(today: [Outcome], visit: Visit) -> Bool {
  improves_the_slowest(today, visit.outcomes) and leaves_nobody_cold(today, visit.outcomes)
}

// Of the stops that help, none does better than the one after `count` visits, and any earlier one
// does worse. The count is 0 only if none helps.
spec fn is_best_stop(today: [Outcome], visits: [Visit], count: Int) -> Bool {
  if count == 0 {
    return every visit in visits { not helps(today, visit) }
  }

  visits.get(count - 1) is some(last) and helps(today, last) and every v, other in visits {
    if helps(today, other) {
      not improves_the_slowest(last.outcomes, other.outcomes)
        and if v < count - 1 { improves_the_slowest(other.outcomes, last.outcomes) }
    }
  }
}

// If the round has more visits than the request allows, this limits the advice to its best start.
pub fn Job.new(block: Building, whole: Advice, request: Request = Request {}) -> Job {
  proved require identical(whole.today.block, block)
  claim identical(result.advice.today, whole.today)
  claim if result.itinerary is none { identical(result.advice, whole) }

  // Valves are turned in at most that many rooms, and each is set just as the whole advice sets it.
  claim if request.most_visits is some(most) {
    result.itinerary is some(planned) and planned.visits.size <= most
  }

  claim if result.itinerary is some(planned) {
    visited = planned.visits.map(visit => visit.room)
    are_notches_after(block, whole, visited, result.advice.best().notches)
  }

  spec usual = round.plan(block, whole)
  claim if result.itinerary is some(planned) {
    if request.most_visits is some(most) and most < usual.size {
      planned.visits == usual[..planned.visits.size]
        and is_best_stop(result.advice.today.outcomes, usual[..most], planned.visits.size)
    } else {
      identical(result.advice, whole) and planned.visits == usual and planned.cut is none
    }
  }

  if not request.needs_itinerary() { return Job { advice: whole, itinerary: none } }
  visits = round.plan(block, whole)
  itinerary = Itinerary { visits, cut: none, is_listed: request.wants_round }
  most = request.most_visits else visits.size
  if visits.size <= most { return Job { advice: whole, itinerary } }

  kept = visits[..best_stop(whole.today.outcomes, visits[..most])]
  cut = Cut { total: visits.size, final_outcomes: whole.best().outcomes }
  Job {
    advice: whole.replaced_by(block, kept.last()?.notches else block.notches),
    itinerary: Itinerary { ..itinerary, visits: kept, cut },
  }
}

// Returns how many of these visits to make. That's 0 unless he may stop after one with a gain.
fn best_stop(today: [Outcome], visits: [Visit]) -> Int {
  proved require every visit in visits {
    (visit.verdict is :may_stop) == harms_nobody(today, visit.outcomes)
  }

  claim is_best_stop(today, visits, result)

  var count = 0, best = worst_of(today)
  for v, visit in visits {
    invariant 0 <= count <= v and is_best_stop(today, visits[..v], count)
    invariant best == worst_of(if count == 0 { today } else { visits[count - 1].outcomes })

    worst = worst_of(visit.outcomes)
    if visit.verdict is :may_stop and worst.beats(best) {
      count = v + 1
      best = worst
    }
  }

  count
}

pub fn Job.conclusion(self) -> Conclusion {
  if @advice.balanced is some(balanced) { return :turn_valves(balanced) }
  if @itinerary?.cut is some(cut) { :too_few_visits(cut.total) } else { :nothing_to_gain }
}
