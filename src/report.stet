// Puts the advice into words.
import unicode
import ./advice { Advice, Turn }
import ./building { Building }
import ./flow
import ./job { Itinerary, Job }
import ./outcome { Outcome, slowest, worst_of }
import ./round { Visit }
import ./trial { Trial }

pub fn write(block: Building, job: Job) -> Text {
  report = [
    "{block.name}: {weather(block)}\n",
    room_table(block, job.advice),
    radiator_table(block, job.advice),
    verdict(block, job).join("\n"),
  ].join("\n")
  if job.itinerary is some(Itinerary { visits, is_listed: true, .. }) and not visits.is_empty() {
    "{report}\n\n{visit_table(block, job.advice, visits).trim_end()}"
  } else {
    report
  }
}

pub fn weather(block: Building) -> Text {
  day = block.conditions
  "{day.outside_c} °C outside. Rooms start at {day.start_c} °C and are comfortable at {day.comfortable_c} °C."
}

// Returns the conclusion, a sentence at a time.
fn verdict(block: Building, job: Job) -> List<Text> {
  var lines: List<Text> = ["Slowest room today: {slowest_room(block, job.advice.today.outcomes)}."]
  lines.append(match job.conclusion() {
    :turn_valves(balanced) => [
      "Slowest room once balanced: {slowest_room(block, balanced.outcomes)}.",
      "Recommended: {work(job.advice.turns())}, as shown under Notch.",
    ]
    :too_few_visits(_) => [
      "Leave the valves as they are. No better setting was found in so few visits.",
    ]
    :nothing_to_gain => ["Leave the valves as they are. No better setting was found."]
  })

  if job.itinerary is some(Itinerary { visits, cut: some(cut), .. }) {
    (kept, total, at_the_end) = (visits.size, cut.total, slowest_room(block, cut.final_outcomes))
    lines.push("That's {kept} of {total} visits. Slowest room after all {total}: {at_the_end}.")
  }

  lines
}

fn work(turns: [Turn]) -> Text {
  opened = turns.count(turn => turn.opens())
  [("tighten", turns.size - opened), ("open", opened)]
    .filter(((_, count)) => count > 0)
    .map(((verb, count)) => "{verb} {count.with_noun("valve", "valves")}")
    .join(" and ")
}

pub fn slowest_room(block: Building, outcomes: [Outcome]) -> Text {
  "{block.rooms[slowest(outcomes)].name}, {worst_of(outcomes).label()}"
}

fn room_table(block: Building, advice: Advice) -> Text {
  last = block.conditions.minutes
  var rows: List<List<Text>> = [["Room", "Floor", "Comfortable after", "°C at {last} min"]]
  for index, room in block.rooms {
    rows.push([
      room.name,
      "{room.floor}",
      compare(advice, trial => trial.outcomes[index].label()),
      compare(
        advice,
        trial => outcome.degrees(outcome.to_tenths(trial.morning.minutes[last].rooms_c[index])),
      ),
    ])
  }

  unicode.format_table(rows, [:left, :right, :left, :left])
}

fn radiator_table(block: Building, advice: Advice) -> Text {
  var rows: List<List<Text>> = [["Radiator", "Notch", "Litres an hour", "Water arrives (min:s)"]]
  for r, radiator in block.radiators {
    rows.push([
      radiator.name,
      notch_label(block, advice, r),
      compare(advice, trial => flow.litres_per_hour(trial.morning.flows.radiators[r]).to_fixed(1)),
      compare(advice, trial => clock(trial.morning.arrivals[radiator.junction])),
    ])
  }

  unicode.format_table(rows, [:left, :left, :left, :left])
}

fn visit_table(block: Building, advice: Advice, visits: [Visit]) -> Text {
  var notches = List.filled(block.rooms.size, List<Text>())
  for r, radiator in block.radiators { notches[radiator.room].push(notch_label(block, advice, r)) }

  var rows: List<List<Text>> = [["Visit", "Room", "Notch", "Slowest room then", "May stop"]]
  for index, visit in visits {
    may_stop: Text = match visit.verdict {
      :may_stop => "yes"
      :leaves_cold(room) => "no, {block.rooms[room].name} is left cold"
      :worse_than_today => "no, worse than today"
    }

    rows.push([
      "{index + 1}",
      block.rooms[visit.room].name,
      notches[visit.room].join(", "),
      slowest_room(block, visit.outcomes),
      may_stop,
    ])
  }

  unicode.format_table(rows, [:right, :left, :left, :left, :left])
}

fn notch_label(block: Building, advice: Advice, r: Int) -> Text {
  notch = compare(advice, trial => "{trial.notches[r]}")
  if block.radiators[r].is_fixed { "{notch} (fixed)" } else { notch }
}

// Shows today's value, followed by the balanced one if that differs.
fn compare(advice: Advice, show: fn(Trial) -> Text) -> Text {
  today = show(advice.today)
  balanced = show(advice.balanced else return today)
  if balanced == today { today } else { "{today} → {balanced}" }
}

fn clock(second: Int?) -> Text {
  total = second else return "never"
  "{total / 60}:{(total % 60).zero_pad(2)}"
}

expect clock(65) == "1:05" and clock(none) == "never"
