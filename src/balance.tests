import ./advice { Turn }
import ./description
import ./morning
import ./samples { Branches, grown, tower, tower_with }
import ./scores { score }

test "the tower's lower valves are tightened, and its top floor gets comfortable" {
  advice = advise(tower())
  advised = advice.balanced else panic("no advice")
  expect advice.today.outcomes[2] is :cold(_)
  expect advised.outcomes.all(room => room is :comfortable(_))
  expect advised.notches[0] < 8 and advised.notches[1] < 8 and advised.notches[2] == 8
}

test "on the tower, the search does as well as trying every setting of the lower valves" {
  block = tower()
  found = (advise(block).balanced else panic("no advice")).worst()
  for low in 1..=8 {
    for mid in 1..=8 {
      expect not Trial.new(block, [low, mid, 8]).worst().beats(found)
    }
  }
}

test "nothing is recommended for rooms that are alike" {
  source = samples.tower_json.replace(`"at": "b"`, `"at": "a"`).replace(`"at": "c"`, `"at": "a"`)
  expect advise(building.parse(source)).balanced is none
}

test "nothing is recommended for valves that have one notch" {
  expect advise(tower_with(`"pump"`, `"valve_kv": [1.5], "pump"`)).balanced is none
}

test "a caretaker who follows the advice gets the better morning that it promised" (
  branches: Branches,
) {
  block = grown(branches)
  advised = advise(block).balanced else return
  before = outcome.of_rooms(block, morning.simulate(block, block.notches))
  after = outcome.of_rooms(block, morning.simulate(block, advised.notches))
  expect after == advised.outcomes
  expect before.any(was => after.all(now => score(now) < score(was)))
  for r, notch in advised.notches {
    expect 1 <= notch <= block.valve_kv.size
    if block.radiators[r].is_fixed { expect notch == block.notches[r] }
  }
}

test "a weak boiler's heat isn't spread so evenly that everyone is cold" {
  block = tower_with(`"pump"`, `"boiler": {"power_kw": 3}, "pump"`)
  even = Trial.new(block, [5, 5, 8])
  advice = advise(block)
  expect even.worst().beats(advice.today.worst()) and even.outcomes.all(room => room is :cold(_))
  expect advice.today.outcomes[..2].all(room => room is :comfortable(_))
  expect (advice.balanced else advice.today).outcomes[..2].all(room => room is :comfortable(_))
}

test "the order that the rooms are listed in doesn't change the advice" {
  var described = description.parse(samples.mews_json)
  described.boiler.power_kw = each(4.0, 6.0, 100.0)
  listed = settings(Building.new(described))
  described.rooms.reverse()
  expect settings(Building.new(described)) == listed
}

fn settings(block: Building) -> Map<Text, Int> {
  advice = advise(block)
  notches = (advice.balanced else advice.today).notches
  Map.of_pairs(List.filled_by(notches.size, r => (block.radiators[r].name, notches[r])))
}

test "the greediest radiator is tightened even if it's in the slowest room" {
  // The small radiator at the foot of the stairs takes three quarters of the water.
  advice = advise(building.parse("""
    \{"name": "Stairs", "pump": \{"head_m": 1, "max_litres_per_hour": 500},
    "pipes": [
      \{"from": "boiler", "to": "a", "length_m": 8, "bore_mm": 12},
      \{"from": "a", "to": "b", "length_m": 20, "bore_mm": 12}],
    "rooms": [
      \{"name": "Flat", "floor": 1, "area_m2": 8, "radiators": [\{"at": "b", "watts": 800}]},
      \{"name": "Stairs", "floor": 0, "area_m2": 30, "radiators": [
        \{"at": "a", "watts": 400}, \{"at": "b", "watts": 3000}]}]}
    """))
  expect advice.today.outcomes[1] == advice.today.worst() and advice.today.worst() is :cold(_)
  expect advice.balanced?.worst() == :comfortable(79)
}

test "a notch off the greediest radiators can't better the advice, with or without the slowest room's" (
  branches: Branches,
) {
  var described = samples.describe(branches)
  is_evenly_fed = each(false, true)
  if is_evenly_fed {
    described.pump.max_litres_per_hour = 100.0
    for edit room in described.rooms {
      room.radiators = [description.Radiator { at: "boiler", watts: 1000.0 }]
    }
  }

  expect_no_better_step(Building.new(described))
}

test "with too little heat, only today's comfort stands in the way of a step" (seed: u64) {
  expect_no_better_step(Building.new(samples.short_of_heat(seed)))
}

fn expect_no_better_step(block: Building) {
  advice = advise(block)
  best = advice.best()
  for spares_slowest in [true, false] {
    greeds = List.filled_by(block.radiators.size, r => {
      is_spared = spares_slowest and best.outcomes[block.radiators[r].room] == best.worst()
      taken = F64(best.morning.flows.radiators[r])
      is_stuck = block.radiators[r].is_fixed or best.notches[r] == 1
      if is_spared or is_stuck { 0.0 } else { taken / block.radiators[r].watts }
    })

    step = Trial.new(block, List.filled_by(greeds.size, r => {
      best.notches[r] - Int(greeds[r] > 0.0 and greeds.all(other => greeds[r] >= 0.8 * other))
    }))

    if keeps_comfort(advice.today.outcomes, step.outcomes) {
      expect score(best.worst()) <= score(step.worst())
    }
  }
}

test "in any building, the order of the rooms doesn't change the advice" (branches: Branches) {
  var described = samples.describe(branches)
  described.rooms.reverse()
  expect settings(Building.new(described)) == settings(grown(branches))
}

test "a valve that couldn't be tightened at first is tried again once the others have moved" {
  advice = advise(building.parse("""
    \{"name": "Thin", "pump": \{"head_m": 0.5, "max_litres_per_hour": 150},
    "pipes": [
      \{"from": "boiler", "to": "a", "length_m": 8, "bore_mm": 12},
      \{"from": "a", "to": "b", "length_m": 3, "bore_mm": 12},
      \{"from": "b", "to": "c", "length_m": 20, "bore_mm": 12}],
    "rooms": [
      \{"name": "Low", "floor": 0, "area_m2": 16, "radiators": [\{"at": "a", "watts": 1400}]},
      \{"name": "Mid", "floor": 1, "area_m2": 16, "radiators": [\{"at": "b", "watts": 2000}]},
      \{"name": "Top", "floor": 2, "area_m2": 16, "radiators": [\{"at": "c", "watts": 2000}]}]}
    """))
  expect advice.balanced?.worst() == :comfortable(149)
}

test "a caretaker who follows the advice and asks again has nothing more to turn" (
  branches: Branches,
) {
  var described = samples.describe(branches)
  described.pump.max_litres_per_hour = each(100.0, 300.0)
  expect_nothing_more_to_turn(described)
}

test "with too little heat, a caretaker who asks again has nothing more to turn" (seed: u64) {
  expect_nothing_more_to_turn(samples.short_of_heat(seed))
}

test "asking again finds nothing, though a room that the advice warmed is now protected" {
  expect_nothing_more_to_turn(description.parse("""
    \{"name": "Newly Warm", "pump": \{"head_m": 2, "max_litres_per_hour": 200},
    "boiler": \{"power_kw": 4},
    "pipes": [
      \{"from": "boiler", "to": "a", "length_m": 3, "bore_mm": 11},
      \{"from": "a", "to": "b", "length_m": 20, "bore_mm": 16},
      \{"from": "b", "to": "c", "length_m": 20, "bore_mm": 10},
      \{"from": "c", "to": "d", "length_m": 20, "bore_mm": 10}],
    "rooms": [
      \{"name": "Low", "floor": 0, "area_m2": 16, "radiators": [\{"at": "a", "watts": 1280}]},
      \{"name": "Mid", "floor": 1, "area_m2": 25, "radiators": [\{"at": "b", "watts": 2000}]},
      \{"name": "High", "floor": 2, "area_m2": 20, "radiators": [\{"at": "c", "watts": 2400}]},
      \{"name": "Top", "floor": 3, "area_m2": 10, "radiators": [\{"at": "d", "watts": 1200}]}]}
    """))
}

fn expect_nothing_more_to_turn(take described: description.Description) {
  advised = advise(Building.new(described)).balanced else return
  var r = 0
  for edit room in described.rooms {
    for edit radiator in room.radiators {
      radiator.notch = advised.notches[r]
      r += 1
    }
  }

  expect advise(Building.new(described)).turns() == []
}

test "a slow room is helped when its radiator is about as greedy as the others" {
  // Tightening all three together would change nothing.
  advice = advise(building.parse("""
    \{"name": "Alike", "pump": \{"head_m": 1, "max_litres_per_hour": 150},
    "boiler": \{"power_kw": 1.68},
    "pipes": [
      \{"from": "boiler", "to": "a", "length_m": 3, "bore_mm": 8},
      \{"from": "a", "to": "b", "length_m": 3, "bore_mm": 20}],
    "rooms": [
      \{"name": "Big", "floor": 0, "area_m2": 12, "radiators": [\{"at": "b", "watts": 680}]},
      \{"name": "Left", "floor": 0, "area_m2": 8, "radiators": [\{"at": "b", "watts": 800}]},
      \{"name": "Right", "floor": 0, "area_m2": 8, "radiators": [\{"at": "b", "watts": 800}]}]}
    """))
  expect advice.balanced?.notches == [8, 7, 7]
}

fn expect_no_better_notch(block: Building) {
  advice = advise(block)
  best = advice.best()
  for r, advised in best.notches {
    for notch in [advised - 1, advised + 1] {
      if block.radiators[r].is_fixed or not 1 <= notch <= block.valve_kv.size { continue }
      var notches = copy best.notches
      notches[r] = notch
      after = outcome.of_rooms(block, morning.simulate(block, notches))
      if keeps_comfort(advice.today.outcomes, after) {
        expect after.any(room => score(room) >= score(best.worst()))
      }
    }
  }
}

test "one notch on one valve can't better the advice" (branches: Branches) {
  expect_no_better_notch(grown(branches))
}

test "with too little heat, one notch on one valve can't better the advice" (seed: u64) {
  expect_no_better_notch(Building.new(samples.short_of_heat(seed)))
}

test "the top floors don't freeze in a building that's too large to try each valve in" {
  terrace = samples.terrace(samples.ash_json)
  expect advise(Building.new(terrace)).best().worst() == :cold(192)
}

test "Flat 2C's valve is opened, and Linden Court isn't throttled down to it" {
  set_time_limit(120s)
  advice = advise(samples.linden_court(flat_2c_notch: 2))
  expect advice.best().worst() == :comfortable(76)
  expect advice.turns().filter(turn => turn.opens()) == [Turn { radiator: 10, from: 2, to: 5 }]
}

test "valves are opened in a building that's too large to try each valve in" {
  advice = advise(Building.new(samples.terrace(samples.two_risers_json)))
  expect advice.turns().count(turn => turn.opens()) == 14
  expect advice.best().worst() == :comfortable(55)
}

test "a small gain from opening one valve doesn't hide a large one from tightening two" {
  // Opening the top floor's valve gets it to 19.3 degrees, and no step gains from there.
  advice = advise(building.parse("""
    \{"name": "Dead End", "pump": \{"head_m": 1, "max_litres_per_hour": 390},
    "valve_kv": [0.2, 0.5, 1.5],
    "pipes": [
      \{"from": "boiler", "to": "a", "length_m": 20, "bore_mm": 16},
      \{"from": "a", "to": "b", "length_m": 3, "bore_mm": 16},
      \{"from": "b", "to": "c", "length_m": 8, "bore_mm": 12}],
    "rooms": [
      \{"name": "Low", "floor": 0, "area_m2": 25, "radiators": [\{"at": "a", "watts": 2000}]},
      \{"name": "Mid", "floor": 1, "area_m2": 25, "radiators": [\{"at": "b", "watts": 2000}]},
      \{"name": "Top", "floor": 2, "area_m2": 20, "radiators": [
        \{"at": "c", "watts": 2000, "notch": 2}]}]}
    """))
  expect advice.best().notches == [2, 2, 2] and advice.best().worst() == :comfortable(128)
}

test "with too little heat and coarse valves that stand anywhere, the advice keeps its promises" (
  seed: u64,
) {
  var described = samples.badly_set(seed)
  block = Building.new(described)
  advice = advise(block)
  tightened = search(block, Advice.new(advice.today), :todays_notch)
  expect score(advice.best().worst()) <= score(tightened.best().worst())
  expect_no_better_notch(block)
  expect_nothing_more_to_turn(described)
  described.rooms.reverse()
  expect settings(Building.new(described)) == settings(block)
}

test "asking again finds nothing in a large building whose valves were opened" {
  set_time_limit(120s)
  expect_nothing_more_to_turn(samples.terrace(samples.two_risers_json))
}

// Works out both plain settings for each notch as README.md defines them, and not by the search's
// own code.
fn expect_no_better_plain_setting(block: Building) {
  advice = advise(block)
  today = advice.today.outcomes
  for notch in 1..=block.valve_kv.size {
    for spares_comfortable in [false, true] {
      var notches = copy block.notches
      for r, radiator in block.radiators {
        is_spared = spares_comfortable and today[radiator.room] is :comfortable(_)
        if not radiator.is_fixed and not is_spared { notches[r] = notch }
      }

      after = outcome.of_rooms(block, morning.simulate(block, notches))
      if keeps_comfort(today, after) {
        expect after.any(room => score(room) >= score(advice.best().worst()))
      }
    }
  }
}

test "no plain setting betters the advice" (branches: Branches) {
  expect_no_better_plain_setting(grown(branches))
}

test "with too little heat, no plain setting betters the advice" (seed: u64) {
  expect_no_better_plain_setting(
    Building.new(each(samples.short_of_heat(seed), samples.badly_set(seed)))
  )
}

test "asking again finds nothing, though the advice has plain settings of its own" {
  expect_nothing_more_to_turn(description.parse("""
    \{"name": "Plain Twice", "pump": \{"head_m": 2, "max_litres_per_hour": 150},
    "boiler": \{"power_kw": 2.5}, "valve_kv": [0.2, 0.5, 1.5],
    "pipes": [
      \{"from": "boiler", "to": "a", "length_m": 3, "bore_mm": 12},
      \{"from": "a", "to": "b", "length_m": 8, "bore_mm": 12},
      \{"from": "b", "to": "c", "length_m": 3, "bore_mm": 12},
      \{"from": "c", "to": "d", "length_m": 3, "bore_mm": 12}],
    "rooms": [
      \{"name": "A", "floor": 0, "area_m2": 10, "radiators": [\{"at": "a", "watts": 1000}]},
      \{"name": "B", "floor": 1, "area_m2": 16, "radiators": [\{"at": "b", "watts": 1000}]},
      \{"name": "C", "floor": 2, "area_m2": 16, "radiators": [\{"at": "c", "watts": 1000}]},
      \{"name": "D", "floor": 3, "area_m2": 16, "radiators": [\{"at": "d", "watts": 2000}]}]}
    """))
}
