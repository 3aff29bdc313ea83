import ./animation { Timeline }
import ./building { Building }
import ./description
import ./layout { Layout }
import ./playback/checks { check_picture }
import ./playback/heat { looks_hot }
import ./playback/parts { Side, is_front, point_of, sides }
import ./playback/routes { expected_legs }
import ./playback/shades { night_blue }
import ./samples { Branches, tower, tower_with }
import ./trial { Trial }

test "the top radiator is drawn cold until the second that its water arrives" {
  with_scene(tower(), scene => {
    heat = section_heat(scene, 2, 0)
    expect heat[0].second == 174 and heat[0].value.svg() == night_blue
    expect final_value(heat) != night_blue
  })
}

test "in a short morning, the hot water stops partway up the last pipe" {
  with_scene(tower_with(`"pump"`, `"morning": {"minutes": 2}, "pump"`), scene => {
    // It enters at second 39 and would leave at 174, so 54 of its 135 seconds are left.
    expect draw(scene).text().contains(`stroke-dashoffset="0.4"`)
    expect section_heat(scene, 2, 0).all(frame => frame.value.svg() == night_blue)
  })
}

test "pipes that carry nothing show no hot water" {
  with_scene(tower_with(`"bore_mm": 16`, `"bore_mm": 1`), scene => {
    expect scene.trial.morning.flows.radiators[2] == 0
    top = scene.plan.legs.first_where(leg => leg.role == :pipe(2, 3)) else panic("no pipe")
    dry = draw_supply(scene, top, 0)
    expect dry.hot.text() == "" and not dry.cold.text().contains("<animate")
    expect not draw(scene).text().lower_ascii().contains("nan")
  })
}

test "cold water is blue, even if the boiler is less than a millionth of a degree warmer" {
  weather = `"morning": {"start_c": -1e-9, "minutes": 5}, "boiler": {"flow_c": 0}, "pump"`
  with_scene(tower_with(`"pump"`, weather), scene => {
    expect section_heat(scene, 2, 0).all(frame => frame.value.svg() == night_blue)
  })
}

test "a return pipe stays blue until warm water has come back to it" {
  side = sides(long_tower())[0]
  expect side.trial.morning.minutes[30].returning[1] <= 16_000_000
  back = side.pipe_paths()[pipe_to(side, 1)]
  expect back.stays("stroke", night_blue, until: point_of(side.block, 30 * 60))
}

test "the picture is right when the water takes many minutes to get round" (
  branches: Branches,
  is_weak: Bool,
) {
  var described = samples.describe(branches)
  for edit pipe in described.pipes { pipe.bore_mm *= 4.0 }
  if is_weak { described.boiler.power_kw = 2.0 }
  check_picture(Building.new(described))
}

test "two minutes in, the hot water is only a little way along a slow pipe" {
  side = sides(long_tower())[0]
  expect side.trial.morning.arrivals[1..3] == [24, 1211]
  fronts = side.pipe_paths().filter(path => is_front(path))
  unfilled = fronts[pipe_to(side, 2)].amount("stroke-dashoffset", point_of(side.block, 120))
  expect (1.0 - unfilled).is_near(0.08, 0.01)
}

test "a cold pipe doesn't hide the hot one that goes up the same wall" {
  // The top floor has a slow pipe of its own from the boiler.
  var described = description.parse(samples.tower_json)
  described.pipes[0] = description.Pipe { from: "boiler", to: "c", length_m: 60.0, bore_mm: 20.0 }
  described.pipes.reverse()
  side = sides(Building.new(described))[0]
  expect side.trial.morning.minutes[1].radiators[0][0] > 25_000_000
  feed = Layout.new(side.block).junctions[side.block.radiators[0].junction] else panic("no place")
  expect looks_hot(side, point_of(side.block, 60)).get((feed.x, feed.y + 5)) == true
}

test "no hot water is drawn at the shop's radiator until its own slow pipe has filled" {
  side = sides(building.parse(samples.two_risers_json))[0]
  feed = Layout.new(side.block).junctions[side.block.radiators[0].junction] else panic("no place")
  looks = [1, 13, 14].map(minute => {
    looks_hot(side, point_of(side.block, minute * 60)).get((feed.x, feed.y)) == true
  })

  expect looks == [false, false, true]
}

test "each of three pipes from the cellar has its own line" {
  check_picture(building.parse(samples.two_risers_json))
}

test "two pipes that are joined end to end are drawn in one line, each with its own front" {
  block = tower_with(
    `"to": "c",`,
    `"to": "joint", "length_m": 9, "bore_mm": 20}, {"from": "joint", "to": "c",`,
  )
  (plain, jointed) = (Layout.new(tower()), Layout.new(block))
  expect jointed.rooms == plain.rooms and jointed.junctions[4] == plain.junctions[3]
  expect jointed.junctions[2..].map(place => place?.y) == [197, 149, 101]
  check_picture(block)
}

fn with_scene(block: Building, look: fn(Scene)) {
  (plan, trial) = (Layout.new(block), Trial.new(block, block.notches))
  timeline = Timeline { seconds: block.conditions.minutes * 60 }
  look(Scene.new(block, plan, trial, timeline, trial.morning.flows.junctions[0]))
}

// The water takes over a quarter of an hour to reach the first radiator, and as long to come back.
fn long_tower() -> Building {
  source = samples.tower_json
    .replace(`"length_m": 3, "bore_mm": 16`, `"length_m": 100, "bore_mm": 32`)
    .replace(`"at": "a"`, `"at": "b"`)
  building.parse(source)
}

// Which leg is the pipe that feeds a junction.
fn pipe_to(side: Side, junction: Int) -> Int {
  expected_legs(side, Layout.new(side.block))
      .find_where(leg => leg.from != junction and leg.to == junction)
    else panic("no pipe")
}
