import ./animation { Timeline }
import ./building { Building }
import ./layout { Layout }
import ./samples { tower, tower_with }
import ./trial { Trial }

fn with_scene(block: Building, look: fn(Scene)) {
  (plan, trial) = (Layout.new(block), Trial.new(block, block.notches))
  timeline = Timeline { seconds: block.conditions.minutes * 60 }
  look(Scene.new(block, plan, trial, timeline, trial.morning.flows.junctions[0]))
}

const night_blue = "#3884eb"

test "the top radiator is drawn cold until the second that its water arrives" {
  with_scene(tower(), scene => {
    heat = section_heat(scene, 2, 0)
    expect heat[0].second == 174 and heat[0].value.svg() == night_blue
    expect final_value(heat) != night_blue
  })
}

test "in a short morning, the hot water stops partway up the last pipe" {
  with_scene(tower_with(`"pump"`, `"morning": {"minutes": 2}, "pump"`), scene => {
    // It enters at second 39 and would leave at 174, so 54 of its 135 seconds are left.
    expect draw(scene).text().contains(`stroke-dashoffset="0.4"`)
    expect section_heat(scene, 2, 0).all(frame => frame.value.svg() == night_blue)
  })
}

test "pipes that carry nothing show no hot water" {
  with_scene(tower_with(`"bore_mm": 16`, `"bore_mm": 1`), scene => {
    expect scene.trial.morning.flows.radiators[2] == 0
    top = scene.plan.legs.first_where(leg => leg.role == :pipe(2, 3)) else panic("no pipe")
    dry = draw_supply(scene, top, 0)
    expect dry.hot.text() == "" and not dry.cold.text().contains("<animate")
    expect not draw(scene).text().lower_ascii().contains("nan")
  })
}

test "cold water is blue, even if the boiler is less than a millionth of a degree warmer" {
  weather = `"morning": {"start_c": -1e-9, "minutes": 5}, "boiler": {"flow_c": 0}, "pump"`
  with_scene(tower_with(`"pump"`, weather), scene => {
    expect section_heat(scene, 2, 0).all(frame => frame.value.svg() == night_blue)
  })
}
