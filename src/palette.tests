import ./samples { tower }

test "water runs from the night's blue to the boiler's red" {
  shades = [10.0, 16.0, 34.0, 52.0, 70.0].map(degrees => water(tower(), from_celsius(degrees)))
  expect shades == [night, night, water_ramp[1], water_ramp[2], water_ramp[3]]
}

test "a room is cream when it's just comfortable" {
  expect [12.0, 20.0, 28.0].map(degrees => air(tower(), degrees))
    == [air_ramp[0], air_ramp[2], air_ramp[4]]
}
