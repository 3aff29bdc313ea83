import ./temperature { from_celsius }

const hot = from_celsius(70.0)
const air = from_celsius(20.0)

fn kilowatt(flow: Int) -> Radiator {
  shape = building.Radiator { name: "A", room: 0, junction: 0, watts: 1000.0, litres: 6.0 }
  Radiator.new(shape, flow, 400_000.0, air)
}

// Returns the joules given to the room.
fn Radiator.run(edit self, seconds: Int) -> F64 {
  var given = 0.0
  for _ in 0..seconds {
    @take_in(hot)
    given += @give_heat(air, @output(air))
  }

  given
}

test "with plenty of water, a radiator gives its rated output" {
  var radiator = kilowatt(2_000_000)
  _ = radiator.run(100)
  expect radiator.run(1).is_near(1000.0, 5.0)
}

test "a starved radiator is hot at one end only" {
  var radiator = kilowatt(2000)
  _ = radiator.run(7200)
  expect radiator.run(1) < 400.0
  expect celsius(radiator.sections[0]) > 50.0 and celsius(radiator.outlet) < 32.0
}

test "the heat that the water leaves behind is in the room or in the radiator" (flow: u16) {
  var radiator = kilowatt(flow), brought = 0.0, given = 0.0
  for _ in 0..200 {
    radiator.take_in(hot)
    brought += F64(flow) * 4186e-6 * celsius(hot - radiator.outlet)
    given += radiator.give_heat(air, radiator.output(air))
  }

  // Rounding can lose a millionth of a degree a second, which comes to 7.4 joules.
  stored = celsius(radiator.sections.sum() - 4 * air) / 4.0 * (6.0 * 4186.0 + 11_500.0)
  expect brought.is_near(given + stored, 8.0)
}

test "a warm room doesn't warm a cold radiator" {
  var radiator = kilowatt(0)
  warmer = from_celsius(25.0)
  expect radiator.give_heat(warmer, radiator.output(warmer)) == 0.0
    and radiator.sections == [air; 4]
}
