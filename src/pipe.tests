import ./temperature { celsius, from_celsius }

// This holds 785,398 microlitres.
fn ten_metres(loss_w_per_m_k: F64) -> building.Pipe {
  building.Pipe { from: 0, length_m: 10.0, bore_mm: 10.0, loss_w_per_m_k }
}

test "the night's water comes out first, and then the parcels in order" {
  var pipe = Pipe.new(ten_metres(0.0), 250_000, 16)
  expect List.filled_by(7, second => pipe.carry(second, 70 + second))
    == [16, 16, 16, 16, 70, 71, 72]
}

test "water that stands still brings no heat" {
  var pipe = Pipe.new(ten_metres(each(0.0, 0.3)), 0, 16)
  for second in 0..100 { expect pipe.carry(second, 70) == 16 }
}

test "a parcel cools on its way" {
  // The pipe loses 10 W/K and the flow carries 41.86, so 50 degrees become 50 * exp(-10 / 41.86).
  var pipe = Pipe.new(ten_metres(1.0), 10_000, from_celsius(20.0))
  leaving = List.filled_by(80, second => celsius(pipe.carry(second, from_celsius(70.0))))
  expect leaving[78] == 20.0 and leaving[79].is_near(59.375, 0.001)
}
