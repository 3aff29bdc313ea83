import ./samples { tower }

test "the scale has room for the coldest and the warmest reading" {
  var scale = Scale.around(20.0)
  scale.include(Trial.new(tower(), [8, 8, 8]))
  expect scale == Scale { low: 14.0, high: 26.0 }
  expect [26.0, 20.0, 14.0].map(degrees => scale.y(degrees)) == ["0.0", "85.0", "170.0"]
}

test minutes_between_ticks {
  1    => 1
  180  => 30
  1440 => 240
}
