test judge {
  [16.0, 19.9, 20.0, 21.0], 20.0 => :comfortable(2)
  [20.0, 21.0], 20.0             => :comfortable(0)
  [20.5, 19.5, 20.5], 20.0       => :comfortable(2)
  [20.5, 21.0, 19.99], 20.0      => :cold(199)
  [1.0, -0.01], 20.0             => :cold(-1)
}

test slowest {
  [:comfortable(9), :comfortable(30), :comfortable(30)] => 1
  [:comfortable(180), :cold(199), :comfortable(3)]      => 1
  [:cold(199), :cold(-5), :cold(150)]                   => 1
}

expect Outcome.comfortable(42).label() == "42 min"
expect Outcome.cold(-5).label() == "only -0.5 °C"
