// Mixes the streams of water that come back to one junction.
import ./temperature { Temperature }

pub type Blend {
  pub readonly flow: Int = 0,
  pub readonly heat: Int = 0,  // This adds up each stream's flow times its temperature.
}

pub fn Blend.new() -> Blend { Blend {} }

pub fn Blend.pour_in(edit self, flow: Int, stream: Temperature) {
  proved require flow >= 0
  claim @flow == old @flow + flow, @heat == old @heat + flow * stream

  @flow += flow
  @heat += flow * stream
}

// Returns the temperature of the stream that leaves, or none if the water stands still.
pub fn Blend.pour_out(self, flow: Int) -> Temperature? {
  // The water that leaves the junction equals the water that came back to it.
  proved require flow == @flow
  claim (result is none) == (flow == 0)

  // It takes all the heat along, to within a millionth of a degree.
  claim if result is some(mixed) { (flow * mixed - @heat).abs() < flow.abs() }

  if flow == 0 { none } else { @heat / flow }
}

test "the larger stream counts for more" {
  var blend = Blend.new()
  expect blend.pour_out(0) is none
  blend.pour_in(3, 60)
  blend.pour_in(1, 20)
  expect blend.pour_out(4) == 50
}
