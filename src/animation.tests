const hour = Timeline { seconds: 3600 }

fn gray(level: F64) -> Color {
  byte = u8(level.to_int_clamped(0, 255))
  colors.rgb(byte, byte, byte)
}

test "the clock runs forward, and lingers on the first minutes" {
  expect hour.position(0) == starts_at and hour.position(3600).is_near(ends_at, 1e-12)
  expect every second in 0..3600 { hour.position(second) < hour.position(second + 1) }
  expect hour.position(180) > 0.25
}

test "the first and last values are held while the loop rests" {
  moving = hour.animate("fill", :smooth, [
    Keyframe { second: 0, value: :color(gray(1.0)) },
    Keyframe { second: 3600, value: :color(gray(255.0)) },
  ])
  expect moving.text()
    .contains(`keyTimes="0;0.0200;0.8600;1" values="#010101;#010101;#ffffff;#ffffff"`)
}

test "a tint waits for the water, and skips changes too small to see" {
  keyframes = tint([0.0, 0.0, 50.0, 51.0, 52.0, 90.0, 91.0].map(gray), 100)
  expect keyframes.map(frame => frame.second) == [100, 120, 240, 300, 360]
  expect final_value(keyframes) == "#5b5b5b"
}

test "a caption has one line for each wording, and only the last shows in a still" {
  lines = hour.caption(0, 0, ["a", "a", "<b>", "c", "c"]).into_text()
  expect lines.count("<text") == 3 and lines.contains("&lt;b&gt;")
  expect lines.cut_text(`<g opacity="1">`).1?.count("<text") == 1
}
