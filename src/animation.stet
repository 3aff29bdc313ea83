// Plays a morning as a loop of SVG animation, which needs no script.
//
// The water crosses a building in minutes, and the rooms take hours. So the clock starts slowly and
// speeds up. Whatever moves is drawn as it ends the morning, for viewers that can't animate.
import colors { Color }
import markup

const loop_seconds = 36

// The loop rests before and after the morning. These are shares of the whole loop.
const starts_at = 0.02
const ends_at = 0.86

pub type Value = number(F64) | color(Color)

// What an attribute is at some second of the morning.
pub data Keyframe { second: Int, value: Value }

pub table Pace | mode: Str {
  smooth       | "linear"
  sudden       | "discrete"
}

pub data Timeline { seconds: Int }

pub fn Value.svg(self) -> Text {
  match self {
    :number(amount) => "{amount}"
    :color(shade) => "#{(shade.rgba >> 8).hex(6)}"
  }
}

// How far through the loop this second of the morning is shown.
pub fn Timeline.position(self, second: Int) -> F64 {
  require 0 <= second <= @seconds

  steady = F64(second) / F64(@seconds)
  slow_at_first = (F64(second) / 30.0).log1p() / (F64(@seconds) / 30.0).log1p()
  starts_at + (ends_at - starts_at) * (0.25 * steady + 0.75 * slow_at_first)
}

// Animates an attribute of the element that this is put in.
pub fn Timeline.animate(self, attribute: Literal, pace: Pace, keyframes: [Keyframe]) -> Html {
  require keyframes.size > 0
  require every k in 1..keyframes.size { keyframes[k - 1].second <= keyframes[k].second }

  times = keyframes.map(frame => @position(frame.second).to_fixed(4)).join(";")
  values = keyframes.map(frame => frame.value.svg())
  held = "{values[0]};{values.join(";")};{values[values.size - 1]}"

  // An Html literal takes no data in `values`. Only numbers and colors can get into this one.
  markup.any_html("""
    <animate attributeName="{attribute}" calcMode="{pace.mode}" dur="{loop_seconds}s" repeatCount="indefinite" keyTimes="0;{times};1" values="{held}"/>
    """)
}

// Shows `content` from one second on, and hides it again at `until` if that's given.
pub fn Timeline.show(self, from: Int, until: Int?, content: Html) -> Html {
  var keyframes = List<Keyframe>()
  if from > 0 { keyframes.push(Keyframe { second: 0, value: :number(0.0) }) }
  keyframes.push(Keyframe { second: from, value: :number(1.0) })
  if until is some(second) { keyframes.push(Keyframe { second, value: :number(0.0) }) }
  """
    <g opacity="{if until is none { 1 } else { 0 }}">{@animate("opacity", :sudden, keyframes)}{content}</g>
    """
}

// A line of text that changes, given what it says at each minute.
pub fn Timeline.caption(self, x: Int, y: Int, by_minute: [Text]) -> Html {
  var shown = List<Html>(), since = 0
  for minute, words in by_minute {
    next = by_minute.get(minute + 1)
    if next == words { continue }
    line: Html = "<text x=\"{x}\" y=\"{y}\">{words}</text>"
    shown.push(@show(since * 60, next.map(_ => (minute + 1) * 60), line))
    since = minute + 1
  }

  Html.join(shown)
}

// Fades through the colors that something has at each minute. The color doesn't move before `from`,
// since fading in from the minute before would show heat that hasn't arrived yet.
pub fn tint(by_minute: [Color], from: Int) -> List<Keyframe> {
  require from >= 0, by_minute.size > 0
  claim result.size > 0 and result[0].second == from and result[0].value == :color(by_minute[0])
  claim every k in 1..result.size { result[k].second > from }

  var last = by_minute[0]
  var keyframes: List<Keyframe> = [Keyframe { second: from, value: :color(last) }]
  for minute in from / 60 + 1..by_minute.size {
    // The minute before a change needs a keyframe too, or the fade would start from an earlier one.
    shade = by_minute[minute]
    if minute == by_minute.size - 1
        or looks_different(shade, last)
        or looks_different(by_minute[minute + 1], last) {
      keyframes.push(Keyframe { second: minute * 60, value: :color(shade) })
      last = shade
    }
  }

  keyframes
}

// Leaving out the keyframes that nobody would see keeps the file small.
fn looks_different(a: Color, b: Color) -> Bool {
  [(a.red(), b.red()), (a.green(), b.green()), (a.blue(), b.blue())].any(
    ((one, other)) => (Int(one) - Int(other)).abs() >= 6
  )
}

pub fn final_value(keyframes: [Keyframe]) -> Text { keyframes[keyframes.size - 1].value.svg() }
