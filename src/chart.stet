// Charts every room's temperature through one morning. The lines grow as the clock runs.
import markup
import ./animation { Keyframe, Timeline }
import ./cutaway { Scene }
import ./outcome { slowest }
import ./trial { Trial }

const plot_height = 170
const left_gutter = 44

pub const height = plot_height + 30

// The whole degrees at the bottom and the top of the plot.
pub data Scale { low: F64, high: F64 }

pub fn Scale.around(degrees: F64) -> Scale {
  Scale { low: degrees.floor() - 1.0, high: degrees.ceil() + 1.0 }
}

pub fn Scale.include(edit self, trial: Trial) {
  for snapshot in trial.morning.minutes {
    for degrees in snapshot.rooms_c {
      @low = min(@low, degrees.floor())
      @high = max(@high, degrees.ceil())
    }
  }
}

fn Scale.y(self, degrees: F64) -> Text {
  ((@high - degrees) / (@high - @low) * F64(plot_height)).to_fixed(1)
}

fn minutes_between_ticks(minutes: Int) -> Int {
  [1, 2, 5, 10, 15, 30, 60, 120].first_where(step => minutes <= 8 * step) else 240
}

// Hides the part of the lines that the clock hasn't reached. A page's charts share one of these.
pub fn clip(timeline: Timeline, full_width: Int) -> Html {
  (width, last) = (full_width - left_gutter, timeline.seconds / 60)
  growth = List.filled_by(last + 1, minute => {
    Keyframe { second: minute * 60, value: :number((F64(minute * width) / F64(last)).round_to(1)) }
  })

  """
    <clipPath id="so-far"><rect y="-2" width="{width}" height="{plot_height + 4}">{timeline.animate("width", :smooth, growth)}</rect></clipPath>
    """
}

pub fn draw(scene: Scene, scale: Scale, full_width: Int) -> Html {
  (width, last) = (full_width - left_gutter, scene.block.conditions.minutes)
  per_minute = F64(width) / F64(last)
  worst = slowest(scene.trial.outcomes)
  var lines = List<Html>(), ticks = List<Html>()
  for room in 0..scene.block.rooms.size {
    if room != worst {
      lines.push(draw_line(scene, scale, per_minute, room, "room-line"))
    }
  }

  lines.push(draw_line(scene, scale, per_minute, worst, "slowest-line"))
  for minute in 0..=last by minutes_between_ticks(last) {
    ticks.push("""
      <text class="soft middle" x="{minute * width / last}" y="{plot_height + 20}">{minute} min</text>
      """)
  }

  comfort_y = scale.y(scene.block.conditions.comfortable_c)
  """

    <g transform="translate({left_gutter} 0)">
    <rect fill="#1b2440" width="{width}" height="{plot_height}"/><g clip-path="url(#so-far)">{lines}</g>
    <g transform="translate(0 {comfort_y})"><path d="M0 0H{width}" stroke="#5fd6a0" stroke-dasharray="5 4"/>
    <text class="end" x="{width - 6}" y="-6" fill="#5fd6a0" stroke="#1b2440" stroke-width="4" paint-order="stroke">Comfortable, {scene.block.conditions.comfortable_c}°</text></g>
    <text class="soft end" x="-8" y="11">{scale.high}°</text>
    <text class="soft end" x="-8" y="{plot_height}">{scale.low}°</text>{ticks}</g>
    """
}

fn draw_line(scene: Scene, scale: Scale, per_minute: F64, room: Int, class: Str) -> Html {
  minutes = scene.trial.morning.minutes
  points = List<Text>.filled_by(minutes.size, minute => {
    "{(F64(minute) * per_minute).to_fixed(1)},{scale.y(minutes[minute].rooms_c[room])}"
  })

  """

    <polyline class="{class}" points="{points.join(" ")}"><title>{scene.block.rooms[room].name}</title></polyline>
    """
}
