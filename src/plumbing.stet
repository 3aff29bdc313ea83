// Draws the boiler, pipes and radiators over a cutaway, with the hot water spreading through them.
import markup
import ./animation { Keyframe, Value, final_value, tint }
import ./breaks
import ./cutaway { Scene }
import ./geometry { Leg }
import ./morning { Snapshot }
import ./palette
import ./radiator { section_count }
import ./temperature { Temperature }

// A return pipe is drawn this far below and to the right of its supply pipe.
const return_offset = 7
const section_pitch = 12

// The two layers of a supply pipe. All the cold ones are painted first, so that the end of a cold
// pipe hides no hot water at a junction.
data Supply { cold: Html, hot: Html = "" }

pub fn draw(scene: Scene) -> Html {
  var returns = List<Html>(), supplies = List<Supply>(), fittings = List<Html>()
  flows = scene.trial.morning.flows
  for leg in scene.plan.legs {
    match leg.role {
      :branch(_, r) => {
        supplies.push(draw_supply(scene, leg, flows.radiators[r]))
        last = section_count - 1
        var back = leg
        back.end.x += scene.plan.radiators[r].direction * section_x(last) - return_offset
        returns.push(draw_return(scene, back, section_heat(scene, r, last)))
        fittings.push(draw_radiator(scene, r))
      }
      :pipe(_, fed) | :arm(fed) => {
        supplies.push(draw_supply(scene, leg, flows.junctions[fed]))
        returns.push(draw_return(scene, leg, water(scene, fed, now => now.returning[fed])))
      }
    }
  }

  cold = List.filled_by(supplies.size, l => breaks.cut(scene.plan, l, supplies[l].cold))
  hot = List.filled_by(supplies.size, l => breaks.cut(scene.plan, l, supplies[l].hot))
  """
    <g fill="none" stroke-linejoin="round">{returns}{cold}{hot}</g>{fittings}{draw_boiler(scene)}
    """
}

fn path_of(leg: Leg) -> Text {
  Leg { start, level, end, .. } = leg
  to_level = if leg.role is not :branch(_, _) and level == start.y { "" } else { "V{level}" }
  "M{start.x} {start.y}{to_level}H{end.x}V{end.y}"
}

// The second at which the boiler's water reaches a junction, if it does before the morning ends.
fn arrival(scene: Scene, junction: Int) -> Int? {
  second = try scene.trial.morning.arrivals[junction]
  if second < scene.timeline.seconds { second } else { none }
}

// The color of some water at or beyond a junction.
fn water(scene: Scene, junction: Int, probe: fn(Snapshot) -> Temperature) -> List<Keyframe> {
  shades = scene.trial.morning.minutes.map(snapshot => palette.water(scene.block, probe(snapshot)))
  tint(shades, arrival(scene, junction) else scene.timeline.seconds)
}

// The color of one section of radiator r.
fn section_heat(scene: Scene, r: Int, section: Int) -> List<Keyframe> {
  // It starts in the night's color, and holds that until its own water arrives or the morning ends.
  claim result.size > 0 and result[0].value == :color(palette.night)
  claim every frame in result {
    frame.second >= scene.timeline.seconds
      or scene.trial.morning.arrivals[scene.block.radiators[r].junction] is some(due)
        and frame.second >= due
  }

  water(scene, scene.block.radiators[r].junction, now => now.radiators[r][section])
}

// A pipe with more flow is drawn thicker, and its parcels move faster.
fn draw_supply(scene: Scene, leg: Leg, carried: Int) -> Supply {
  route = path_of(leg)
  (from, to) = leg.junctions()
  strength = if carried == 0 { 0.0 } else { (F64(carried) / F64(scene.widest_flow)).cbrt() }
  width = (1.5 + 6.5 * strength).to_fixed(1)
  night = Value.color(palette.night).svg()
  cold: Html = "<path d=\"{route}\" stroke=\"{night}\" stroke-width=\"{width}\"/>"
  enters = arrival(scene, from) else return Supply { cold }
  leaves = scene.trial.morning.arrivals[to] else return Supply { cold }
  if carried == 0 { return Supply { cold } }

  // The hot water is one long dash, which slides in along the pipe.
  front = unfilled(enters, leaves, scene.timeline.seconds)
  heat = water(scene, from, now => now.supply[from])
  parcel_ms = (250.0 / strength).to_int_clamped(1, 60_000)
  hot: Html = """

    <path d="{route}" stroke="{final_value(heat)}" stroke-width="{width}" pathLength="1" stroke-dasharray="1 2" stroke-dashoffset="{final_value(front)}">
    {scene.timeline.animate("stroke-dashoffset", :smooth, front)}{scene.timeline.animate("stroke", :smooth, heat[1..])}</path>
    <path d="{route}" class="parcels" style="animation-duration: {parcel_ms}ms"/>
    """
  Supply { cold, hot }
}

// The share of a pipe that the hot water has yet to fill, until it's full or the morning ends. The
// clock speeds up as it goes, so this takes a keyframe each minute to stay in step.
fn unfilled(enters: Int, leaves: Int, morning_ends: Int) -> List<Keyframe> {
  stops = min(leaves, morning_ends)
  var keyframes: List<Keyframe> = [Keyframe { second: enters, value: :number(1.0) }]
  for minute in enters / 60 + 1..=stops / 60 {
    share = F64(leaves - minute * 60) / F64(leaves - enters)
    keyframes.push(Keyframe { second: minute * 60, value: :number(share.round_to(5)) })
  }

  if stops == leaves {
    keyframes.push(Keyframe { second: leaves, value: :number(0.0) })
  }

  keyframes
}

fn draw_return(scene: Scene, leg: Leg, heat: [Keyframe]) -> Html {
  """

    <path d="{path_of(leg)}" transform="translate({return_offset} {return_offset})" stroke="{final_value(heat)}" stroke-width="1.5">{scene.timeline.animate("stroke", :smooth, heat)}</path>
    """
}

// How far the middle of a section is from the valve.
fn section_x(section: Int) -> Int { 16 + section * section_pitch }

fn draw_radiator(scene: Scene, r: Int) -> Html {
  mount = scene.plan.radiators[r]
  sections = List<Html>.filled_by(section_count, s => {
    heat = section_heat(scene, r, s)
    """
      <rect class="section" x="{mount.direction * section_x(s) - 5}" y="-13" width="10" height="25" rx="4" fill="{final_value(heat)}">{scene.timeline.animate("fill", :smooth, heat)}</rect>
      """
  })

  bars = "M0 0H{mount.direction * section_x(section_count - 1)}"
  """

    <g transform="translate({mount.valve.x} {mount.valve.y})"><path d="{bars}" stroke="#363e55" stroke-width="5"/>{sections}
    {draw_valve(scene, r)}</g>
    """
}

// The valve shows its notch. It's yellow if it has been turned, and a dark square if it's fixed.
fn draw_valve(scene: Scene, r: Int) -> Html {
  notch = scene.trial.notches[r]
  if scene.block.radiators[r].is_fixed {
    return """
      <rect x="-8" y="-8" width="16" height="16" fill="#1d2438" class="face"/><text class="badge middle" y="4">{notch}</text>
      """
  }

  knob = if notch == scene.block.notches[r] { "#f4f6fb" } else { "#ffe600" }
  """
    <circle r="8" fill="{knob}" class="face"/><text class="notch middle" y="4">{notch}</text>
    """
}

fn draw_boiler(scene: Scene) -> Html {
  outlet = scene.plan.junctions[0] else panic("the boiler has a place")
  """

    <g transform="translate({outlet.x} {outlet.y})">
    <rect x="-50" y="-27" width="50" height="56" rx="7" fill="#c9d1e2"/>
    <text class="notch middle" x="-25" y="-14">Boiler</text>
    <rect x="-40" y="-8" width="30" height="31" rx="5" fill="#1d2438"/>
    <path class="flame" d="M-25 -4c2 8 9 10 9 17a9 8 0 0 1 -18 0c0 -7 7 -9 9 -17" fill="#ffa62b"/>
    <circle cx="22" r="12" fill="#c9d1e2"/><path d="M17 -7L30 0L17 7z" fill="#1d2438"/>
    <text class="badge middle" x="22" y="-17">Pump</text></g>
    """
}
