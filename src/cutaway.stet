// Draws a building's walls and rooms through one morning.
import markup
import ./animation { Timeline, final_value, tint }
import ./building { Building }
import ./layout { Layout, room_height }
import ./lettering
import ./outcome { slowest }
import ./palette
import ./trial { Trial }

pub const roof_height = 34

// The cellar reaches this far to the left of the walls, to hold the boiler.
pub const boiler_room = 110

// A room's name starts this far in, and leaves a gap before the temperature.
const name_x = 8
const name_gap = 4

pub type Scene {
  pub readonly block: read Building,
  pub readonly plan: read Layout,
  pub readonly trial: read Trial,
  pub readonly timeline: Timeline,
  pub readonly widest_flow: Int,  // Both mornings' pipes are drawn to this one scale.
}
  claim identical(@trial.block, @block), @timeline.seconds == @block.conditions.minutes * 60

pub fn Scene.new(
  block: Building,
  plan: Layout,
  trial: Trial,
  timeline: Timeline,
  widest_flow: Int,
) -> Scene {
  proved require identical(trial.block, block), timeline.seconds == block.conditions.minutes * 60

  Scene { block, plan, trial, timeline, widest_flow }
}

pub fn draw(scene: Scene) -> Html {
  (width, height) = (scene.plan.width, scene.plan.height)
  floors = List.filled_by(scene.plan.floors.size, row => label_floor(scene, row))
  rooms = List.filled_by(scene.block.rooms.size, room => draw_room(scene, room))
  eaves = "M-12 1L36 {-roof_height}H{width - 36}L{width + 12} 1"
  """
    <rect x="{-boiler_room}" y="{height}" width="{width + boiler_room}" height="{scene.plan.cellar_height}" rx="6" fill="#232a3d"/>
    <path d="{eaves}" fill="#5b3f4a"/>
    <path d="{eaves}" fill="none" stroke="#e8f0fb" stroke-width="5" stroke-linejoin="round" stroke-linecap="round"/>
    <rect width="{width}" height="{height}" fill="#363e55"/>
    {floors}{rooms}
    """
}

// Each floor's share of the water shows why some floors warm last.
fn label_floor(scene: Scene, row: Int) -> Html {
  (floor, flows) = (scene.plan.floors[row], scene.trial.morning.flows)
  var taken = 0
  for r, radiator in scene.block.radiators {
    if scene.block.rooms[radiator.room].floor == floor { taken += flows.radiators[r] }
  }

  percent = if taken == 0 { 0.0 } else { (100.0 * F64(taken) / F64(flows.junctions[0])).round() }
  """

    <g transform="translate(-10 {scene.plan.floor_tops[row]})"><text class="reading end" y="28">Floor {floor}</text>
    <rect x="-100" y="37" width="100" height="8" fill="#2a3350"/><rect x="{-percent}" y="37" width="{percent}" height="8" fill="#ff6a3c"/>
    <text class="soft end" y="62">{percent}% of water</text></g>
    """
}

// This is the nearest degree, except that a room that's too cold never reads as comfortable.
fn reading(degrees: F64, comfortable_c: F64) -> Text {
  nearest = degrees.round()
  shown = if degrees < comfortable_c <= nearest { nearest - 1.0 } else { nearest }
  "{shown.to_int() else panic("a temperature is finite")}°"
}

test reading {
  15.9, 20.0 => "16°"
  19.9, 20.0 => "19°"
  20.0, 20.0 => "20°"
  -0.2, 20.0 => "0°"
}

fn draw_room(scene: Scene, room: Int) -> Html {
  (corner, width) = (scene.plan.rooms[room], scene.plan.room_width)
  name = scene.block.rooms[room].name
  readings = scene.trial.morning.minutes.map(snapshot => snapshot.rooms_c[room])
  air = tint(readings.map(degrees => palette.air(scene.block, degrees)), 0)
  captions = readings.map(degrees => reading(degrees, scene.block.conditions.comfortable_c))
  reading_x = width - 7
  thermometer = scene.timeline.caption(reading_x, 18, captions)

  widest = captions.map(caption => lettering.reading_width(caption)).max()
    else panic("a morning has a minute")
  label = lettering.room_label(name, name_x, 17, space: reading_x - widest - name_gap - name_x)
  """

    <g class="room" transform="translate({corner.x} {corner.y})"><title>{name}</title>
    <rect width="{width}" height="{room_height}" rx="3" fill="{final_value(air)}">{scene.timeline.animate("fill", :smooth, air)}</rect>
    {label}
    <g class="reading end">{thermometer}</g>
    <g transform="translate({width / 2} 35)">{draw_resident(scene, room)}</g></g>
    """
}

// The resident frowns until the room is comfortable, and then holds up the minute.
fn draw_resident(scene: Scene, room: Int) -> Html {
  ending = scene.trial.outcomes[room]
  frown: Html = """
    <circle cx="-50" r="10" fill="#dcebff" class="face"/><path d="M-54 -3v1M-46 -3v1M-54 5q4 -4 8 0" fill="none" class="face"/>
    """
  smile: Html = """
    <circle cx="-50" r="10" fill="#ffd23f" class="face"/><path d="M-54 -3v1M-46 -3v1M-55 2q5 6 10 0" fill="none" class="face"/>
    """
  (second, color, face) = match ending {
    :comfortable(minute) => (minute * 60, "#1d7a4f", smile)
    :cold(_) => (scene.timeline.seconds, "#23479b", frown)
  }

  edge = if room == slowest(scene.trial.outcomes) { "#c2102f" } else { "none" }
  badge: Html = """
    {face}<rect x="-35" y="-10" width="96" height="20" rx="10" fill="{color}" stroke="{edge}" stroke-width="3"/>
    <text class="badge middle" x="13" y="4">{ending.label()}</text>
    """
  "{frown}{scene.timeline.show(second, none, badge)}"
}
