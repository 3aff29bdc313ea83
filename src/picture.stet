// Puts both mornings side by side in one SVG, under one clock.
import colors { Color }
import markup
import ./animation { Timeline, Value }
import ./breaks
import ./building { Building }
import ./chart { Scale }
import ./cutaway { Scene, boiler_room, roof_height }
import ./job { Job }
import ./layout { Layout }
import ./lettering
import ./palette
import ./plumbing
import ./report
import ./style
import ./temperature { from_celsius }
import ./trial { Trial }

const margin = 40
const header_height = 130
const heading_height = 48
const narrowest_panel = 560

fn panel_width(plan: Layout) -> Int { max(boiler_room + plan.width, narrowest_panel) }

fn chart_top(plan: Layout) -> Int {
  heading_height + roof_height + plan.height + plan.cellar_height + 24
}

fn has_fixed_valve(block: Building) -> Bool { block.radiators.any(radiator => radiator.is_fixed) }

fn legend_height(block: Building) -> Int {
  if has_fixed_valve(block) { 102 } else { 80 }
}

pub fn draw(block: Building, job: Job) -> Text {
  proved require identical(job.advice.today.block, block)

  // With nothing to recommend, the best morning is today's, so both sides show that.
  (before, after) = (job.advice.today, job.advice.best())
  plan = Layout.new(block)
  timeline = Timeline { seconds: block.conditions.minutes * 60 }
  (scale, widest_flow) = shared_scales(block, before, after)
  left =
    draw_panel(Scene.new(block, plan, before, timeline, widest_flow), scale, "Before balancing")
  right =
    draw_panel(Scene.new(block, plan, after, timeline, widest_flow), scale, second_heading(job))
  draw_page(block, plan, timeline, left, right).xml()
}

// Both sides use one scale for their charts, and one widest flow for their pipes, so that they can
// be compared by eye.
fn shared_scales(block: Building, before: Trial, after: Trial) -> (Scale, Int) {
  var scale = Scale.around(block.conditions.comfortable_c)
  scale.include(before)
  scale.include(after)
  (scale, max(before.morning.flows.junctions[0], after.morning.flows.junctions[0]))
}

fn second_heading(job: Job) -> Text {
  match job.conclusion() {
    :turn_valves(_) => {
      turns = job.advice.turns()
      work = if turns.any(turn => turn.opens()) { "turning" } else { "tightening" }
      "After {work} {turns.size.with_noun("valve", "valves")}"
    }
    :too_few_visits(total) => "Too few visits to help, but all {total} would"
    :nothing_to_gain => "No change is recommended"
  }
}

// Puts the title and the clock above the two panels, and the legend below them.
fn draw_page(block: Building, plan: Layout, timeline: Timeline, left: Html, right: Html) -> Html {
  width = 2 * panel_width(plan) + 3 * margin
  legend_y = header_height + chart_top(plan) + chart.height + margin
  height = legend_y + legend_height(block)
  title = lettering.title(block.name)
  clock = timeline.caption(
    width - margin,
    56,
    List.filled_by(block.conditions.minutes + 1, minute => "Minute {minute}"),
  )
  """
    <svg xmlns="http://www.w3.org/2000/svg" viewBox="0 0 {width} {height}">
    <title>{title}</title>
    {style.sheet}{chart.clip(timeline, panel_width(plan))}{breaks.clips(plan)}
    <rect width="{width}" height="{height}" fill="#121a30"/>
    <text class="title" x="{margin}" y="56">{title}</text>
    <text class="soft" x="{margin}" y="82">{report.weather(block)}</text>
    <g class="title end">{clock}</g>
    <text class="soft end" x="{width - margin}" y="82">The clock starts slowly, then speeds up.</text>
    <g transform="translate({margin} {header_height})">{left}</g>
    <g transform="translate({panel_width(plan) + 2 * margin} {header_height})">{right}</g>
    <g transform="translate({margin} {legend_y})">{draw_legend(block)}</g>
    </svg>

    """
}

fn draw_panel(scene: Scene, scale: Scale, heading: Str) -> Html {
  walls_x = (panel_width(scene.plan) + boiler_room - scene.plan.width) / 2
  slowest = report.slowest_room(scene.block, scene.trial.outcomes)
  slowest_line = lettering.slowest_line(slowest, space: panel_width(scene.plan) + margin)
  """
    <text class="heading">{heading}</text>
    <text class="soft" y="24">{slowest_line}</text>
    <g transform="translate({walls_x} {heading_height + roof_height})">{cutaway.draw(scene)}{plumbing.draw(scene)}</g>
    <g transform="translate(0 {chart_top(scene.plan)})">{chart.draw(scene, scale, panel_width(scene.plan))}</g>
    """
}

fn draw_legend(block: Building) -> Html {
  comfortable_c = block.conditions.comfortable_c
  water = draw_key(
    "Water",
    block.conditions.start_c,
    block.boiler.flow_c,
    degrees => palette.water(block, from_celsius(degrees)),
  )
  air = draw_key(
    "Rooms",
    comfortable_c - 8.0,
    comfortable_c + 8.0,
    degrees => palette.air(block, degrees),
  )
  fixed: Html = if has_fixed_valve(block) {
    "<text y=\"66\">A black, square valve is fixed, so it stays at its notch.</text>"
  } else {
    ""
  }

  """
    {water}<g transform="translate(0 32)">{air}</g>
    <g class="soft" transform="translate(380 0)">
    <text>Water takes the easiest way round, so radiators near the pump get the most. Tightening them leaves more for the rest.</text>
    <text y="22">The number on a valve is its notch. Lower is tighter, and a yellow valve has been turned.</text>
    <text y="44">A green badge gives the minute that a room gets comfortable. Each line is a room, and the slowest is red.</text>{fixed}</g>
    """
}

fn draw_key(label: Str, low: F64, high: F64, paint: fn(F64) -> Color) -> Html {
  swatches = List<Html>.filled_by(17, step => {
    shade = Value.color(paint(low + (high - low) * F64(step) / 16.0)).svg()
    "<rect x=\"{100 + step * 10}\" y=\"-7\" width=\"11\" height=\"16\" fill=\"{shade}\"/>"
  })

  """
    <g class="soft"><text y="6">{label}</text><text class="end" x="94" y="6">{low.to_fixed(0)}°</text>{swatches}<text x="278" y="6">{high.to_fixed(0)}°</text></g>
    """
}
