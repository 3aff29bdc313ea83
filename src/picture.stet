// Puts both mornings side by side in one SVG, under one clock.
import markup
import unicode
import ./animation { Timeline }
import ./balance { Advice }
import ./building { Building }
import ./chart { Scale }
import ./cutaway { Scene, boiler_room, roof_height }
import ./layout { Layout, cellar_height }
import ./plumbing
import ./report

const style: Html = embed "style.html"

const margin = 40
const header_height = 130
const heading_height = 48
const narrowest_panel = 560

fn panel_width(plan: Layout) -> Int { max(boiler_room + plan.width, narrowest_panel) }

fn chart_top(plan: Layout) -> Int {
  heading_height + roof_height + plan.height + cellar_height + 24
}

pub fn draw(block: Building, advice: Advice) -> Text {
  plan = Layout.new(block)
  timeline = Timeline { seconds: block.conditions.minutes * 60 }
  var scale = Scale.around(block.conditions.comfortable_c)
  scale.include(advice.today)
  if advice.balanced is some(trial) { scale.include(trial) }

  widest_flow = advice.today.morning.flows.junctions[0]
  before = Scene { block, plan, trial: advice.today, timeline, widest_flow }
  left = draw_panel(before, scale, "Before balancing")
  right = if advice.balanced is some(trial) {
    draw_panel(
      Scene { block, plan, trial, timeline, widest_flow },
      scale,
      "After tightening {advice.turns().size.with_noun("valve", "valves")}",
    )
  } else {
    draw_panel(before, scale, "No change is recommended")
  }

  width = 2 * panel_width(plan) + 3 * margin
  height = header_height + chart_top(plan) + chart.height + margin
  title = "Heat climbs {unicode.truncate(block.name, 36)}"
  clock = timeline.caption(
    width - margin,
    56,
    List.filled_by(block.conditions.minutes + 1, minute => "Minute {minute}"),
  )
  page: Html = """
    <svg xmlns="http://www.w3.org/2000/svg" viewBox="0 0 {width} {height}">
    <title>{title}</title>
    {style}<rect width="{width}" height="{height}" fill="#121a30"/>
    <text class="title" x="{margin}" y="56">{title}</text>
    <text class="soft" x="{margin}" y="82">{report.weather(block)}</text>
    <g class="title end">{clock}</g>
    <text class="soft end" x="{width - margin}" y="82">The clock starts slowly, then speeds up.</text>
    <g transform="translate({margin} {header_height})">{left}</g>
    <g transform="translate({panel_width(plan) + 2 * margin} {header_height})">{right}</g>
    </svg>

    """
  page.xml()
}

fn draw_panel(scene: Scene, scale: Scale, heading: Str) -> Html {
  walls_x = (panel_width(scene.plan) + boiler_room - scene.plan.width) / 2
  """
    <text class="heading">{heading}</text>
    <text class="soft" y="24">Slowest room: {unicode.truncate_start(report.slowest_room(scene.block, scene.trial), 60)}</text>
    <g transform="translate({walls_x} {heading_height + roof_height})">{cutaway.draw(scene)}{plumbing.draw(scene)}</g>
    <g transform="translate(0 {chart_top(scene.plan)})">{chart.draw(scene, scale, panel_width(scene.plan))}</g>
    """
}
