import random
import ./balance
import ./description
import ./geometry { Point }
import ./job { Request }
import ./morning { Snapshot }
import ./outcome
import ./samples { Branches, grown, mews, tower, tower_with }
import ./temperature { Temperature }
import ./trial { Trial }
import ./viewer { Element, number, the_only }

fn drawn(block: Building) -> Text { draw(block, Job.new(block, balance.advise(block))) }

// The words on each room's badge, in the order that they're drawn.
fn badges(svg: Str) -> List<Text> {
  svg.split_text(`class="badge middle" x="13" y="4">`).list()[1..].map(rest => "{rest.cut('<').0}")
}

test "both mornings show the minute for each room" {
  svg = drawn(tower())
  expect badges(svg) == ["51 min", "57 min", "only 17.4 °C", "76 min", "80 min", "92 min"]
  expect svg.count("<polyline") == 6
  expect svg.contains("After tightening 2 valves")
}

test "with nothing to recommend, both mornings are today's" {
  svg = drawn(tower_with(`"pump"`, `"valve_kv": [1.5], "pump"`))
  expect svg.contains("No change is recommended") and badges(svg)[..3] == badges(svg)[3..]
}

test "a name can't add markup" {
  svg = drawn(tower_with(each("Top", "Tower", "Low"), "<script>&"))
  expect svg.contains("&lt;script&gt;&amp;") and not svg.contains("<script")
}

test "a building of any shape can be drawn" (branches: Branches) {
  block = grown(branches)
  svg = drawn(block)
  expect badges(svg).size == 2 * block.rooms.size and not svg.lower_ascii().contains("nan")
}

test "each floor shows its share of the water" {
  // From the top down, the floors take 25.2, 106.4 and 135.2 litres, and then 62.9, 60.3 and 62.9.
  labels = drawn(tower()).split_text("% of water").map(piece => "{piece.cut_last('>').1 else ""}")
  expect labels[..6] == ["9", "40", "51", "34", "32", "34"]
}

test "any numbers that the file allows can be balanced, drawn and reported" (
  numbers: samples.Numbers,
) {
  block = samples.extreme(numbers)
  job = Job.new(block, balance.advise(block))
  written = (draw(block, job) + report.write(block, job)).lower_ascii().replace("infinite", "")
  expect not written.contains("nan") and not written.contains("inf")
}

// One side of the finished picture, with the morning that it ought to show.
data Side { block: Building, trial: Trial, panel: Frozen<Element> }

fn sides(block: Building, visits: Size? = none) -> List<Side> {
  job = Job.new(block, balance.advise(block), Request { most_visits: visits })
  advice = job.advice
  panels = viewer.open(draw(block, job)).parents_of(child => child.still("class") == "heading")
  expect panels.size == 2 and panels[0].offset().0 < panels[1].offset().0
  [
    Side { block, trial: advice.today, panel: panels[0] },
    Side { block, trial: advice.balanced else advice.today, panel: panels[1] },
  ]
}

// `group` holds the other parts, and the resident. `hover` has the room's whole name.
data DrawnRoom {
  group: Frozen<Element>,
  hover: Frozen<Element>,
  air: Frozen<Element>,
  label: Frozen<Element>,
  thermometer: Frozen<Element>,
}

// `group` holds the other parts, and the scales and the lines. `plot` is the area behind the lines.
data DrawnChart { group: Frozen<Element>, plot: Frozen<Element>, comfort_line: Frozen<Element> }

fn Side.heading(self) -> Text { the_only(@panel.of_class("heading")).words }

fn Side.slowest_line(self) -> Frozen<Element> {
  @panel.child_where(child => child.words.starts_with("Slowest room"))
}

fn Side.rooms(self) -> List<DrawnRoom> {
  @panel.of_class("room").map(group => DrawnRoom {
    group,
    hover: group.child_with_tag("title"),
    air: group.child_with_tag("rect"),
    label: group.child_with_tag("text"),
    thermometer: the_only(group.of_class("reading end")),
  })
}

fn Side.floor_labels(self) -> List<Frozen<Element>> {
  @panel.parents_of(child => child.words.ends_with("of water"))
}

// The two rectangles that make up the building.
fn Side.cellar_and_walls(self) -> (Frozen<Element>, Frozen<Element>) {
  house = the_only(@panel.parents_of(child => child.still("class") == "room"))
  [cellar, walls] = house.children.filter(part => part.tag.name == "rect") else {
    panic("a building has a cellar and walls")
  }

  (cellar, walls)
}

fn Side.radiators(self) -> List<Frozen<Element>> {
  @panel.parents_of(child => child.still("class") == "section")
}

fn Side.boiler(self) -> Frozen<Element> {
  the_only(@panel.parents_of(child => child.words == "Pump"))
}

fn Side.pipework(self) -> Frozen<Element> {
  the_only(@panel.find(group => group.tag.name == "g" and group.still("fill") == "none"))
}

// The pipes' paths, in the order that they're painted. Each is a return pipe, the standing water in
// a supply pipe, the hot front that slides along one, or the parcels that drift in it.
fn Side.pipe_paths(self) -> List<Frozen<Element>> {
  @pipework().find(part => part.tag.name == "path")
}

fn is_return(path: Element) -> Bool { path.still("transform") != "" }
fn is_front(path: Element) -> Bool { path.still("pathlength") == "1" }
fn is_parcels(path: Element) -> Bool { path.still("class") == "parcels" }

fn Side.chart(self) -> DrawnChart {
  group = the_only(@panel.parents_of(child => child.still("clip-path") == "url(#so-far)"))
  DrawnChart {
    group,
    plot: group.child_with_tag("rect"),
    comfort_line: the_only(group.parents_of(child => child.words.starts_with("Comfortable"))),
  }
}

// The point of the loop at which a second of the morning is shown, rounded as the file rounds it.
fn point_of(block: Building, second: Int) -> F64 {
  number(Timeline { seconds: block.conditions.minutes * 60 }.position(second).to_fixed(4))
}

// The first and the last points of the loop at which a minute is shown.
fn ends_of(block: Building, minute: Int) -> [F64; 2] {
  next = if minute < block.conditions.minutes { point_of(block, minute * 60 + 60) } else { 1.0 }
  [point_of(block, minute * 60), next - 1e-9]
}

test "the clock says each minute for as long as it lasts" {
  block = mews()
  clock = the_only(viewer.open(drawn(block)).of_class("title end"))
  for minute in 0..=90 {
    for point in ends_of(block, minute) { expect clock.visible_words(point) == ["Minute {minute}"] }
  }

  expect clock.visible_words(none) == ["Minute 90"]
}

test "the charts' lines grow in step with the clock" {
  block = mews()
  clip = the_only(viewer.open(drawn(block)).find(element => element.still("id") == "so-far"))
  window = clip.child_with_tag("rect")
  for minute in 0..=90 {
    shown = number(window.between("width", point_of(block, minute * 60)).0.value)
    expect shown.is_near(number(window.still("width")) * F64(minute) / 90.0, 0.0501)
  }
}

fn color_of(key: viewer.Key) -> Color {
  colors.parse(key.value) else panic("{key.value} isn't a color")
}

fn look_alike(a: Color, b: Color) -> Bool {
  (Int(a.red()) - b.red()).abs() < 6
    and (Int(a.green()) - b.green()).abs() < 6
    and (Int(a.blue()) - b.blue()).abs() < 6
}

// Checks that a color follows its readings. It may skip a change that's too small to see, and any
// fade that's under way at a reading has to be that small too.
fn Side.check_color(
  self,
  element: Element,
  attribute: Str,
  at_minute: fn(Int) -> Color,
  first: Int = 0,
) {
  last = @block.conditions.minutes
  for minute in first..=last {
    (from, to) = element.between(attribute, point_of(@block, minute * 60))
    expect look_alike(color_of(from), at_minute(minute))
    expect look_alike(color_of(from), color_of(to))
  }

  expect colors.parse(element.still(attribute)) == at_minute(last)
}

const badge_green = "#1d7a4f"

fn is_smiling(room: Element, point: F64?) -> Bool {
  room.visible(point).last_where(shape => shape.tag.name == "circle")?.still("fill") == "#ffd23f"
}

fn Side.check_rooms(self) {
  (day, minutes) = (@block.conditions, @trial.morning.minutes)
  rooms = @rooms()
  expect rooms.map(room => room.hover.words) == @block.rooms.map(room => room.name)

  worst = outcome.slowest(@trial.outcomes)
  expect @slowest_line().words
    == "Slowest room: {@block.rooms[worst].name}, {@trial.outcomes[worst].label()}"
  for index, room in rooms {
    readings = minutes.map(snapshot => snapshot.rooms_c[index])
    expect room.group.has_backdrop(room.air)
    @check_color(room.air, "fill", minute => palette.air(@block, readings[minute]))
    expect room.group.find(shape => shape.still("stroke") == "#c2102f").size == Int(index == worst)

    for minute, degrees in readings {
      is_warm = readings[minute..].all(later => later >= day.comfortable_c)
      has_badge = is_warm or minute == day.minutes
      for point in ends_of(@block, minute) {
        expect is_smiling(room.group, point) == is_warm
        expect room.group.visible(point).any(shape => shape.still("fill") == badge_green) == is_warm

        [reading] = room.thermometer.visible_words(point) else { panic("a room has one reading") }
        badge: List<Text> = if has_badge { [@trial.outcomes[index].label()] } else { [] }
        expect room.group.visible_words(point) == [room.label.words, reading] + badge

        thermometer = number(reading.trim_suffix("°"))
        expect thermometer - 0.5 <= degrees < thermometer + 1.0
        expect degrees >= day.comfortable_c or thermometer < day.comfortable_c
      }
    }

    at_the_end = point_of(@block, day.minutes * 60)
    expect room.group.visible_words(none) == room.group.visible_words(at_the_end)
    expect is_smiling(room.group, none) == (readings[day.minutes] >= day.comfortable_c)
  }
}

const night_blue = "#3884eb"

// The point at which water reaches a junction, or the end of the loop if it doesn't in time.
fn Side.arrival(self, junction: Int) -> F64 {
  second = @trial.morning.arrivals[junction] else return 1.0
  if second < @block.conditions.minutes * 60 { point_of(@block, second) } else { 1.0 }
}

fn Side.water_at(self, minute: Int, probe: fn(Snapshot) -> Temperature) -> Color {
  palette.water(@block, probe(@trial.morning.minutes[minute]))
}

fn Side.check_radiators(self) {
  rooms = @rooms()
  drawings = @radiators()
  expect drawings.size == @block.radiators.size
  for r, radiator in @block.radiators {
    (drawing, room) = (drawings[r], rooms[radiator.room])
    expect 0.0 < drawing.offset().0 - room.group.offset().0 < number(room.air.still("width"))
    expect 0.0 < drawing.offset().1 - room.group.offset().1 < number(room.air.still("height"))

    expect drawing.visible_words(none) == ["{@trial.notches[r]}"]
    valve = the_only(drawing.of_class("face"))
    is_yellow = valve.still("fill") == "#ffe600"
    expect is_yellow == (@trial.notches[r] != @block.notches[r])
    expect valve.tag.name == if radiator.is_fixed { "rect" } else { "circle" }

    sections = drawing.of_class("section").sorted_by(part => (number(part.still("x")) + 5.0).abs())
    expect sections.size == 4
    for s, section in sections {
      expect section.stays("fill", night_blue, until: @arrival(radiator.junction))
      @check_color(section, "fill", minute => @water_at(minute, now => now.radiators[r][s]))
    }
  }
}

// What the tests expect of a piece of supply pipe. A radiator's branch starts and ends at the same
// junction, and so does an arm of a manifold.
data ExpectedLeg { from: Int, to: Int, flow: Int, end: Point, radiator: Int? = none }

// The legs in the order that they're drawn, which leaves out those that lead to no radiator.
fn Side.expected_legs(self, plan: Layout) -> List<ExpectedLeg> {
  flows = @trial.morning.flows
  var legs = List<ExpectedLeg>()
  for leg in plan.legs {
    if leg.role is :arm(at) {
      legs.push(ExpectedLeg { from: at, to: at, flow: flows.junctions[at], end: leg.end })
    }
  }

  for r, radiator in @block.radiators {
    (at, end) = (radiator.junction, plan.radiators[r].valve)
    legs.push(ExpectedLeg { from: at, to: at, flow: flows.radiators[r], end, radiator: r })
  }

  for p, pipe in @block.pipes {
    end = plan.junctions[p + 1] else continue
    legs.push(ExpectedLeg { from: pipe.from, to: p + 1, flow: flows.junctions[p + 1], end })
  }

  legs
}

fn Side.check_pipes(self) {
  plan = Layout.new(@block)
  legs = @expected_legs(plan)
  paths = @pipe_paths()
  for l, leg in legs {
    back = paths[l]
    expect back.stays("stroke", night_blue, until: @arrival(leg.to))
    @check_color(back, "stroke", minute => @water_at(minute, now => {
      if leg.radiator is some(r) { now.radiators[r][3] } else { now.returning[leg.to] }
    }))
  }

  standing = paths[legs.size..].filter(path => path.tracks.is_empty() and path.still("class") == "")
  fronts = paths.filter(path => is_front(path))
  check_joins(plan, legs, standing)
  var next = 0, widths = List<(Int, F64)>()
  for l, leg in legs {
    route = standing[l].still("d")
    expect route.ends_with("H{leg.end.x}V{leg.end.y}")
    expect standing[l].stays("stroke", night_blue, until: 1.0)
    widths.push((leg.flow, number(standing[l].still("stroke-width"))))
    if leg.flow > 0 and @arrival(leg.from) < 1.0 {
      expect fronts[next].still("d") == route
      @check_front(leg, fronts[next])
      next += 1
    }
  }

  // Each leg has a return pipe and standing water, and each front has its drifting parcels.
  expect paths.size == 2 * legs.size + 2 * next
  expect widths.sorted_by(((flow, _)) => flow).map(((_, width)) => width).is_sorted()
}

// Each leg starts where the water enters its junction, or on a manifold that does. Legs touch only
// at a junction that they share, or where they cross.
fn check_joins(plan: Layout, legs: [ExpectedLeg], paths: [Frozen<Element>]) {
  var junction_at = Map<(Int, Int), Int>()
  for junction, inlet in plan.junctions {
    place = inlet else continue
    expect not junction_at.has((place.x, place.y))
    junction_at[(place.x, place.y)] = junction
  }

  starts = Set.of(paths.map(path => path.corners()[0]))
  var passes = Map<(Int, Int), Int>()
  for l, leg in legs {
    (course, is_manifold) = (paths[l].course(), leg.to == leg.from and leg.radiator is none)
    is_divided = [leg.from, leg.to].any(junction => is_joint(legs, junction))
    expect course.size > if is_divided { 1 } else { 10 }
    expect junction_at.get(course[0]) == leg.from
    for place in course[1..course.size - 1] {
      expect not (if is_manifold { junction_at.has(place) } else { starts.has(place) })
      passes.increment(place)
    }

    if is_manifold {
      for place in course { junction_at[place] = leg.to }
    }
  }

  for path in paths {
    corners = path.corners()
    expect corners[1..corners.size - 1].all(bend => passes[bend] == 1)
  }
}

// Whether all that leaves a junction is one pipe.
fn is_joint(legs: [ExpectedLeg], junction: Int) -> Bool {
  junction > 0 and legs.filter(leg => leg.from == junction) is [onward] and onward.to != junction
}

// The dash's offset is the share of the pipe that the hot water has yet to fill.
fn Side.check_front(self, leg: ExpectedLeg, hot: Element) {
  due = @trial.morning.arrivals[leg.to] else panic("moving water arrives")
  end = @block.conditions.minutes * 60
  stops = point_of(@block, min(due, end))
  expect hot.stays("stroke-dashoffset", "1", until: @arrival(leg.from) - 1e-9)
  expect hot.between("stroke-dashoffset", stops - 1e-9).0.value != "0"
  expect (hot.between("stroke-dashoffset", stops).0.value == "0") == (due <= end)

  // A pipe that has filled looks hot from end to end, whatever else is drawn there.
  if due <= end {
    on_top = @looks_hot(stops)
    expect hot.course().all(place => on_top.get(place) == true)
  }

  enters = @trial.morning.arrivals[leg.from] else panic("hot water has entered")
  for minute in enters / 60 + 1..=@block.conditions.minutes {
    filled = min(F64(minute * 60 - enters) / F64(due - enters), 1.0)
    expect hot.amount("stroke-dashoffset", point_of(@block, minute * 60))
      .is_near(1.0 - filled, 1e-5)
  }

  @check_color(
    hot,
    "stroke",
    minute => @water_at(minute, now => now.supply[leg.from]),
    first: enters / 60 + 1,
  )
}

// For each place on the supply pipes, whether the paint on top is hot water at this point.
fn Side.looks_hot(self, point: F64) -> Map<(Int, Int), Bool> {
  var on_top = Map<(Int, Int), Bool>()
  for path in @pipe_paths() {
    if is_return(path) or is_parcels(path) { continue }
    (is_hot, course) = (is_front(path), path.course())
    painted = if is_hot { 1.0 - path.amount("stroke-dashoffset", point) } else { 1.0 }
    for step, place in course {
      if F64(step) < painted * F64(course.size) { on_top[place] = is_hot }
    }
  }

  on_top
}

// A straight piece of one path, which runs from `low` to `high` along the line at `across`.
data Stroke { is_upright: Bool, across: F64, low: F64, high: F64, width: F64 }

// The pieces of every return pipe, and of the standing water that shows each supply pipe.
fn Side.strokes(self) -> List<Stroke> {
  var strokes = List<Stroke>()
  for pipe in @pipe_paths() {
    if is_front(pipe) or is_parcels(pipe) { continue }
    (right, down) = if is_return(pipe) { pipe.offset() } else { (0.0, 0.0) }
    corners = pipe.corners().map(((x, y)) => (F64(x) + right, F64(y) + down))
    for c in 1..corners.size {
      ((x, y), (next_x, next_y)) = (corners[c - 1], corners[c])
      (is_upright, width) = (x == next_x, number(pipe.still("stroke-width")))
      (across, a, b) = if is_upright { (x, y, next_y) } else { (y, x, next_x) }
      strokes.push(Stroke { is_upright, across, low: min(a, b), high: max(a, b), width })
    }
  }

  strokes
}

// Wherever two pipes run alongside each other, whether supply or return, there's a gap between.
fn Side.check_pipes_are_apart(self) {
  strokes = @strokes()
  for s, one in strokes {
    for other in strokes[..s] {
      if one.is_upright == other.is_upright and one.low < other.high and other.low < one.high {
        expect (one.across - other.across).abs() >= (one.width + other.width) / 2.0 + 2.0
      }
    }
  }
}

// The only pipes in a room are the two that come up through its floor to each radiator.
fn Side.check_rooms_are_clear(self) {
  strokes = @strokes()
  for index, room in @rooms() {
    (left, top) = room.group.offset()
    (right, floor) =
      (left + number(room.air.still("width")), top + number(room.air.still("height")))
    inside = strokes.filter(stroke => {
      (sideways, lengthways) = if stroke.is_upright {
        ((left, right), (top, floor))
      } else {
        ((top, floor), (left, right))
      }

      sideways.0 - stroke.width / 2.0 < stroke.across < sideways.1 + stroke.width / 2.0
        and stroke.low < lengthways.1
        and stroke.high > lengthways.0
    })

    expect inside.size == 2 * @block.radiators.count(radiator => radiator.room == index)
    expect inside.all(stroke => stroke.is_upright and stroke.low >= floor - 16.0)
  }
}

fn Side.supply_places(self) -> Set<(Int, Int)> {
  Set.of(@pipe_paths().filter(path => not is_return(path)).flat_map(path => path.course()))
}

// The places that water can get to from `source`, if it keeps to `pipes`.
fn reached(source: (Int, Int), pipes: Set<(Int, Int)>) -> Set<(Int, Int)> {
  var wet = Set<(Int, Int)>(), waiting: List<(Int, Int)> = [source]
  while waiting.pop() is some((x, y)) {
    if wet.has((x, y)) or not pipes.has((x, y)) { continue }
    wet.add((x, y))
    waiting.extend([(x - 1, y), (x + 1, y), (x, y - 1), (x, y + 1)])
  }

  wet
}

// The supply pipes join the boiler to every valve, and to none once they're cut at the pump.
fn Side.check_pump_feeds_all(self) {
  boiler = @boiler()
  (x, y) = boiler.place()
  pump_x = x + viewer.whole(boiler.child_with_tag("circle").still("cx"))
  valves = @radiators().map(radiator => radiator.place())
  var pipes = @supply_places()
  expect reached((x, y), pipes).has_all(Set.of(valves))
  pipes.retain(place => place != (pump_x, y))
  expect not reached((x, y), pipes).has_any(Set.of(valves))
}

fn Side.check_pipes_are_indoors(self) {
  (cellar, walls) = @cellar_and_walls()
  for place in @supply_places() { expect cellar.covers(place) or walls.covers(place) }
}

fn Side.check_floors(self) {
  flows = @trial.morning.flows.radiators
  for label in @floor_labels() {
    [floor, share] = label.visible_words(none) else { panic("a floor's label has two lines") }
    taken = List.filled_by(flows.size, r => {
      if floor == "Floor {@block.rooms[@block.radiators[r].room].floor}" { flows[r] } else { 0 }
    })

    percent = 100.0 * F64(taken.sum()) / F64(max(flows.sum(), 1))
    expect number(share.trim_suffix("% of water")).is_near(percent, 0.5)
  }
}

// Reads each line off the chart, by the degrees that are written beside it.
fn Side.check_chart(self) {
  DrawnChart { group, plot, comfort_line } = @chart()
  expect group.has_backdrop(plot)
  scale = group.of_class("soft end")
  [high, low] = scale.map(label => number(label.words.trim_suffix("°"))) else {
    panic("a chart's scale has two ends")
  }

  (width, height) = (plot.still("width"), plot.still("height"))
  for tick in group.of_class("soft middle") {
    share = number(tick.words.trim_suffix(" min")) / F64(@block.conditions.minutes)
    expect number(tick.still("x")).is_near(number(width) * share, 1.0)
  }

  caption = comfort_line.child_with_tag("text").words
  degrees = number(caption.trim_prefix("Comfortable, ").trim_suffix("°"))
  expect degrees == @block.conditions.comfortable_c
  expect comfort_line.offset().1.is_near(number(height) * (high - degrees) / (high - low), 0.0501)

  lines = group.find(line => line.tag.name == "polyline")
  expect lines.size == @block.rooms.size
  for index, room in @block.rooms {
    line = lines.first_where(each => each.child_with_tag("title").words == room.name)
      else panic("no line")
    expect (line.still("class") == "slowest-line") == (index == outcome.slowest(@trial.outcomes))

    points = line.still("points").split(' ').list()
    expect points.size == @trial.morning.minutes.size
    for minute, snapshot in @trial.morning.minutes {
      (x, y) = points[minute].cut(',')
      below_top = (high - snapshot.rooms_c[index]) / (high - low)
      expect number(x).is_near(number(width) * F64(minute) / F64(points.size - 1), 0.0501)
      expect 0.0 <= below_top <= 1.0
        and number(y else "").is_near(number(height) * below_top, 0.0501)
    }
  }
}

fn check_picture(block: Building, visits: Size? = none) {
  for side in sides(block, visits) {
    side.check_rooms()
    side.check_radiators()
    side.check_pipes()
    side.check_pipes_are_apart()
    side.check_rooms_are_clear()
    side.check_pump_feeds_all()
    side.check_pipes_are_indoors()
    side.check_floors()
    side.check_chart()
  }
}

test "the picture of the mews shows what happens on each morning" { check_picture(mews()) }

test "the picture of any building shows what happens on each morning" (branches: Branches) {
  check_picture(grown(branches))
}

test "nobody smiles in a room that starts comfortable and then cools" {
  block = tower_with(`"pump"`, `"morning": {"start_c": 21, "minutes": 40}, "pump"`)
  outcomes = balance.advise(block).today.outcomes
  expect outcomes[0] == :comfortable(0) and outcomes[2] is :cold(_)
  check_picture(block)
}

test "the charts have room for a room that only gets warmest once balanced" {
  block = tower_with(`"floor": 2,`, `"floor": 2, "loss_w_per_k": 0, "height_m": 3,`)
  warmest = sides(block).map(side => side.trial.morning.minutes[180].rooms_c[2].ceil())
  expect warmest == [29.0, 30.0]
  check_picture(block)
}

test "a morning may end before the water arrives, or a pipe may carry none" {
  check_picture(
    each(
      tower_with(`"pump"`, `"morning": {"minutes": 2}, "pump"`),
      tower_with(`"bore_mm": 16`, `"bore_mm": 1`),
    )
  )
}

test "the picture is right for any numbers that the file allows" (numbers: samples.Numbers) {
  check_picture(samples.extreme(numbers))
}

// The water takes over a quarter of an hour to reach the first radiator, and as long to come back.
fn long_tower() -> Building {
  source = samples.tower_json
    .replace(`"length_m": 3, "bore_mm": 16`, `"length_m": 100, "bore_mm": 32`)
    .replace(`"at": "a"`, `"at": "b"`)
  building.parse(source)
}

// Which leg is the pipe that feeds a junction.
fn Side.pipe_to(self, junction: Int) -> Int {
  @expected_legs(Layout.new(@block)).find_where(leg => leg.from != junction and leg.to == junction)
    else panic("no pipe")
}

test "a return pipe stays blue until warm water has come back to it" {
  side = sides(long_tower())[0]
  expect side.trial.morning.minutes[30].returning[1] <= 16_000_000
  back = side.pipe_paths()[side.pipe_to(1)]
  expect back.stays("stroke", night_blue, until: point_of(side.block, 30 * 60))
}

test "the picture is right when the water takes many minutes to get round" (
  branches: Branches,
  is_weak: Bool,
) {
  var described = samples.describe(branches)
  for edit pipe in described.pipes { pipe.bore_mm *= 4.0 }
  if is_weak { described.boiler.power_kw = 2.0 }
  check_picture(Building.new(described))
}

test "two minutes in, the hot water is only a little way along a slow pipe" {
  side = sides(long_tower())[0]
  expect side.trial.morning.arrivals[1..3] == [24, 1211]
  fronts = side.pipe_paths().filter(path => is_front(path))
  unfilled = fronts[side.pipe_to(2)].amount("stroke-dashoffset", point_of(side.block, 120))
  expect (1.0 - unfilled).is_near(0.08, 0.01)
}

test "a cold pipe doesn't hide the hot one that goes up the same wall" {
  // The top floor has a slow pipe of its own from the boiler.
  var described = description.parse(samples.tower_json)
  described.pipes[0] = description.Pipe { from: "boiler", to: "c", length_m: 60.0, bore_mm: 20.0 }
  described.pipes.reverse()
  side = sides(Building.new(described))[0]
  expect side.trial.morning.minutes[1].radiators[0][0] > 25_000_000
  feed = Layout.new(side.block).junctions[side.block.radiators[0].junction] else panic("no place")
  expect side.looks_hot(point_of(side.block, 60)).get((feed.x, feed.y + 5)) == true
}

test "no hot water is drawn at the shop's radiator until its own slow pipe has filled" {
  side = sides(building.parse(samples.two_risers_json))[0]
  feed = Layout.new(side.block).junctions[side.block.radiators[0].junction] else panic("no place")
  looks = [1, 13, 14].map(minute => {
    side.looks_hot(point_of(side.block, minute * 60)).get((feed.x, feed.y)) == true
  })

  expect looks == [false, false, true]
}

test "each of three pipes from the cellar has its own line" {
  check_picture(building.parse(samples.two_risers_json))
}

// Where two supply pipes cross, one stops short of the other on both sides, along with its hot
// water and its parcels. No pipe is broken anywhere else. Returns how many crossings there are.
fn check_crossings(block: Building) -> Int {
  clips = Map.of(
    viewer.open(drawn(block)).find(element => element.tag.name == "clippath"),
    clip => ("url(#{clip.still("id")})", clip),
  )
  var supplies = List<(Frozen<Element>, Text)>()
  for part in sides(block)[1].pipework().children {
    if part.tag.name == "path" and not is_return(part) { supplies.push((part, "")) }
    for path in part.children { supplies.push((path, part.still("clip-path"))) }
  }

  var passing = Map<(Int, Int), Int>(), breaks = List<(Int, Int)>()
  for _, layers in supplies.group_by(((path, _)) => path.still("d")) {
    (course, clip) = (layers[0].0.course(), layers[0].1)
    expect layers.all(((_, own_clip)) => own_clip == clip)
    for place in course[1..course.size - 1] { passing.increment(place) }
    if clip == "" { continue }
    for hidden in course.split_where(place => clips[clip].lets_through(place)) {
      if hidden.is_empty() { continue }
      expect hidden.size == 13  // The thickest pipe covers 9 places.
      breaks.push(hidden[6])
    }
  }

  passing.retain((_, count) => count > 1)
  expect breaks.sorted() == passing.keys().sorted()
  breaks.size
}

test "a radiator's branch doesn't look joined to a riser that it crosses" {
  (at, count) = each((`"at": "second"`, 1), (`"at": "boiler"`, 0))
  source = samples.two_risers_json.replace(`"at": "shop"`, at)
  expect check_crossings(building.parse(source)) == count
}

test "in any building, pipes that cross don't look joined" (branches: Branches) {
  _ = check_crossings(grown(branches))
}

test "two pipes that are joined end to end are drawn in one line, each with its own front" {
  block = tower_with(
    `"to": "c",`,
    `"to": "joint", "length_m": 9, "bore_mm": 20}, {"from": "joint", "to": "c",`,
  )
  (plain, jointed) = (Layout.new(tower()), Layout.new(block))
  expect jointed.rooms == plain.rooms and jointed.junctions[4] == plain.junctions[3]
  expect jointed.junctions[2..].map(place => place?.y) == [197, 149, 101]
  check_picture(block)
}

test "a fixed valve is marked on both sides, and only then does the legend explain the mark" {
  is_fixed = each(false, true)
  block = tower_with(`"at": "b"`, `"at": "b", "fixed": ` + "{is_fixed}")
  check_picture(block)
  explanations =
    viewer.open(drawn(block)).visible_words(none).filter(line => line.contains("fixed"))
  expect explanations
    == if is_fixed {
      ["A black, square valve is fixed, so it stays at its notch."]
    } else {
      []
    }
}

test "the heading speaks of turning if any valve is opened" {
  expect drawn(building.parse(samples.two_risers_json)).contains(">After turning 2 valves<")
}

test "the second side shows the morning after a few visits" {
  second = sides(tower(), visits: 1)[1]
  expect second.trial.notches == [8, 5, 8]
  expect second.heading() == "After tightening 1 valve"
  check_picture(tower(), visits: 1)
}

test "with too few visits to help, the second side shows today's morning" {
  block = building.parse(samples.maple_json)
  second = sides(block, visits: 2)[1]
  expect second.trial.notches == block.notches
  expect second.heading() == "Too few visits to help, but all 3 would"
  check_picture(block, visits: 2)
}

fn Side.labels(self) -> List<Text> { @rooms().map(room => room.label.words) }

test "a name in capitals is cut short of the temperature" {
  for side in sides(building.parse(samples.west_json)) { expect side.labels() == ["MAIN B…M WEST"] }
}

test "long names that start alike keep their ends" {
  for side in sides(building.parse(samples.east_json)) {
    expect side.labels() == ["Living ro…, Flat 0A", "Living ro…, Flat 1A", "Living ro…, Flat 2A"]
  }
}

// The last few aren't in Arial, or are made of several characters.
const letters: List<Text> = [
  "W",
  "i",
  " ",
  "M",
  "l",
  "0",
  "é",
  "Æ",
  "Ю",
  "г",
  "寝",
  "﷽",
  "e\u{301}",
  "👩‍👧",
]

fn drawn_name(seed: u64) -> Text {
  var rng = random.new(seed)
  kinds = 1 + rng.below(letters.size)
  "S" + List.filled_by(rng.below(30), _ => letters[rng.below(kinds)]).join("")
}

// One room on a short morning.
fn bedsit(name: Str, start_c: F64 = 16.0) -> Building {
  var described = description.parse(samples.west_json)
  described.morning = description.Conditions { start_c, minutes: 5 }
  described.rooms[0].name = name
  Building.new(described)
}

test "any label stops short of every temperature, and keeps what it can of both ends" (seed: u64) {
  name = drawn_name(seed)
  for side in sides(bedsit(name, start_c: each(16.0, 2.0, 9.4, -9.6, -40.0))) {
    DrawnRoom { hover, label, thermometer, .. } = side.rooms()[0]
    edges = thermometer
      .find(part => part.tag.name == "text")
      .map(reading => number(reading.still("x")) - reading.text_width(15))
    space = (edges.min() else panic("no temperature")) - number(label.still("x"))
    expect label.text_width(13) <= space - 3.0 and hover.words == name

    (start, some(end)) = label.words.cut_text("…") else {
      expect label.words == name
      continue
    }

    // The name didn't fit, and there's no room for much more than a letter of what was lost.
    expect viewer.natural_width(name, 13) > space - 9.0 and label.text_width(13) > space - 24.0
    shown = name.words().list().join(" ")
    expect shown.starts_with(start) and shown.ends_with(end)
    expect (unicode.grapheme_count(start) - unicode.grapheme_count(end)).abs() <= 1
    expect unicode.graphemes(start[1..] + end).all(letter => letters.has(letter))
  }
}

test "however wide its name, the slowest room's line stays on its own side" {
  both = sides(bedsit(each("W", "M", "e").repeat(each(10, 45, 80))))
  expect both[0].slowest_line().text_width(14) < both[1].panel.offset().0 - both[0].panel.offset().0
}

test "a long name loses its end in the title" {
  (name, shown) = each(
    ("a".repeat(36), "a".repeat(36)),
    ("a".repeat(37), "a".repeat(35) + "…"),
    ("寝".repeat(19), "寝".repeat(17) + "…"),
  )
  expect drawn(tower_with("Tower", name)).count(">Heat climbs {shown}<") == 2
}

test "a long name loses its start in the slowest room's line, and more if its letters are wide" {
  (letter, kept) = each(("e", 45), ("W", 30), ("寝", 22))
  expect drawn(bedsit(letter.repeat(70)))
    .contains(">Slowest room: …{letter.repeat(kept)}, only 16.3 °C<")
}

test "the branch of a radiator at the boiler starts beyond the pump, under the walls" {
  plan = Layout.new(building.parse(each(samples.west_json, samples.east_json)))
  branch = plan.legs.first_where(leg => leg.role is :branch(_, 0)) else panic("no branch")
  expect branch.start.x > 0
}
