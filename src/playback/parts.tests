// Draws a building's picture, and finds each of its parts.
import ../animation { Timeline }
import ../balance
import ../building { Building }
import ../job { Job, Request }
import ../picture
import ../trial { Trial }
import ./viewer { Element, number, the_only }

// One side of the finished picture, with the morning that it ought to show.
pub data Side { block: Building, trial: Trial, panel: Frozen<Element> }

// `group` holds the other parts, and the resident. `hover` has the room's whole name.
pub data DrawnRoom {
  group: Frozen<Element>,
  hover: Frozen<Element>,
  air: Frozen<Element>,
  label: Frozen<Element>,
  thermometer: Frozen<Element>,
}

// `group` holds the other parts, and the scales and the lines. `plot` is the area behind the lines.
pub data DrawnChart { group: Frozen<Element>, plot: Frozen<Element>, comfort_line: Frozen<Element> }

pub fn drawn(block: Building) -> Text { picture.draw(block, Job.new(block, balance.advise(block))) }

pub fn sides(block: Building, visits: Size? = none) -> List<Side> {
  job = Job.new(block, balance.advise(block), Request { most_visits: visits })
  advice = job.advice
  panels =
    viewer.open(picture.draw(block, job)).parents_of(child => child.still("class") == "heading")
  expect panels.size == 2 and panels[0].offset().0 < panels[1].offset().0
  [
    Side { block, trial: advice.today, panel: panels[0] },
    Side { block, trial: advice.balanced else advice.today, panel: panels[1] },
  ]
}

pub fn Side.heading(self) -> Text { the_only(@panel.of_class("heading")).words }

pub fn Side.slowest_line(self) -> Frozen<Element> {
  @panel.child_where(child => child.words.starts_with("Slowest room"))
}

pub fn Side.rooms(self) -> List<DrawnRoom> {
  @panel.of_class("room").map(group => DrawnRoom {
    group,
    hover: group.child_with_tag("title"),
    air: group.child_with_tag("rect"),
    label: group.child_with_tag("text"),
    thermometer: the_only(group.of_class("reading end")),
  })
}

pub fn Side.floor_labels(self) -> List<Frozen<Element>> {
  @panel.parents_of(child => child.words.ends_with("of water"))
}

// The two rectangles that make up the building.
pub fn Side.cellar_and_walls(self) -> (Frozen<Element>, Frozen<Element>) {
  house = the_only(@panel.parents_of(child => child.still("class") == "room"))
  [cellar, walls] = house.children.filter(part => part.tag.name == "rect") else {
    panic("a building has a cellar and walls")
  }

  (cellar, walls)
}

pub fn Side.radiators(self) -> List<Frozen<Element>> {
  @panel.parents_of(child => child.still("class") == "section")
}

pub fn Side.boiler(self) -> Frozen<Element> {
  the_only(@panel.parents_of(child => child.words == "Pump"))
}

pub fn Side.pipework(self) -> Frozen<Element> {
  the_only(@panel.find(group => group.tag.name == "g" and group.still("fill") == "none"))
}

// The pipes' paths, in the order that they're painted. Each is a return pipe, the standing water in
// a supply pipe, the hot front that slides along one, or the parcels that drift in it.
pub fn Side.pipe_paths(self) -> List<Frozen<Element>> {
  @pipework().find(part => part.tag.name == "path")
}

pub fn is_return(path: Element) -> Bool { path.still("transform") != "" }
pub fn is_front(path: Element) -> Bool { path.still("pathlength") == "1" }
pub fn is_parcels(path: Element) -> Bool { path.still("class") == "parcels" }

pub fn Side.chart(self) -> DrawnChart {
  group = the_only(@panel.parents_of(child => child.still("clip-path") == "url(#so-far)"))
  DrawnChart {
    group,
    plot: group.child_with_tag("rect"),
    comfort_line: the_only(group.parents_of(child => child.words.starts_with("Comfortable"))),
  }
}

// The point of the loop at which a second of the morning is shown, rounded as the file rounds it.
pub fn point_of(block: Building, second: Int) -> F64 {
  number(Timeline { seconds: block.conditions.minutes * 60 }.position(second).to_fixed(4))
}

// The first and the last points of the loop at which a minute is shown.
pub fn ends_of(block: Building, minute: Int) -> [F64; 2] {
  next = if minute < block.conditions.minutes { point_of(block, minute * 60 + 60) } else { 1.0 }
  [point_of(block, minute * 60), next - 1e-9]
}
