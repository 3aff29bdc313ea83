// Reads a finished SVG back, and says what a browser would show at some point of its loop. Points
// run from 0 to 1.
import html

pub data Key { point: F64, value: Text }
pub data Track { attribute: Text, is_smooth: Bool, keys: List<Key> }

pub data Element {
  tag: html.Tag,
  words: Text = "",
  tracks: List<Track> = [],
  children: List<Frozen<Element>> = [],
}

pub fn open(svg: Str) -> Element {
  var unclosed: List<Element> = [Element { tag: html.Tag { name: "file" } }]
  for token in html.tokens(svg) {
    top = unclosed.size - 1
    match token {
      :start(tag) if tag.name == "animate" => unclosed[top].tracks.push(read_track(tag))
      :start(tag) if tag.is_self_closing => unclosed[top].children.push(Frozen.of(Element { tag }))
      :start(tag) => unclosed.push(Element { tag })
      :end(name) => {
        closed = unclosed.remove(top)
        expect closed.tag.name == name
        unclosed[top - 1].children.push(Frozen.of(closed))
      }
      :text(words) => unclosed[top].words.add(words)
      :comment(_) => {}
    }
  }

  expect unclosed.size == 1
  unclosed.remove(0)
}

pub fn number(text: Str) -> F64 { text.to_float() else panic("{text} isn't a number") }

fn read_track(tag: html.Tag) -> Track {
  points = (tag.get("keytimes") else "").split(';').map(point => number(point))
  values = (tag.get("values") else "").split(';').list()

  // A browser drops an animation that breaks these rules, and one on another loop would drift.
  expect points.size == values.size and points.is_sorted()
  expect points.first() == 0.0 and points.last() == 1.0
  expect tag.get("dur") == "36s" and tag.get("repeatcount") == "indefinite"
  Track {
    attribute: tag.get("attributename") else "",
    is_smooth: tag.get("calcmode") == "linear",
    keys: List.filled_by(points.size, k => Key { point: points[k], value: values[k] }),
  }
}

// The attribute as it's written, which is what a viewer that can't animate shows.
pub fn Element.still(self, attribute: Str) -> Text { @tag.get(attribute) else "" }

// The keys that an attribute is between at this point. They're the same if it's holding still.
pub fn Element.between(self, attribute: Str, point: F64) -> (Key, Key) {
  track = @tracks.first_where(each => each.attribute == attribute) else {
    fixed = Key { point, value: @still(attribute) }
    return (fixed, fixed)
  }

  last = track.keys.partition_point(key => key.point <= point) - 1
  is_moving = track.is_smooth and track.keys[last].point < point
  (track.keys[last], track.keys[if is_moving { last + 1 } else { last }])
}

// The value of a numeric attribute, which may be partway between two keys.
pub fn Element.amount(self, attribute: Str, point: F64) -> F64 {
  (last, next) = @between(attribute, point)
  if last == next { return number(last.value) }
  share = (point - last.point) / (next.point - last.point)
  number(last.value) + share * (number(next.value) - number(last.value))
}

// Whether an attribute has this value all the way from the start of the loop to this point.
pub fn Element.stays(self, attribute: Str, value: Str, until: F64) -> Bool {
  (last, next) = @between(attribute, until)
  last.value == value and next.value == value and @tracks.all(track => {
    track.attribute != attribute or track.keys.all(key => key.point > until or key.value == value)
  })
}

// The elements in this one that pass a test, in the order that they're painted.
pub fn Element.find(self, is_wanted: fn(Element) -> Bool) -> List<Frozen<Element>> {
  @children.flat_map(child => {
    var found = child.find(is_wanted)
    if is_wanted(child) { found.insert(0, child) }
    found
  })
}

pub fn Element.of_class(self, class: Str) -> List<Frozen<Element>> {
  @find(element => element.still("class") == class)
}

// The elements in this one that directly hold one that passes a test.
pub fn Element.parents_of(self, is_wanted: fn(Element) -> Bool) -> List<Frozen<Element>> {
  @find(group => group.children.any(child => is_wanted(child)))
}

// The only child that passes a test.
pub fn Element.child_where(self, is_wanted: fn(Element) -> Bool) -> Frozen<Element> {
  the_only(@children.filter(child => is_wanted(child)))
}

pub fn Element.child_with_tag(self, name: Str) -> Frozen<Element> {
  @child_where(child => child.tag.name == name)
}

pub fn the_only(found: [Frozen<Element>]) -> Frozen<Element> {
  [one] = found else { panic("expected one such element, but found {found.size}") }
  one
}

// Whether this child is painted before any other, so that it hides none. A title isn't painted.
pub fn Element.has_backdrop(self, backdrop: Element) -> Bool {
  @children.first_where(child => child.tag.name != "title")?.tag == backdrop.tag
}

// The elements in this one that aren't hidden at this point, or with no point, in a still.
pub fn Element.visible(self, point: F64?) -> List<Frozen<Element>> {
  @children.flat_map(child => {
    (last, next) = child.between("opacity", point else 0.0)
    expect last.value == next.value
    opacity = if point is none { child.still("opacity") } else { last.value }
    var shown = List<Frozen<Element>>()
    if opacity != "0" {
      shown.push(child)
      shown.extend(child.visible(point))
    }

    shown
  })
}

pub fn Element.visible_words(self, point: F64?) -> List<Text> {
  @visible(point).filter(element => element.tag.name == "text").map(element => element.words)
}

// Where a group has been moved to, within its parent.
pub fn Element.offset(self) -> (F64, F64) {
  (x, y) = @still("transform").trim_prefix("translate(").trim_suffix(")").cut(' ')
  (number(x), number(y else ""))
}

// The same, as a place on a path.
pub fn Element.place(self) -> (Int, Int) {
  (x, y) = @offset()
  (whole("{x}"), whole("{y}"))
}

// Whether a place is within a rectangle.
pub fn Element.covers(self, place: (Int, Int)) -> Bool {
  (left, top) = (whole(@tag.get("x") else "0"), whole(@tag.get("y") else "0"))
  0 <= place.0 - left <= whole(@still("width")) and 0 <= place.1 - top <= whole(@still("height"))
}

// The ends and the bends of a path that's made of an M and then only Hs and Vs.
pub fn Element.corners(self) -> List<(Int, Int)> { corners_of(@still("d")) }

fn corners_of(path: Str) -> List<(Int, Int)> {
  steps = path.replace("H", ";H").replace("V", ";V").split(';').map(step => "{step}")
  start = steps[0].trim_prefix("M").cut(' ')
  var corners: List<(Int, Int)> = [(whole(start.0), whole(start.1 else ""))]
  for step in steps[1..] {
    (x, y) = corners[corners.size - 1]
    corners.push(if step.starts_with("H") { (whole(step[1..]), y) } else { (x, whole(step[1..])) })
  }

  corners.dedup()
  corners
}

// Each whole point along such a path.
pub fn Element.course(self) -> List<(Int, Int)> {
  corners = @corners()
  var x = corners[0].0, y = corners[0].1
  var points: List<(Int, Int)> = [(x, y)]
  for goal in corners[1..] {
    while (x, y) != goal {
      x += (goal.0 - x).sign()
      y += (goal.1 - y).sign()
      points.push((x, y))
    }
  }

  points
}

pub fn whole(text: Str) -> Int { text.to_int() else panic("{text} isn't a whole number") }

// Whether a clipPath lets a place show. It has to be one path of rectangles, filled even-odd.
pub fn Element.lets_through(self, place: (Int, Int)) -> Bool {
  [shape] = @children else { panic("a clip has one path") }
  expect shape.still("clip-rule") == "evenodd"
  around = shape.still("d").trim_suffix("z").split('z').list().count(outline => {
    [(left, top), _, (right, bottom), _] = corners_of(outline) else { panic("not a rectangle") }
    left <= place.0 <= right and top <= place.1 <= bottom
  })

  around % 2 == 1
}

// Some of Arial's widths, in thousandths of the font's size. Those of a temperature are the same in
// bold. This font has nothing else, and a letter from another may be far wider than any of these.
table letter_width(letter: Char) -> Int {
  'i' or 'l'                            => 222
  ' ' or ',' or '.' or ':' or 't'       => 278
  '-' or 'r'                            => 333
  'г'                                   => 365
  '°'                                   => 400
  's' or 'y'                            => 500
  '0'..='9' or 'e' or 'é' or 'n' or 'o' => 556
  'S'                                   => 667
  'C' or 'w'                            => 722
  'M' or 'm'                            => 833
  'W'                                   => 944
  'Æ' or '…'                            => 1000
  'Ю'                                   => 1010
  else                                  => 3000
}

// How wide a browser draws a line of text, in a font of this size.
pub fn Element.text_width(self, size: Int) -> F64 {
  if @still("lengthadjust") == "spacingAndGlyphs" { return number(@still("textlength")) }
  natural_width(@words, size)
}

// A run of spaces is drawn as one, and those at the ends aren't drawn.
pub fn natural_width(text: Str, size: Int) -> F64 {
  F64(text.words().list().join(" ").char_list().sum(letter_width) * size) / 1000.0
}
