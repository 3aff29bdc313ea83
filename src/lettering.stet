// Shortens the three texts in the picture that hold a name, so that each keeps to its space.
import markup
import unicode
import ./arial { letter_width, listed_width, width }
import ./style

const ellipsis = "…"

// On the narrowest page, about this many ordinary capitals fit between the title's first words and
// the clock. The title isn't measured, so a name that's mostly W and M could still reach the clock.
const title_columns = 36

// About this many letters fit in the narrowest panel after the line's first words, even if most are
// capitals. A wider panel shows no more.
const slowest_columns = 60

// A long name loses its end.
pub fn title(building_name: Str) -> Text {
  "Heat climbs {unicode.truncate(building_name, title_columns)}"
}

// A long name loses its start, so that the result after it still shows. It loses more if the line
// would fill `space`.
pub fn slowest_line(name_and_result: Str, space: Int) -> Text {
  var columns = slowest_columns
  loop {
    line = "Slowest room: {unicode.truncate_start(name_and_result, columns)}"
    if width(line, style.soft_size) < space { return line }
    columns -= 1
  }
}

// A temperature is in bold, which makes none of its characters any wider.
pub fn reading_width(reading: Str) -> Int { width(reading, style.reading_size) }

// Draws a room's name at most `space` wide. A long name loses its middle.
pub fn room_label(name: Str, x: Int, y: Int, space: Int) -> Html {
  size = style.plain_size
  shown = shorten(name, size, space)
  if unicode.graphemes(shown).all(letter => listed_width(letter) is not none) {
    return "<text x=\"{x}\" y=\"{y}\">{shown}</text>"
  }

  // The width is partly a guess, so the browser is told to keep to it.
  """
    <text x="{x}" y="{y}" textLength="{width(shown, size)}" lengthAdjust="spacingAndGlyphs">{shown}</text>
    """
}

// A text that's too wide loses its middle.
fn shorten(text: Str, size: Int, space: Int) -> Text {
  drawn = text.words().list().join(" ")  // A browser draws no other spaces.
  if width(drawn, size) <= space { return text }

  letters = unicode.graphemes(drawn).list()
  var from_start = 0, from_end = 0, used = letter_width(ellipsis)
  loop {
    takes_end = from_end == from_start
    used += letter_width(letters[if takes_end { letters.size - 1 - from_end } else { from_start }])
    if used * size > space * 100 { break }
    if takes_end { from_end += 1 } else { from_start += 1 }
  }

  letters.first_items(from_start).join("") + ellipsis + letters.last_items(from_end).join("")
}

test shorten {
  "WWW", 100, 285            => "WWW"
  "WWW", 100, 284            => "…W"
  "0123456789", 100, 268     => "0…89"
  "Flat      1   ", 100, 253 => "Flat      1   "
}
