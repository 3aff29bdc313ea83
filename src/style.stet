// The picture's stylesheet, and the sizes of its fonts, which are read from it when it's built.
import markup

pub const sheet: Html = embed "style.html"

pub const plain_size = font_size("svg")
pub const reading_size = font_size(".reading")
pub const soft_size = font_size(".soft")

// A selector's rule has to be on one line, and begin with `font` or `font-size` in pixels.
fn font_size(selector: Str) -> Int {
  rules = sheet.text()
  rule = rules.cut_text("\n{selector} \{ font").1 else panic("{selector} has no font")
  pixels = rule.cut_text("px").0.trim_prefix("-size").trim_prefix(": ")
  pixels.to_int() else panic("{selector} has no size")
}
