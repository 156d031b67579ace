// Reads the map's SVG back, so that a test can ask what's drawn where, and what's on top.
import ./vector { Vector }

// A path, a circle or a text. Its points are in pixels.
pub data Mark { class: Text, points: List<Vector>, text: Text }

// The marks are in the order that they're drawn, and leave out the heading.
pub data Picture { size: Vector, style: Text, marks: List<Mark>, heading: Text }

pub fn Picture.read(svg: Str) -> Picture {
  body = between(svg, "fill=\"#ffffff\"/>\n", "<g ")
  Picture {
    size: Vector { x: number(attribute(svg, "width")), y: number(attribute(svg, "height")) },
    style: between(svg, "<style>\n", "<rect ").replace("<style>", "").replace("</style>", ""),
    marks: body.lines().map(line => Mark.read(line)),
    heading: between(svg, "<g ", "</g>"),
  }
}

fn Mark.read(line: Str) -> Mark {
  // Another attribute, such as an opacity or a transform, could hide a mark or move it.
  names = line.cut('>').0.words().filter_map(word => word.cut('=').1.map(_ => word.cut('=').0))
  if not ["class d", "class cx cy r", "class x y"].has(names.join(" ")) {
    panic("{line} has attributes that these tests don't know")
  }

  class = attribute(line, "class")
  if line.starts_with("<path ") {
    steps = attribute(line, "d").trim_prefix("M").trim_suffix("Z")
    points = steps.split('L').map(step => {
      [x, y] = step.words().list() else panic("{step} isn't a point")
      Vector { x: number(x), y: number(y) }
    })

    return Mark { class, points, text: "" }
  }

  (x, y, text) = if line.starts_with("<circle ") {
    ("cx", "cy", "")
  } else {
    ("x", "y", between(line, ">", "<"))
  }

  Mark {
    class,
    points: [Vector { x: number(attribute(line, x)), y: number(attribute(line, y)) }],
    text,
  }
}

pub fn between(text: Str, before: Str, after: Str) -> Text {
  (_, some(rest)) = text.cut_text(before) else panic("there's no {before} in {text}")
  rest.cut_text(after).0
}

fn attribute(tag: Str, name: Str) -> Text { between(tag, " {name}=\"", "\"") }
fn number(text: Str) -> F64 { text.to_float() else panic("{text} isn't a number") }

pub fn Picture.all_of(self, classes: [Str]) -> List<Mark> {
  @marks.filter(mark => classes.has(mark.class))
}

pub fn Picture.readings(self) -> List<Mark> { @all_of(["reading", "reading-thin"]) }

// Whether two texts are within a space of each other. In the widest usual fonts, a digit takes 7
// pixels, and a space 4.
pub fn Mark.runs_into(self, other: Mark) -> Bool {
  offset = other.points[0] - @points[0]
  offset.x.abs() < 3.5 * F64(@text.size + other.text.size) + 4.0 and offset.y.abs() < 10.0
}

pub fn Picture.has_clear_readings(self) -> Bool {
  readings = @readings()
  for i, reading in readings {
    if readings[..i].any(other => other.runs_into(reading)) { return false }
  }

  true
}

// What the style sheet's rule for a selector says, as in "stroke: #666666; stroke-width: 2.5".
pub fn Picture.rule(self, selector: Str) -> Text { between("\n{@style}", "\n{selector} \{ ", " }") }

pub fn Picture.line_width(self, class: Str) -> F64 {
  number(between(@rule(".{class}"), "stroke-width: ", ";"))
}

// The style of road that shows at a pixel. Lines have round ends.
pub fn Picture.top_line_at(self, pixel: Vector) -> Text {
  lines = @all_of(["road", "road-unmeasured", "road-thin"])
  top = lines.last_where(mark => mark.distance_to(pixel) <= @line_width(mark.class) / 2.0)
  top?.class else "none"
}

// How much of a pixel's color comes from marks whose class starts with one of the prefixes.
pub fn Picture.share_at(self, pixel: Vector, prefixes: [Str]) -> F64 {
  var share = 0.0
  for mark in @marks {
    if not @covers(mark, pixel) { continue }
    opacity = @setting(mark.class, "stroke-opacity") else 1.0
    share *= 1.0 - opacity
    if prefixes.any(prefix => mark.class.starts_with(prefix)) { share += opacity }
  }

  share
}

// A text is taken to fill its box, and a ring or an area to be solid.
fn Picture.covers(self, mark: Mark, pixel: Vector) -> Bool {
  offset = pixel - mark.points[0]
  if not mark.text.is_empty() {
    offset.x.abs() <= 4.0 * F64(mark.text.size) + 1.5 and -10.5 <= offset.y <= 1.5
  } else if mark.points.size == 1 {
    offset.length() <= if mark.class.starts_with("hole") { 2.5 } else { 7.0 }
  } else {
    mark.class.ends_with("ice") or mark.distance_to(pixel) <= @line_width(mark.class) / 2.0
  }
}

fn Picture.setting(self, class: Str, name: Str) -> F64? {
  if not @style.contains("\n.{class} \{") { return none }
  rule = @rule(".{class}")
  if rule.contains("{name}: ") { number(between(rule, "{name}: ", ";")) } else { none }
}

pub fn Mark.distance_to(self, pixel: Vector) -> F64 {
  var least = (pixel - @points[0]).length()
  for i in 1..@points.size {
    (step, offset) = (@points[i] - @points[i - 1], pixel - @points[i - 1])
    if step.length() == 0.0 { continue }
    along = (offset.x * step.x + offset.y * step.y) / step.length().powi(2)
    least = min(least, (offset - step * along.clamp(0.0, 1.0)).length())
  }

  least
}
