// Draws the contour map as SVG. Nothing on it is green, since no estimate is an approval.
import markup
import ./assessment { Assessment }
import ./contour_segment { Spot }
import ./contours { Contour }
import ./crowding { Marker }
import ./footprint
import ./frame { Frame, pixels }
import ./report
import ./stretches { Finding, Stretch }
import ./suggestions { Plan }
import ./survey { Thickness }
import ./triangle { Triangle }
import ./vector { Grid, Vector }

const style: Html = embed "map_style.html"
const strip_style: Html = "<style>.strip \{ stroke: #222222; stroke-width: 1 }</style>\n"

pub fn draw(found: Assessment, lines: [Contour], plan: Plan) -> Text {
  frame = Frame.around(found, plan.suggestions.map(each => each.at))
  markers = crowding.markers(found.holes, frame.zoom)
  threshold = found.limits.threshold
  var parts = List<Html>()
  for triangle in found.triangles { parts.push(shape("ice", frame, outline(triangle))) }
  for triangle in found.triangles.filter(each => each.thinnest() < threshold) {
    parts.push(shape("thin-ice", frame, thin_part(triangle, threshold)))
  }

  // Only the ice is under the outline, and thin ice keeps its own contour on top.
  if found.limits.width is some(across) {
    parts.push(shape("strip", frame, footprint.outline(found.road, F64(across), 0.2 / frame.zoom)))
  }

  for line in lines {
    style_name = if line.level == threshold { "threshold" } else { "contour" }
    parts.push(path(style_name, frame.line(line.spots.map(spot => position(spot)))))
  }

  parts.append(level_labels(frame, found, lines, plan))
  parts.append(road_lines(frame, found))
  parts.append(marks(frame, found, plan, markers))
  parts.append(top_coat(frame, found))

  (width, height) = (pixels(frame.width), pixels(frame.height))
  styles: List<Html> = if found.limits.width is none { [style] } else { [style, strip_style] }
  picture: Html = """
    <svg xmlns="http://www.w3.org/2000/svg" width="{width}" height="{height}" viewBox="0 0 {width} {height}">
    {styles}<rect width="{width}" height="{height}" fill="#ffffff"/>
    {parts}{heading(frame, found, markers.count(each => not each.shows_reading))}</svg>

    """
  picture.xml()
}

// The lines' round ends make even the shortest one a visible dot. Unmeasured road is wider than
// thin road, so that it still shows where the thin road's ends cover a short gap.
fn road_lines(frame: Frame, found: Assessment) -> List<Html> {
  var parts = List<Html>()
  for stretch in in_drawing_order(marked(found)) {
    steps = frame.line(course(found, stretch))
    match stretch.finding {
      :not_below(_) => parts.push(path("road", steps))
      :unmeasured => parts.extend([path("road-unmeasured", steps), path("dashes", steps)])
      :thin(_) => parts.push(path("road-thin", steps))
    }
  }

  parts
}

// Paints the warnings again, translucent and over all else. Holes that run together then can't hide
// a warning, and a reading on one can still be read.
fn top_coat(frame: Frame, found: Assessment) -> List<Html> {
  var parts = List<Html>()
  for stretch in in_drawing_order(marked(found)) {
    class = match stretch.finding {
      :not_below(_) => continue
      :unmeasured => "road-unmeasured-coat"
      :thin(_) => "road-thin-coat"
    }

    parts.push(path(class, frame.line(course(found, stretch))))
  }

  parts
}

// The line's plain road, and the warnings. Those of a strip are drawn on the line too.
fn marked(found: Assessment) -> List<Stretch> {
  claim if found.limits.width is none {
    every stretch: Stretch { result.has(stretch) == found.stretches.has(stretch) }
  }

  found.stretches.filter(each => each.finding is :not_below(_))
    + found.warnings.map(warning => warning.stretch)
}

// Warnings go on top, so that a road which doubles back can't hide them.
fn in_drawing_order(all: [Stretch]) -> List<Stretch> {
  claim is_permutation(result, all)
  claim every later in 0..result.size, earlier in 0..later {
    (result[later].finding is not :not_below(_) or result[earlier].finding is :not_below(_))
      and (result[earlier].finding is not :thin(_) or result[later].finding is :thin(_))
  }

  all.sorted_by(stretch => layer(stretch.finding))
}

table layer(finding: Finding) -> Int {
  :not_below(_) => 0
  :unmeasured   => 1
  :thin(_)      => 2
}

fn course(found: Assessment, stretch: Stretch) -> List<Vector> {
  bends = found.road.legs[stretch.from.leg..stretch.to.leg].map(leg => Vector.of(leg.end))
  [found.road.position(stretch.from)] + bends + [found.road.position(stretch.to)]
}

fn outline(triangle: Triangle) -> List<Vector> {
  [triangle.a, triangle.b, triangle.c].map(corner => Vector.of(corner.at))
}

// The outline of the part of a triangle that's estimated below the threshold.
fn thin_part(triangle: Triangle, threshold: Thickness) -> List<Vector> {
  segment = contour_segment.across(triangle, threshold) else return outline(triangle)
  (entry, exit) = (segment.entry, segment.exit)
  [
    Vector.of(entry.thin.at),
    position(entry.spot(threshold)),
    position(exit.spot(threshold)),
    Vector.of(exit.thin.at),
  ]
}

fn position(spot: Spot) -> Vector { Vector { x: F64(spot.x), y: F64(spot.y) } / F64(spot.scale) }

// Writes each contour's level now and then, where there's room.
fn level_labels(frame: Frame, found: Assessment, lines: [Contour], plan: Plan) -> List<Html> {
  var parts = List<Html>(), occupied = Grid(32.0)
  for hole in found.holes { occupied.add(frame.pixel(Vector.of(hole.at)) + up * 7.0) }
  for each in plan.suggestions { occupied.add(frame.pixel(Vector.of(each.at)) - up * 7.0) }
  for leg in found.road.legs {
    occupy_line(edit occupied, frame.pixel(Vector.of(leg.start)), frame.pixel(Vector.of(leg.end)))
  }

  for line in lines {
    class = if line.level == found.limits.threshold { "level-threshold" } else { "level" }
    var since_label = 270.0
    for i in 1..line.spots.size {
      (a, b) = (frame.pixel(position(line.spots[i - 1])), frame.pixel(position(line.spots[i])))
      middle = (a + b) * 0.5
      since_label += (b - a).length()
      if since_label < 300.0 or occupied.has_within(middle, 15.0) { continue }
      parts.push(label(class, middle - up * 3.5, "{line.level}"))
      occupied.add(middle)
      since_label = 0.0
    }
  }

  parts
}

fn occupy_line(edit occupied: Grid, from: Vector, to: Vector) {
  steps = ((to - from).length() / 10.0 + 1.0).floor().to_int() else panic("the map is finite")
  for step in 0..=steps {
    at = from + (to - from) * (F64(step) / F64(steps))
    if not occupied.has_within(at, 5.0) { occupied.add(at) }
  }
}

// The rings are hollow, so that they hide little of the road.
fn marks(frame: Frame, found: Assessment, plan: Plan, markers: [Marker]) -> List<Html> {
  start = frame.pixel(Vector.of(found.road.legs[0].start))
  var parts: List<Html> = [
    dot("road-start", start, 6.0),
    label("start", start + Vector { x: -24.0, y: 4.0 }, "start"),
  ]

  for index, suggestion in plan.suggestions {
    at = frame.pixel(Vector.of(suggestion.at))
    parts.push(dot("suggestion", at, 5.5))
    parts.push(label("number", at - up * 16.0, "{index + 1}"))
  }

  for Marker { hole, shows_reading } in markers {
    at = frame.pixel(Vector.of(hole.at))
    is_thin = hole.thickness < found.limits.threshold
    parts.push(dot(if is_thin { "hole-thin" } else { "hole" }, at, 2.5))
    if not shows_reading { continue }
    parts.push(
      label(if is_thin { "reading-thin" } else { "reading" }, at + up * 6.0, "{hole.thickness}")
    )
  }

  parts
}

const up = Vector { x: 0.0, y: -1.0 }

// The title, the caution, the legend and a scale bar.
fn heading(frame: Frame, found: Assessment, left_out: Size) -> Html {
  threshold = found.limits.threshold
  units = contours.round_number_from((60.0 / frame.zoom).ceil().to_int() else panic("it's finite"))
  bar = "M0 116v6h{pixels(F64(units) * frame.zoom)}v-6"
  """
    <g transform="translate(44 0)">
    <text class="title" x="0" y="34">Estimated ice thickness</text>
    <text class="key" x="0" y="56">{report.caution}</text>
    <path class="road-thin" d="M3 80h26"/><text class="key" x="38" y="84">road estimated below {threshold}</text>
    <path class="road-unmeasured" d="M236 80h20"/><path class="dashes" d="M236 80h20"/><path class="road-unmeasured-coat" d="M236 80h20"/><text class="key" x="268" y="84">unmeasured road</text>
    <path class="road" d="M420 80h28"/><text class="key" x="456" y="84">other road (an estimate only)</text>
    <path class="thin-ice" d="M680 73h28v14h-28Z"/><text class="key" x="716" y="84">ice estimated below {threshold}</text>
    <circle class="hole" cx="16" cy="102" r="2.5"/><text class="key" x="38" y="106">hole, with its reading</text>
    <circle class="suggestion" cx="246" cy="102" r="5.5"/><text class="key" x="268" y="106">suggested hole</text>
    <path class="contour" d="M420 102h28"/><text class="key" x="456" y="106">contour</text>
    <path class="blank" d="M680 95h28v14h-28Z"/><text class="key" x="716" y="106">no estimate</text>
    <path class="scale" d="{bar}" transform="translate(0 8)"/><text class="key" x="0" y="146">{units.with_noun("unit", "units")}. North (+y) is up.</text>
    {strip_key(found)}{crowding_note(left_out)}</g>

    """
}

fn strip_key(found: Assessment) -> Html {
  width = found.limits.width else return ""
  """
    <path class="strip" d="M420 135h28v14h-28Z"/><text class="key" x="456" y="146">outline of the road strip, {width} wide</text>

    """
}

fn crowding_note(left_out: Size) -> Html {
  if left_out == 0 { return "" }
  """
    <text class="key" x="420" y="34">{left_out.with_noun("reading", "readings")} left out, to make room for thinner or equal ones</text>

    """
}

fn shape(class: Str, frame: Frame, corners: [Vector]) -> Html {
  path(class, "{frame.line(corners)}Z")
}

fn path(class: Str, steps: Str) -> Html { "<path class=\"{class}\" d=\"{steps}\"/>\n" }

fn dot(class: Str, at: Vector, radius: F64) -> Html {
  "<circle class=\"{class}\" cx=\"{pixels(at.x)}\" cy=\"{pixels(at.y)}\" r=\"{pixels(radius)}\"/>\n"
}

fn label(class: Str, at: Vector, text: Str) -> Html {
  "<text class=\"{class}\" x=\"{pixels(at.x)}\" y=\"{pixels(at.y)}\">{text}</text>\n"
}
