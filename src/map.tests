import codec
import random
import ./assessment { Limits }
import ./geometry { Point }
import ./model { Job, Terrain, any_job, random_job, random_wide_job }
import ./picture { Mark, Picture }
import ./samples { hole, point }
import ./strip_model
import ./suggestions
import ./survey { Hole }

fn drawn(readings: [Hole], points: [Point]) -> Text {
  found = Job { readings, points, limits: Limits { threshold: 40, max_side: 100 } }.assessed()
  draw(found, contours.trace_all(found.triangles, [40, 50]), Plan {
    suggestions: [],
    has_more: false,
  })
}

test "the road, the thin ice and the contours are drawn to scale, with north up" {
  // The road is 114 long, so a unit is 8 pixels, and (0, 40) is at (44, 194).
  picture =
    drawn([hole(0, 0, 20), hole(40, 0, 60), hole(0, 40, 20)], [point(0, 10), point(114, 10)])
  expect picture.contains(`<path class="road-thin" d="M44 434L204 434"`)
  expect picture.contains(`<path class="road" d="M204 434L284 434"`)
  expect picture.contains(`<path class="road-unmeasured" d="M284 434L956 434"`)
  expect picture.contains(`<path class="thin-ice" d="M44 514L204 514L204 354L44 194Z"`)
  expect picture.contains(`<path class="threshold" d="M204 514L204 354"`)
  expect picture.contains(`<path class="contour" d="M284 514L284 434"`)
  expect picture.contains(`<text class="reading-thin" x="44" y="188">20<`)
  expect picture.contains(report.caution) and not picture.lower_ascii().contains("safe")
}

test "a road with no holes is drawn unmeasured through its bends" {
  picture = drawn([], [point(0, 0), point(57, 10), point(114, 0)])
  expect picture.contains(`<path class="road-unmeasured" d="M44 274L500 194L956 274"`)
}

test "the largest and smallest surveys fit on a map" {
  far = each(1, 1_000_000_000)
  picture = drawn([hole(0, 0, 0), hole(1, 0, 99), hole(0, 1, 9)], [point(-far, 0), point(far, 0)])
  expect picture.contains(if far == 1 { `<rect width="1000"` } else { `<rect width="30088"` })
}

// A job's map, read back from its SVG. The first test above pins down the frame's scale.
data Drawing { picture: Picture, frame: Frame, lines: List<Contour>, plan: Plan }

fn drawing_of(job: Job) -> Drawing {
  found = job.assessed()
  lines = contours.trace_all(found.triangles, [2, 3, 4])
  plan = suggestions.plan(found, 4)
  frame = Frame.around(found, plan.suggestions.map(each => each.at))
  Drawing { picture: Picture.read(draw(found, lines, plan)), frame, lines, plan }
}

// Pixels are written to a thousandth.
fn is_at(pixel: Vector, other: Vector) -> Bool { (pixel - other).length() < 0.002 }

fn are_at(points: [Vector], others: [Vector]) -> Bool {
  if points.size != others.size { return false }
  for i, pixel in points {
    if not is_at(pixel, others[i]) { return false }
  }

  true
}

test "each stretch of the model is drawn in its own style, through its bends" (seed: u64) {
  job = random_job(seed, each(Terrain.all))
  (Drawing { picture, frame, .. }, runs) = (drawing_of(job), job.runs())
  styles = [
    ("thin", "road-thin"),
    ("unmeasured", "road-unmeasured"),
    ("unmeasured", "dashes"),
    ("not below", "road"),
    ("thin", "road-thin-coat"),
    ("unmeasured", "road-unmeasured-coat"),
  ]

  for (ice, class) in styles {
    (paths, expected) = (picture.all_of([class]), runs.filter(run => run.ice == ice))
    expect paths.size == expected.size
    for i, run in expected {
      expect are_at(paths[i].points, run.course()
        .map(at => frame.pixel(Vector { x: at.x, y: at.y })))
    }
  }
}

test "no ice, contour or plain road is drawn over a warning, and all is in view" (seed: u64) {
  picture = drawing_of(any_job(seed)).picture
  layers: List<List<Str>> = [
    ["ice"],
    ["thin-ice"],
    ["strip"],
    ["contour", "threshold"],
    ["level", "level-threshold"],
    ["road"],
    ["road-unmeasured", "dashes"],
    ["road-thin"],
    ["road-start", "start", "suggestion", "number"],
    ["hole", "hole-thin", "reading", "reading-thin"],
    ["road-unmeasured-coat"],
    ["road-thin-coat"],
  ]

  heights = picture.marks.map(mark => layers.find_where(layer => layer.has(mark.class)) else -1)
  expect heights.is_sorted() and heights[0] >= 0

  // The heading takes the first 150 pixels.
  expect picture.marks.flat_map(mark => mark.points).all(at => {
    10.0 < at.x < picture.size.x - 10.0 and 160.0 < at.y < picture.size.y - 10.0
  })
}

test "a road that doubles back doesn't hide its warnings" {
  // The ice is thin west of x = 20, and unmeasured south of y = 0. The far hole makes a unit about
  // a pixel, and each road comes back one unit to the side, where it's plain.
  holes = [hole(0, 0, 20), hole(40, 0, 60), hole(0, 40, 20), hole(40, 40, 60), hole(1_000, 0, 60)]
  (class, points) = each(
    ("road-thin", [point(19, 5), point(19, 35), point(20, 35), point(20, 5)]),
    ("road-unmeasured", [point(22, -1), point(38, -1), point(38, 0), point(22, 0)]),
  )
  picture = Picture.read(drawn(holes, points))
  [warning] = picture.all_of([class]) else panic("there's one warning")
  expect warning.points.all(at => picture.top_line_at(at) == class)
}

test "a short gap between two thin stretches shows on both sides of them" {
  // Two thin triangles meet at the origin, and the road passes just north of there.
  corners = [-500, 500].flat_map(x => [hole(x, -300, 30), hole(x, 300, 30)])
  job = Job {
    readings: corners + [hole(0, 0, 30)],
    points: [point(-400, 1), point(400, 1)],
    limits: Limits { threshold: 40, max_side: 700 },
  }

  picture = drawing_of(job).picture
  [gap] = picture.all_of(["road-unmeasured"]) else panic("there's one gap")
  offset = up * each(-6.0, -4.0, 4.0, 6.0)
  expect gap.points.all(at => picture.top_line_at(at + offset) == "road-unmeasured")
}

// One mistyped hole makes the map so small that the other holes run together along the road. The
// ice is thin at x = 200, and unmeasured from 380 to 420.
fn crowded_map() -> Picture {
  rungs = List.filled_by(31, i => 20 * i).filter(x => x != 400)
  holes = rungs.flat_map(x => [-15, 15].map(y => hole(x, y, if x == 200 { 30 } else { 55 })))
  job = Job {
    readings: holes + [hole(1_000_000, 0, 55)],
    points: [point(0, 0), point(600, 0)],
    limits: Limits { threshold: 40, max_side: 40 },
  }

  drawing_of(job).picture
}

test "holes and suggestions that run together don't hide the road's warnings" {
  (picture, class) = (crowded_map(), each("road-thin", "road-unmeasured"))
  [warning] = picture.all_of([class]) else panic("there's one warning")
  middle = (warning.points[0] + warning.points[1]) * 0.5
  expect picture.share_at(middle + up * 2.0, [class]) > 0.5
}

test "holes that run together don't hide a thin one" {
  picture = crowded_map()
  for mark in picture.all_of(["hole-thin"]) {
    dots =
      picture.all_of(["hole", "hole-thin"]).filter(dot => dot.distance_to(mark.points[0]) < 2.5)
    expect dots.last()?.class == "hole-thin"
  }
}

test "whatever is drawn near a warning, most of the color there is a warning's" (seed: u64) {
  var job = any_job(seed)
  if each(false, true) { job.readings.push(hole(-900_000_000, 0, 9)) }
  picture = drawing_of(job).picture

  // Thin road may cover a gap, but never the other way around.
  for class in ["road-thin", "road-unmeasured"] {
    for at in picture.all_of([class]).flat_map(mark => mark.points) {
      expect picture.share_at(at + up * 2.0, ["road-thin", class]) > 0.5
    }
  }
}

test "no reading is drawn over a thinner one" (seed: u64) {
  labels =
    drawing_of(random_job(seed, each(Terrain.all))).picture.all_of(["reading", "reading-thin"])
  expect labels.map(label => label.text.to_int() else panic("it's a number")).reversed().is_sorted()
}

fn map_of(readings: [Hole], end: Point) -> Picture {
  limits = Limits { threshold: 40, max_side: 120 }
  drawing_of(Job { readings, points: [point(0, 0), end], limits }).picture
}

test "the map grows until the readings across a narrow road stand clear" {
  holes = List.filled_by(31, row => row).flat_map(row => [-5, 0, 5].map(x => {
    hole(x, 100 * row, if row == 15 and x == 0 { 35 } else { 100 + row + x })
  }))

  picture = map_of(holes, point(0, 3_000))
  expect picture.has_clear_readings() and picture.readings().size == 93
  expect picture.size.y < 20_000.0
}

test "so does one whose holes make no triangles" {
  picture = map_of(List.filled_by(201, i => hole(25 * i, 0, 30 + i % 90)), point(5_000, 0))
  expect picture.has_clear_readings() and picture.readings().size == 201
  expect picture.size.x < 7_000.0
}

test "one close pair only enlarges a map if it takes little" {
  // A unit is about a pixel on the smallest map, and two readings of two digits need 20.
  (apart, texts, largest) = each((1, "50 35", 1_000.0), (15, "60 50 35", 1_500.0))
  picture = map_of([hole(0, 0, 60), hole(apart, 0, 35), hole(800, 0, 50)], point(800, 0))
  expect picture.readings().map(label => label.text).join(" ") == texts
    and picture.size.x <= largest
  expect picture.all_of(["hole", "hole-thin"]).size == 3
  expect picture.heading.contains(">1 reading left out, to make room for thinner or equal ones<")
    == (apart == 1)
}

test "on the largest map, a reading that's left out takes no room from the next" {
  // A unit is about a pixel, so each of the three would run into its neighbor.
  (row, texts) = each(([10, 20, 30], "30 10"), ([20, 10, 30], "10"), ([9, 9, 9], "9 9"))
  picture = map_of(List.filled_by(3, i => hole(12 * i, 0, row[i])), point(30_000, 0))
  expect picture.readings().map(label => label.text).join(" ") == texts
}

// Holes in a row, a column or a patch, with numbers of any length, and many ties. A far hole may
// leave the others anything from plenty of room to a single pixel.
fn crowded_job(seed: u64) -> Job {
  var rng = random.new(seed), readings = List<Hole>()
  (columns, rows) = each((60, 1), (1, 60), (3, 40), (12, 12))
  thicknesses = [0, 7, 35, 35, 39, 40, 110, 110, 120, 4_500, 1_000_000][rng.below(9)..]
  for _ in 0..rng.below(40) {
    thickness = thicknesses[rng.below(thicknesses.size)]
    readings.push(hole(rng.below(columns), rng.below(rows), thickness))
  }

  far = [60, 300, 2_000, 6_000, 20_000, 900_000_000][rng.below(6)]
  readings.push(if rng.below(2) == 0 { hole(-far, 0, 50) } else { hole(0, -far, 50) })
  limits = Limits { threshold: 40, max_side: [1, 5, 100][rng.below(3)] }
  Job { readings, points: [point(0, 0), point(9, 9)], limits }
}

test "no readings run together, and one is only left out for another that's no thicker" (
  seed: u64,
) {
  job = if each(false, true) { crowded_job(seed) } else { random_job(seed, each(Terrain.all)) }
  Drawing { picture, frame, .. } = drawing_of(job)
  (dots, labels) = (picture.all_of(["hole", "hole-thin"]), picture.readings())
  expect picture.has_clear_readings() and dots.size == job.holes().size

  var unclaimed = copy labels, left_out = 0
  for reading in job.holes() {
    (at, text) = (frame.pixel(Vector.of(reading.at)), "{reading.thickness}")
    expect dots.any(dot => is_at(dot.points[0], at))
    if unclaimed.find_where(label => label.text == text and is_at(label.points[0], at + up * 6.0))
        is some(own) {
      _ = unclaimed.swap_remove(own)
      continue
    }

    left_out += 1
    expect labels.any(label => {
      offset = label.points[0] - (at + up * 6.0)
      (label.text.to_int() else panic("it's a number")) <= reading.thickness
        and offset.x.abs() < 3.5 * F64(label.text.size + text.size) + 7.0
        and offset.y.abs() < 17.0
    })
  }

  expect unclaimed.is_empty()

  // Until the map is as large as it may be, only one close pair can cost it a number.
  expect left_out <= 1 or max(picture.size.x, picture.size.y) > 30_000.0
  expect max(picture.size.x, picture.size.y) < 30_300.0
  expect picture.heading.contains("left out") == (left_out > 0)
  expect left_out == 0 or picture.heading.contains(">{left_out} reading")
}

// Walks around the triangle, and keeps its thin corners and the places where a side crosses the
// level.
fn corners_below(triangle: Triangle, level: Int) -> List<Vector> {
  var kept = List<Vector>()
  for (p, q) in [(triangle.a, triangle.b), (triangle.b, triangle.c), (triangle.c, triangle.a)] {
    (from, to) = (Vector.of(p.at), Vector.of(q.at))
    if p.thickness < level { kept.push(from) }
    if (p.thickness < level) != (q.thickness < level) {
      kept.push(from + (to - from) * (F64(level - p.thickness) / F64(q.thickness - p.thickness)))
    }
  }

  kept
}

// Two outlines are the same if each side of one is a side of the other, or has no length.
fn has_sides_of(corners: [Vector], others: [Vector]) -> Bool {
  sides(others).all(((p, q)) => {
    is_at(p, q) or sides(corners).any(((r, s)) => is_at(p, r) and is_at(q, s))
  })
}

fn sides(corners: [Vector]) -> List<(Vector, Vector)> {
  List.filled_by(corners.size, i => (corners[i], corners[(i + 1) % corners.size]))
}

test "just the retained triangles are ice, and just their thin parts are shaded" (seed: u64) {
  job = random_job(seed, each(Terrain.all))
  Drawing { picture, frame, .. } = drawing_of(job)
  for (class, level) in [("ice", Int.max_value()), ("thin-ice", job.limits.threshold)] {
    parts = job.triangles().map(each => corners_below(each, level)).filter(part => part.size > 0)
    shapes = picture.all_of([class])
    expect shapes.size == parts.size
    for i, part in parts {
      expected = part.map(corner => frame.pixel(corner))
      expect has_sides_of(shapes[i].points, expected) and has_sides_of(expected, shapes[i].points)
    }
  }
}

test "a triangle whose three holes are all thin is shaded whole" {
  picture =
    drawn([hole(0, 0, 20), hole(40, 0, 39), hole(0, 40, 20)], [point(0, 10), point(114, 10)])
  expect picture.contains(`<path class="thin-ice" d="M44 514L364 514L44 194Z"`)
}

test "each hole with room has its reading, and just those below the threshold are marked thin" (
  seed: u64,
) {
  job = random_job(seed, each(Terrain.all))
  (Drawing { picture, frame, .. }, holes) =
    (drawing_of(job), job.holes().sorted_by(each => -each.thickness))
  (dots, labels) =
    (picture.all_of(["hole", "hole-thin"]), picture.all_of(["reading", "reading-thin"]))
  left_out = if picture.heading.contains(">1 reading left out") { 1 } else { 0 }
  expect dots.size == holes.size and labels.size == holes.size - left_out
  for i, reading in holes {
    at = frame.pixel(Vector.of(reading.at))
    suffix = if reading.thickness >= job.limits.threshold { "" } else { "-thin" }
    expect dots[i].class == "hole{suffix}" and is_at(dots[i].points[0], at)
    label = labels.first_where(each => is_at(each.points[0], at + up * 6.0)) else continue
    expect label.class == "reading{suffix}" and label.text == "{reading.thickness}"
  }
}

test "the contours and the suggestions are in their places, with the right numbers" (seed: u64) {
  Drawing { picture, frame, lines, plan } = drawing_of(random_job(seed, each(Terrain.all)))
  paths = picture.all_of(["contour", "threshold"])
  expect paths.map(mark => mark.class == "threshold") == lines.map(line => line.level == 3)
  for i, line in lines {
    spots =
      line.spots.map(at => Vector { x: F64(at.x) / F64(at.scale), y: F64(at.y) / F64(at.scale) })
    expect are_at(paths[i].points, spots.map(at => frame.pixel(at)))
  }

  // A label's letters stand on a point that's 3.5 pixels below its line.
  for mark in picture.all_of(["level", "level-threshold"]) {
    var under = List<Text>()
    for i, line in lines {
      if paths[i].distance_to(mark.points[0] + up * 3.5) < 0.002 { under.push("{line.level}") }
    }

    expect under.has(mark.text)
  }

  (rings, numbers) = (picture.all_of(["suggestion"]), picture.all_of(["number"]))
  expect are_at(
    rings.map(ring => ring.points[0]),
    plan.suggestions.map(each => frame.pixel(Vector.of(each.at))),
  )
  for i, ring in rings {
    expect numbers[i].text == "{i + 1}" and (numbers[i].points[0] - ring.points[0]).length() < 20.0
  }
}

test "the legend says what each style means, and approves of none" {
  heading = picture.between(drawn([], [point(0, 0), point(114, 0)]), "<g ", "</g>")
  entries = heading.lines()[1..].map(line => {
    "{picture.between(line, "class=\"", "\"")}: {line.cut_text("</text>").0.cut_last('>').1 else ""}"
  })

  expect entries == [
    "title: Estimated ice thickness",
    "key: Thickness between holes is only an estimate. It does not show that the ice will bear a load.",
    "road-thin: road estimated below 40",
    "road-unmeasured: unmeasured road",
    "road: other road (an estimate only)",
    "thin-ice: ice estimated below 40",
    "hole: hole, with its reading",
    "suggestion: suggested hole",
    "contour: contour",
    "blank: no estimate",
    "scale: 10 units. North (+y) is up.",
  ]

  // A unit is 8 pixels.
  expect heading.contains(`<path class="scale" d="M0 116v6h80v-6"`)
}

test "warnings are red and amber, other road is gray, and nothing is green" {
  svg = drawn([], [point(0, 0), point(114, 0)])
  sheet = Picture.read(svg)
  expect sheet.rule(".road-thin") == "stroke: #d01010; stroke-width: 7"
  expect sheet.rule(".road-unmeasured") == "stroke: #f5a800; stroke-width: 13"
  expect sheet.rule(".road-thin-coat") == sheet.rule(".road-thin") + "; stroke-opacity: 0.6"
  expect sheet.rule(".road-unmeasured-coat")
    == sheet.rule(".road-unmeasured") + "; stroke-opacity: 0.55"
  expect sheet.rule(".road") == "stroke: #666666; stroke-width: 2.5"
  expect sheet.rule(".thin-ice") == "fill: #f7c6bf"

  // A stretch that's too short to have a length on the map is still a dot.
  expect sheet.rule("path").contains("stroke-linecap: round")

  for setting in sheet.style.split_in(ascii_set("\{};")) {
    (name, some(value)) = setting.trim().cut_text(": ") else continue
    if not ["fill", "stroke"].has(name) or value == "none" { continue }
    [red, green, blue] = codec.from_hex(value.trim_prefix("#")) else panic("{value} isn't #rrggbb")
    expect green <= max(red, blue)
  }
}

test "no style or dot can cover a warning, or pass for one" {
  svg = drawn([hole(0, 0, 20), hole(9, 0, 60)], [point(0, 0), point(114, 0)])
  sheet = Picture.read(svg)
  expect sheet.rule(".ice").starts_with("fill: #e2edf6;") and sheet.line_width("dashes") < 2.0
  expect ["path", ".suggestion", ".road-start"].all(
    name => sheet.rule(name).starts_with("fill: none;")
  )

  // A hole's dot is smaller than the shortest thin stretch.
  dots = svg.lines().filter(line => line.starts_with(`<circle class="hole`))
  expect dots.size > 2 and dots.all(line => line.contains(` r="2.5"`))

  // Nothing but the warnings' top coat sets an opacity, a display or a visibility.
  rules = sheet.style.lines().filter(line => not line.cut(' ').0.ends_with("-coat")).join("\n")
  for setting in rules.split_in(ascii_set("\{};")) {
    (name, some(_)) = setting.trim().cut_text(": ") else continue
    expect ["fill", "stroke", "font", "text", "paint"].has(name.cut('-').0)
      and not name.contains("opacity")
  }
}

// Where the job's road is at a distance.
fn position_at(job: Job, distance: F64) -> Vector {
  var left = distance
  for i in 1..job.points.size {
    step = strip_model.offset(job.points[i], job.points[i - 1])
    if left < step.length() {
      return Vector.of(job.points[i - 1]) + step * (left / step.length())
    }

    left -= step.length()
  }

  Vector.of(job.points[job.points.size - 1])
}

test "with a width, the road is marked by the strip's stretches, and has no break" (seed: u64) {
  job = random_wide_job(seed, each(Terrain.crowded, Terrain.gentle))
  (Drawing { picture, frame, .. }, stretches) = (drawing_of(job), strip_model.sweep(job).stretches)
  for class in [
    "road-thin", "road-thin-coat", "road-unmeasured", "dashes", "road-unmeasured-coat",
  ] {
    paths = picture.all_of([class])
    expected = stretches.filter(each => each.is_thin == class.contains("thin"))
    expect paths.size == expected.size
    for i, seen in expected {
      [first, .., last] = paths[i].points else panic("a line has two ends")
      expect are_at(
        [first, last],
        [seen.from, seen.to].map(end => frame.pixel(position_at(job, end))),
      )
    }
  }

  for step in 0..30 {
    expect picture.top_line_at(frame.pixel(position_at(job, F64(step * step) / 3.0))) != "none"
  }
}

test "the strip's outline is to scale, round outside a bend, and in the legend" {
  // With half the width on each side, the map is 114 across, so a unit is 8 pixels.
  limits = Limits { threshold: 40, max_side: 100, width: 20 }
  found =
    Job { readings: [], points: [point(0, 0), point(94, 0), point(94, 40)], limits }.assessed()
  svg = draw(found, [], Plan { suggestions: [], has_more: false })
  expect svg.contains(`<path class="strip" d="M124 514L796 514L796 274L956 274L956 594L`)
  expect svg.contains(`L876 674L124 674Z"`)
  expect svg.contains(">outline of the road strip, 20 wide<")

  picture = Picture.read(svg)
  arc = picture.all_of(["strip"])[0].points.filter(at => at.x > 876.0 and at.y > 594.0)
  expect arc.size > 5
    and arc.all(at => ((at - Vector { x: 876.0, y: 594.0 }).length() - 80.0).abs() < 0.002)
  expect picture.rule(".strip") == "stroke: #222222; stroke-width: 1"
}

// Whether the outline goes around the pixel, as it would if it were filled.
fn is_enclosed(corners: [Vector], pixel: Vector) -> Bool {
  sides(corners).sum(((p, q)) => {
    is_left = (q - p).to_left().dot(pixel - p) > 0.0
    if p.y <= pixel.y < q.y and is_left {
      1
    } else if q.y <= pixel.y < p.y and not is_left {
      -1
    } else {
      0
    }
  }) != 0
}

test "the outline goes around just the holes that are in the strip" (seed: u64) {
  job = random_wide_job(seed, each(Terrain.crowded, Terrain.gentle))
  (Drawing { picture, frame, .. }, inside) = (drawing_of(job), strip_model.sweep(job).readings)
  [strip] = picture.all_of(["strip"]) else panic("there's one outline")
  closed = Mark { ..strip, points: strip.points + [strip.points[0]] }
  for each in job.holes() {
    pixel = frame.pixel(Vector.of(each.at))
    is_inside = inside.any(low => low.at == strip_model.offset(each.at, job.points[0]))
    expect closed.distance_to(pixel) < 0.25 or is_enclosed(strip.points, pixel) == is_inside
  }
}
