// The text that the crew reads. It says what's thin and what's unknown, and approves nothing.
import unicode
import ./assessment { Assessment }
import ./geometry { Point }
import ./listing { Row }
import ./road { Road, Tenths }
import ./suggestions { Plan }
import ./thinnest

pub const caution =
  "Thickness between holes is only an estimate. It does not show that the ice will bear a load."

pub fn write(found: Assessment, plan: Plan) -> Text {
  rows = listing.rows(found)
  sections = [
    summary(found, rows),
    stretch_table(found, rows),
    thin_holes(found),
    advice(plan),
    "{caution}\n",
  ]
  sections.filter(section => not section.is_empty()).join("\n")
}

fn summary(found: Assessment, rows: [Row]) -> Text {
  (road, limits) = (found.road, found.limits)
  var holes = "{found.holes.size}"
  if found.reading_count > found.holes.size {
    holes.add(", from {found.reading_count} readings")
    holes.add(" (the {found.choice.name} at each position counts)")
  }

  width = limits.width.map(width => ", {width} wide") else ""
  thin = rows.filter(row => row.hazard is :thin(_))
  unmeasured = rows.filter(row => row.hazard is :unmeasured)
  """
    Holes:       {holes}
    Triangles:   {found.triangles.size} retained, {found.discarded_triangles} discarded for a side longer than {limits.max_side}
    Road:        {road.length()} long{width}
    Thin:        {total(thin)} estimated below {limits.threshold}
    Unmeasured:  {total(unmeasured)} outside the retained triangles
    Thinnest:    {thinnest_ice(found)}

    """
}

fn total(rows: [Row]) -> Text {
  "{rows.sum(row => row.length)} in {rows.size.with_noun("stretch", "stretches")}"
}

fn thinnest_ice(found: Assessment) -> Text {
  (least, at) = thinnest.for_summary(found) else return "no estimate anywhere on the road"
  ice = match least.value {
    :measured(reading) => "measured {reading}"
    :estimated(thickness) => "estimated {thickness}"
  }

  distance = found.road.distance_before(least.place)
  "{ice} at {distance} along the road, near {position(at)}"
}

fn stretch_table(found: Assessment, rows: [Row]) -> Text {
  var figures: List<Text> = ["from", "to", "length", "thinnest"]
  shows_sides = found.limits.width is not none
  if shows_sides { figures.extend(["left", "right"]) }
  titled(
    "Stretches, by distance along the road",
    ["finding"] + figures + ["starts near", "ends near"],
    [unicode.Align.left] + figures.map(_ => unicode.Align.right),
    rows.map(row => row_cells(found.road, row, shows_sides)),
  )
}

fn row_cells(road: Road, row: Row, shows_sides: Bool) -> List<Text> {
  (label, least) = match row.hazard {
    :thin(thickness) => ("THIN", "{thickness}")
    :unmeasured => ("UNMEASURED", "unknown")
  }

  (start, end) = (road.point_near(row.stretch.from), road.point_near(row.stretch.to))
  var cells: List<Text> = [label, "{row.from}", "{row.to}", "{row.length}", least]
  if shows_sides {
    cells.extend([nearness(row.sides.left), nearness(row.sides.right)])
  }

  cells + [position(start), position(end)]
}

fn nearness(side: Tenths?) -> Text { side.map(distance => "{distance}") else "-" }

fn thin_holes(found: Assessment) -> Text {
  titled(
    "Holes measured below {found.limits.threshold}, on or off the road",
    ["position", "thickness"],
    [:left, :right],
    listing.thin_holes(found).map(hole => [position(hole.at), "{hole.thickness}"]),
  )
}

fn advice(plan: Plan) -> Text {
  var rows = List<List<Text>>()
  for index, each in plan.suggestions {
    rows.push(["{index + 1}", position(each.at), "{each.distance}", each.reason.text])
  }

  var text = titled(
    "Suggested places for further holes, which may be on thin ice or on land",
    ["no.", "position", "along road", "purpose"],
    [:right, :left, :right],
    rows,
  )
  if plan.has_more {
    text.add("More holes are needed. Raise --suggest to list them.\n")
  }

  text
}

// A table with no rows is left out.
fn titled(
  title: Str,
  header: List<Text>,
  alignments: [unicode.Align],
  take rows: List<List<Text>>,
) -> Text {
  if rows.is_empty() { return "" }
  rows.insert(0, header)
  "{title}\n{unicode.format_table(rows, alignments)}"
}

fn position(point: Point) -> Text { "({point.x}, {point.y})" }
