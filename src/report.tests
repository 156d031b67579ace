// These tests read the report's text back, as the crew would, and compare it with the model.
import random
import ./assessment { Limits }
import ./model { Job, Run, Station, Terrain, random_job, random_wide_job }
import ./leg { Leg }
import ./road { Tenths }
import ./samples { estimate_at, hole, point }
import ./strip_model { first_low, sweep, tenths_below }
import ./suggestions
import ./survey { Hole }
import ./vector { Vector }

fn printed(job: Job) -> Text {
  found = job.assessed()
  write(found, suggestions.plan(found, 5))
}

// The words and numbers of a line, without their punctuation.
fn cells(line: Str) -> List<Text> {
  line.split_in(ascii_set(" (),")).filter(cell => not cell.is_empty()).map(cell => "{cell}")
}

fn summary_line(text: Str, label: Str) -> List<Text> {
  cells(text.lines().first_where(line => line.starts_with(label)) else panic("it has no {label}"))
}

// The rows below a title and its header.
fn table_rows(text: Str, title: Str) -> List<List<Text>> {
  section = text.split_text("\n\n").first_where(each => each.starts_with(title)) else return []
  section.lines()[2..].map(line => cells(line))
}

fn number(cell: Str) -> F64 { cell.to_float() else panic("{cell} isn't a number") }

fn tenths(cell: Str) -> Int {
  Tenths.read(cell)?.units else panic("{cell} isn't in tenths")
}

// The model's floats are good to 1e-11. The code may go out by a billionth more for each leg.
fn is_rounded_down(cell: Str, exact: F64) -> Bool { -1e-11 <= exact - number(cell) < 0.1 + 1e-8 }
fn is_rounded_up(cell: Str, exact: F64) -> Bool { -1e-11 <= number(cell) - exact < 0.1 + 1e-8 }

// A float holds the largest coordinates to about 1e-7.
fn is_near(x: Str, y: Str, station: Station) -> Bool {
  max((number(x) - station.x).abs(), (number(y) - station.y).abs()) <= 0.5 + 1e-6
}

test "the table has just the thin and unmeasured stretches, rounded outward" (seed: u64) {
  job = random_job(seed, each(Terrain.all))
  runs = job.runs().filter(run => run.ice != "not below")
  rows = table_rows(printed(job), "Stretches")
  expect rows.map(row => row[0]) == runs.map(run => run.ice.upper_ascii())

  for i, run in runs {
    [_, from, to, length, least, start_x, start_y, end_x, end_y] = rows[i] else panic("a bad row")
    expect is_rounded_down(from, run.start().distance) and is_rounded_up(to, run.end().distance)
    expect tenths(length) == tenths(to) - tenths(from) and tenths(length) > 0
    expect least == if run.thinnest() is some(n) { "{n / 10}.{n % 10}" } else { "unknown" }
    expect is_near(start_x, start_y, run.start()) and is_near(end_x, end_y, run.end())
  }
}

test "the totals add up the table, and are never less than the true lengths" (seed: u64) {
  job = random_job(seed, each(Terrain.all))
  (text, runs) = (printed(job), job.runs())
  expect is_rounded_up(summary_line(text, "Road:")[1], runs[runs.size - 1].end().distance)

  for (label, ice) in [("Thin:", "thin"), ("Unmeasured:", "unmeasured")] {
    [_, sum, "in", count, ..] = summary_line(text, label) else panic("a bad total")
    rows = table_rows(text, "Stretches").filter(row => row[0] == ice.upper_ascii())
    expect tenths(sum) == rows.sum(row => tenths(row[3]))

    lengths =
      runs.filter(run => run.ice == ice).map(run => run.end().distance - run.start().distance)
    expect count == "{lengths.size}" and number(sum) >= lengths.sum() - 1e-9
  }
}

fn is_at(distance: Str, x: Str, y: Str, station: Station) -> Bool {
  is_rounded_down(distance, station.distance) and is_near(x, y, station)
}

test "the thinnest reading or estimate on the whole road is given, with where it is" (seed: u64) {
  var job = random_job(seed, each(Terrain.all))

  // Smaller triangles leave more lone points, and some crews give their holes as the road.
  job.limits.max_side = job.limits.max_side.ceil_div(each(1, 2))
  if each(false, true) {
    job.points.append(job.readings.first_items(3).map(each => each.at))
  }

  line = summary_line(printed(job), "Thinnest:")
  (runs, holes) = (job.runs(), job.holes_passed())
  measured = runs.filter(run => run.ice != "unmeasured").flat_map(run => run.stations)
  touches = runs.filter(run => run.ice == "unmeasured").flat_map(run => run.stations)
  least = (measured[..] + touches + holes).filter_map(station => station.tenths).min() else {
    expect line.join(" ") == "Thinnest: no estimate anywhere on the road"
    return
  }

  [_, word, thickness, "at", distance, _, _, _, "near", x, y] = line else panic("a bad line")
  estimated = "estimated {least / 10}.{least % 10}"
  if measured.any(station => station.tenths == least) {
    expect "{word} {thickness}" == estimated
    expect measured.any(station => station.tenths == least and is_at(distance, x, y, station))
    return
  }

  first = (touches[..] + holes).filter(each => each.tenths == least).min_by(each => each.distance)
    else panic("one of them is the least")
  is_hole = holes.any(each => (each.distance - first.distance).abs() < 1e-9)
  expect "{word} {thickness}" == if is_hole { "measured {least / 10}" } else { estimated }
  expect is_at(distance, x, y, first)
}

test "the holes are counted, and just those below the threshold are listed" (seed: u64) {
  job = random_job(seed, each(Terrain.all))
  (text, holes) = (printed(job), job.holes())
  thin = holes.filter(each => each.thickness <= job.limits.threshold - 1)
  expect table_rows(text, "Holes measured below 3,").map(row => row.join(" "))
    == thin.map(each => "{each.at.x} {each.at.y} {each.thickness}")

  counts = summary_line(text, "Holes:").filter_map(cell => cell.to_int())
  expect counts[0] == holes.size and counts.last() == job.readings.size
  expect summary_line(text, "Triangles:")[1] == "{job.triangles().size}"
}

// The ice is 20 thick in the west and 60 in the east, and a row of holes is exactly at 40.
fn over_slope(points: List<Point>) -> Text {
  readings = [0, 20, 40].flat_map(x => [hole(x, 0, 20 + x), hole(x, 40, 20 + x)])
  printed(Job { readings, points, limits: Limits { threshold: 40, max_side: 50 } })
}

fn listed(points: List<Point>) -> Text {
  table_rows(over_slope(points), "Stretches").map(row => row[..5].join(" ")).join(", ")
}

test listed {
  // The start is at 10.77 and the end at 21.54.
  [point(30, 0), point(10, 8)]                           => "THIN 10.7 21.6 10.9 30.0"

  // Of three legs, the thinnest estimate is on the first, the second or the last.
  [point(1, 9), point(9, 9), point(9, 19), point(6, 19)] => "THIN 0.0 21.0 21.0 21.0"
  [point(9, 9), point(1, 9), point(7, 17), point(9, 17)] => "THIN 0.0 20.0 20.0 21.0"
  [point(6, 19), point(9, 19), point(9, 9), point(1, 9)] => "THIN 0.0 21.0 21.0 21.0"

  // Exactly at the threshold.
  [point(20, 0), point(20, 40)]                          => ""
}

test "a hole that's exactly at the threshold isn't listed" {
  expect table_rows(over_slope([point(0, 0), point(40, 0)]), "Holes measured")
      .map(row => row.join(" "))
    == ["0 0 20", "0 40 20"]
}

// One triangle, whose southern side goes from 13 thick to 14, and two holes that are in none.
fn thinnest_along(points: List<Point>) -> Text {
  readings = [
    hole(0, 0, 13),
    hole(20, 0, 14),
    hole(9, 9, 60),
    hole(1, -99, 13),
    hole(999_999_999, -999_999_999, 7),
  ]
  text = printed(Job { readings, points, limits: Limits { threshold: 5, max_side: 30 } })
  summary_line(text, "Thinnest:")[1..5].join(" ")
}

test thinnest_along {
  // The estimate at (1, 0) is 13.05, which ties with a hole of 13 as it's printed.
  [point(1, 0), point(1, -100)] => "estimated 13.0 at 0.0"
  [point(1, -100), point(1, 0)] => "measured 13 at 1.0"

  // A corner is a hole, unless it's on measured road.
  [point(-3, 4), point(3, -4)]  => "measured 13 at 5.0"
  [point(-5, 0), point(5, 0)]   => "estimated 13.0 at 5.0"

  // On the longest leg, a hole counts if it's exactly on the line, and not if it's a hair off.
  [point(-1_000_000_000, 1_000_000_000), point(1_000_000_000, -1_000_000_000)] => "measured 7 at 2828427123.3"
  [point(-1_000_000_000, 999_999_999), point(1_000_000_000, -1_000_000_000)] => "no estimate anywhere on"
}

test "a stretch that's far shorter than a tenth has its row, and counts in the totals" {
  // The ice dips to 39 at one hole.
  readings = [hole(0, 0, 39), hole(-9, -9, 900_000), hole(-9, 9, 900_000), hole(9, 0, 900_000)]
  limits = Limits { threshold: 40, max_side: 3_000 }
  dip = printed(Job { readings, points: [point(-5, 0), point(5, 0)], limits })
  expect dip.contains("THIN      4.9  5.1     0.2      39.0  (0, 0)       (0, 0)\n")
  expect dip.contains("Thin:        0.2 in 1 stretch ")

  // This road starts a thousandth of a unit outside the triangle.
  wedge: List<Hole> = [hole(0, 0, 50), hole(1_000, 1, 50), hole(0, 1_000, 50)]
  gap = printed(Job { readings: wedge, points: [point(1, 0), point(1, 9)], limits })
  expect gap.contains("UNMEASURED   0.0  0.1     0.1   unknown  (1, 0)       (1, 0)\n")
  expect gap.contains("Unmeasured:  0.1 in 1 stretch ")
}

fn in_tenths(tenths: Int?) -> Text { tenths.map(n => "{n / 10}.{n % 10}") else "-" }

fn is_slanting(job: Job) -> Bool {
  job.assessed().road.legs.any(leg => leg.start.x != leg.end.x and leg.start.y != leg.end.y)
}

test "the strip's table has the model's stretches, rounded outward and in order" (seed: u64) {
  job = random_wide_job(seed, each(Terrain.crowded, Terrain.gentle))
  (text, stretches, slanting) = (printed(job), sweep(job).stretches, is_slanting(job))
  (rows, end) = (table_rows(text, "Stretches"), tenths(summary_line(text, "Road:")[1]))
  expect rows.map(row => (tenths(row[1]), row[0])).is_sorted()

  for (label, kind) in [("Thin:", "THIN"), ("Unmeasured:", "UNMEASURED")] {
    listed = rows.filter(row => row[0] == kind)
    expected = stretches.filter(each => each.is_thin == (kind == "THIN"))
    [_, sum, "in", count, ..] = summary_line(text, label) else panic("a bad total")
    expect listed.size == expected.size and count == "{listed.size}"
    expect tenths(sum) == listed.sum(row => tenths(row[3]))

    for i, seen in expected {
      [_, from, to, length, least, left, right, ..] = listed[i] else panic("a bad row")
      (low, high) = (tenths_below(seen.from), -tenths_below(-seen.to))
      ends = if low == high { (max(low - 1, 0), min(high + 1, end)) } else { (low, high) }

      // A slanting leg leaves it in doubt whether a distance is exactly at a tenth.
      expect (tenths(from), tenths(to)) == ends
        or (slanting and is_rounded_down(from, seen.from) and is_rounded_up(to, seen.to))
      expect tenths(length) == tenths(to) - tenths(from) and tenths(length) > 0
      expect left == in_tenths(seen.left.map(near => tenths_below(near)))
      expect right == in_tenths(seen.right.map(near => tenths_below(near)))
      thinnest = seen.lows.map(each => tenths_below(each.thickness)).min()
      expect least == if seen.is_thin { in_tenths(thinnest) } else { "unknown" }
    }
  }
}

test "road that's listed without a width is listed with one, and as no thicker" (seed: u64) {
  var job = random_wide_job(seed, each(Terrain.all))
  wide = table_rows(printed(job), "Stretches")
  job.limits.width = none
  for row in table_rows(printed(job), "Stretches") {
    expect wide.any(other => {
      other[0] == row[0]
        and tenths(other[1]) <= tenths(row[1])
        and tenths(row[2]) <= tenths(other[2])
        and (row[0] != "THIN" or tenths(other[4]) <= tenths(row[4]))
        and other[5] == "0.0"
        and other[6] == "0.0"
    })
  }
}

test "the strip's very thinnest point is given, if it's thinner as printed than the line's" (
  seed: u64,
) {
  var job = random_wide_job(seed, each(Terrain.crowded, Terrain.gentle))
  job.limits.max_side = job.limits.max_side.ceil_div(each(1, 2))
  (line, strip) = (summary_line(printed(job), "Thinnest:"), sweep(job))
  job.limits.width = none
  narrow = summary_line(printed(job), "Thinnest:")
  least = first_low(strip.readings + strip.lows)
  if least is not some(low)
      or (narrow[1] != "no" and tenths(narrow[2]) <= tenths_below(low.thickness)) {
    expect line == narrow
    return
  }

  [_, word, thickness, "at", distance, _, _, _, "near", x, y] = line else panic("a bad line")
  is_hole = strip.readings.any(each => (each.at - low.at).length() < 1e-9)
  figure = tenths_below(low.thickness)
  expect "{word} {thickness}"
    == if is_hole { "measured {figure / 10}" } else { "estimated {in_tenths(figure)}" }
  expect tenths(distance) == tenths_below(low.distance)
    or (is_slanting(job) and is_rounded_down(distance, low.distance))
  (east, north) = (number(x) - F64(job.points[0].x), number(y) - F64(job.points[0].y))
  expect max((east - low.at.x).abs(), (north - low.at.y).abs()) < 0.5 + 1e-6
}

// A strip 20 wide, whose left edge just touches a thin triangle at x.
fn touched_at(x: Int) -> Text {
  readings = [hole(x, 10, 30), hole(x - 9, 20, 50), hole(x + 9, 20, 50)]
  limits = Limits { threshold: 40, max_side: 50, width: 20 }
  rows =
    table_rows(printed(Job { readings, points: [point(0, 0), point(50, 0)], limits }), "Stretches")
  rows.map(row => row.join(" ")).join(", ")
}

test touched_at {
  0  => "THIN 0.0 0.1 0.1 30.0 10.0 - 0 0 0 0, UNMEASURED 0.0 50.0 50.0 unknown 0.0 0.0 0 0 50 0"
  7  => "UNMEASURED 0.0 50.0 50.0 unknown 0.0 0.0 0 0 50 0, THIN 6.9 7.1 0.2 30.0 10.0 - 7 0 7 0"
  50 => "UNMEASURED 0.0 50.0 50.0 unknown 0.0 0.0 0 0 50 0, THIN 49.9 50.0 0.1 30.0 10.0 - 50 0 50 0"
  51 => "UNMEASURED 0.0 50.0 50.0 unknown 0.0 0.0 0 0 50 0"
}

// Holes and bends that are anywhere in the coordinates' range, under a strip of any width.
fn vast_job(edit rng: random.Rng) -> Job {
  size = [3_000_000, 2_000_000_000][rng.below(2)]
  spots = List.filled_by(16, _ => point(rng.below(size) - size / 2, rng.below(size) - size / 2))
  Job {
    readings: spots[..14].map(at => Hole { at, thickness: rng.below(1_000_001) }),
    points: spots[12..],
    limits: Limits { threshold: 400_000, max_side: size / 2, width: 1 + rng.below(1_000_000) },
  }
}

// One way that the strip covers a point. `aside` is from the line, or from the bend's point.
data Cover { distance: F64, aside: F64, is_left: Bool, is_right: Bool }

// The point is (x / 4, y / 4). Whether it's in the strip is worked out exactly.
fn covers_of(legs: [Leg], width: i128, x: i128, y: i128) -> List<Cover> {
  var covers = List<Cover>(), so_far = 0.0
  for i, leg in legs {
    (px, py) = (x - 4 * leg.start.x, y - 4 * leg.start.y)
    (dx, dy) = (leg.end.x - leg.start.x, leg.end.y - leg.start.y)
    (ahead, left, square) = (px * dx + py * dy, py * dx - px * dy, i128(dx) * dx + dy * dy)
    length = F64(square).sqrt()
    if 0 <= ahead <= 4 * square
        and left.abs() < 1 << 60
        and left * left <= 4 * width * width * square {
      (distance, aside) = (so_far + F64(ahead) / length / 4.0, F64(left.abs()) / length / 4.0)
      covers.push(Cover { distance, aside, is_left: left >= 0, is_right: left <= 0 })
    }

    if i > 0 and ahead < 0 and px * px + py * py <= 4 * width * width {
      before = legs[i - 1].start
      turn = geometry.turn(before, leg.start, leg.end)
      if px * (leg.start.x - before.x) + py * (leg.start.y - before.y) > 0 {
        aside = F64(px * px + py * py).sqrt() / 4.0
        covers.push(Cover { distance: so_far, aside, is_left: turn <= 0, is_right: turn >= 0 })
      }
    }

    so_far += length
  }

  covers
}

test "no point of the strip is left out, or looks thicker or farther off than it is" (seed: u64) {
  var rng = random.new(seed)
  job = if each(false, true) {
    vast_job(edit rng)
  } else {
    random_wide_job(seed, each(Terrain.all))
  }

  (text, triangles, legs) = (printed(job), job.triangles(), job.assessed().road.legs)
  (rows, thinnest) = (table_rows(text, "Stretches"), summary_line(text, "Thinnest:")[2])
  width = job.limits.width else panic("it has a width")

  var spots = job.holes().map(each => (4 * each.at.x, 4 * each.at.y, some(each.thickness)))
  for _ in 0..200 {
    leg = legs[rng.below(legs.size)]
    on_line = Vector.of(leg.start)
      + (Vector.of(leg.end) - Vector.of(leg.start)) * max(1.3 * rng.float() - 0.3, 0.0)
    at = on_line + Vector { x: rng.float() - 0.5, y: rng.float() - 0.5 } * F64(width + 1)
    (some(x), some(y)) =
      ((4.0 * at.x).round().to_int(), (4.0 * at.y).round().to_int()) else panic("it's finite")
    spots.push((x, y, none))
  }

  for (x, y, reading) in spots {
    estimate = estimate_at(triangles, x, y, 4).map(((top, bottom)) => Int(10 * top / bottom))
    for cover in covers_of(legs, width, x, y) {
      if (reading.map(n => 10 * n) else estimate) is some(known) {
        expect tenths(thinnest) <= known
      }

      if estimate is some(known) and known >= 10 * job.limits.threshold { continue }

      // A float holds the longest distances to about a millionth.
      expect rows.any(row => {
        (if estimate is some(known) {
          row[0] == "THIN" and tenths(row[4]) <= known
        } else {
          row[0] == "UNMEASURED"
        })
          and number(row[1]) - 1e-5 <= cover.distance <= number(row[2]) + 1e-5
          and (not cover.is_left or (row[5] != "-" and number(row[5]) <= cover.aside + 1e-9))
          and (not cover.is_right or (row[6] != "-" and number(row[6]) <= cover.aside + 1e-9))
      })
    }
  }
}
