// Ways to write down and generate holes, and a model of the ice, for the other tests.
import random
import time { Date }
import ./geometry { Coordinate, Point }
import ./survey { DatedReading, Hole, Thickness }
import ./triangle { Triangle }

pub fn point(x: Coordinate, y: Coordinate) -> Point { Point { x, y } }

pub fn hole(x: Coordinate, y: Coordinate, thickness: Thickness) -> Hole {
  Hole { at: point(x, y), thickness }
}

pub fn dated(reading: Hole, day: Str) -> DatedReading {
  date = Date.parse(day) else panic("the test's date isn't a real day")
  DatedReading { at: reading.at, date, thickness: reading.thickness }
}

// There are few days, so that many readings tie. They straddle the ends of months and years.
pub fn on_random_days(edit rng: random.Rng, readings: [Hole]) -> List<DatedReading> {
  days = ["1969-12-31", "2026-12-28", "2027-01-04", "2027-01-31", "2027-02-01", "9999-12-31"]
  readings.map(reading => dated(reading, days[rng.below(days.size)]))
}

// Here each position keeps to one season, of 180 days at most.
pub fn in_random_seasons(edit rng: random.Rng, readings: [Hole]) -> List<DatedReading> {
  seasons: List<List<Str>> = [
    ["1969-12-31", "1970-01-01"],
    ["2026-11-01", "2026-12-28", "2027-01-04", "2027-01-31", "2027-02-01", "2027-04-30"],
    ["9999-07-04", "9999-12-31"],
  ]

  readings.map(reading => {
    days = seasons[(reading.at.x + reading.at.y).floor_mod(seasons.size)]
    dated(reading, days[rng.below(days.size)])
  })
}

// A slow model of --latest. It leaves out each reading that a later day's has replaced.
pub fn not_replaced(readings: [DatedReading]) -> List<Hole> {
  readings
    .filter(
      each => not readings.any(other => other.at == each.at and "{other.date}" > "{each.date}")
    )
    .map(each => Hole { at: each.at, thickness: each.thickness })
}

// Scatters holes over a square. On a small one, many are in line or on a circle, and with few
// thicknesses, many of those tie again.
pub fn scatter(edit rng: random.Rng, count: Int, width: Int, thicknesses: Int) -> List<Hole> {
  var holes = List<Hole>()
  for _ in 0..count {
    holes.push(hole(rng.below(width), rng.below(width), rng.below(thicknesses)))
  }

  holes
}

// The model looks at one point, (x, y) / scale.
pub fn ice_at(triangles: [Triangle], x: i128, y: i128, scale: i128, threshold: Thickness) -> Str {
  (estimate, divisor) = estimate_at(triangles, x, y, scale) else return "unmeasured"
  if estimate < divisor * threshold { "thin" } else { "not below" }
}

// Solves for the slope of each triangle in turn, and gives the estimate as a ratio.
pub fn estimate_at(triangles: [Triangle], x: i128, y: i128, scale: i128) -> (i128, i128)? {
  for triangle in triangles {
    Solved { u, v, all, estimate } = solve(triangle, x, y, scale)
    if u >= 0 and v >= 0 and u + v <= all { return (estimate, all) }
  }

  none
}

// The point is u / all of the way along one side from the first corner, and v / all along the
// other. The slope there is estimate / all thick, even outside the triangle.
pub data Solved { u: i128, v: i128, all: i128, estimate: i128 }

pub fn solve(triangle: Triangle, x: i128, y: i128, scale: i128) -> Solved {
  (a, b, c) = (triangle.a, triangle.b, triangle.c)
  (ux, uy, vx, vy) = (b.at.x - a.at.x, b.at.y - a.at.y, c.at.x - a.at.x, c.at.y - a.at.y)
  (px, py) = (x - scale * a.at.x, y - scale * a.at.y)
  (u, v, all) = (px * vy - py * vx, py * ux - px * uy, scale * (ux * vy - uy * vx))
  estimate = all * a.thickness + u * (b.thickness - a.thickness) + v * (c.thickness - a.thickness)
  Solved { u, v, all, estimate }
}
